// Plays straight toward the finish, and whenever it gets stuck, changes one of the decisions that
// may be to blame and starts again. That mends an early mistake in a long story, which backtracking
// would take too long to get back to. It can't show that there's no way.
import random
import ./candidates { Guide }
import ./effort { Effort }
import ./graph { Conditions, CounterId, Graph, MoveId }
import ./outlook { Outlook }
import ./position { Position }

// Returns true with `position` at the finish, or false with it where it was.
pub fn guess(
  graph: Graph,
  edit position: Position,
  finish: Conditions,
  outlook: Outlook,
  edit effort: Effort,
) -> Bool {
  var guide = Guide(graph, position, finish, outlook)
  var rng = random.new(1)  // The same request always gets the same history.
  var last_blamed = List.filled(graph.moves.size, 0)
  reserve = effort.left / 2  // This is kept for the search that tries everything.
  for attempt in 1..=graph.moves.size {
    suspects =
      run_ahead(graph, edit position, finish, edit guide, last_blamed, edit effort) else return true
    position.rewind(graph, 0)
    guide.restart()
    last_blamed[rng.choice(suspects) else break] = attempt
    if effort.left < reserve { break }
  }

  false
}

// Returns none at the finish, or else the decisions that may have got it stuck.
fn run_ahead(
  graph: Graph,
  edit position: Position,
  finish: Conditions,
  edit guide: Guide,
  last_blamed: [Int],
  edit effort: Effort,
) -> List<MoveId>? {
  claim if succeeds { Effort.spend never failed }

  var decisions = List<MoveId>()
  while guide.first_helpers(graph, position, finish, edit effort) is some(helpers) {
    move = helpers.moves.min_by(each => last_blamed[each]) else {
      shortage = helpers.shortages.first() else return decisions
      return decisions.filter(decision => is_to_blame(graph, decision, shortage))
    }

    if helpers.moves.size > 1 { decisions.push(move) }
    position.play(graph, move)
  }

  none
}

// Whether the move lowered the counter, or ruled out a move that would have raised it more.
fn is_to_blame(graph: Graph, move: MoveId, counter: CounterId) -> Bool {
  amount = graph.moves[move].change_to(counter)
  amount < 0
    or graph.moves[move].rivals.any(rival => graph.moves[rival].change_to(counter) > amount)
}
