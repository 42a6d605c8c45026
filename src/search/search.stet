// Looks for steps that leave a character ready for a quest. Nothing here is trusted to be legal,
// since every answer is replayed by the rules before a tester sees it.
import ../quests { Goal, Step }
import ./approach { Approach }
import ./candidates { Guide }
import ./effort { Effort, GaveUp }
import ./graph { Conditions, Graph, MoveId }
import ./guess { guess }
import ./outlook
import ./position { Position }
import ./trim { trim }

// A search gives up when its notes take about this many bytes.
const max_memory = 64 << 20

pub type Outcome = found(List<Step>) | impossible | gave_up

// A search for this goal, after this history, ran to its end and found no way.
pub spec fn is_ruled_out(history: [Step], goal: Goal) -> Bool {
  search(history: history, goal: goal) returned :impossible
}

// `history` has to be legal, and the goal's marks have to be defined.
pub fn search(graph: Graph, history: [Step], goal: Goal, edit effort: Effort) -> Outcome {
  // **There's only no way** if every option of the quest was searched, and none ran out of effort
  // or memory.
  claim if result is :impossible {
    search_for_ending never failed and Effort.spend never failed and explore never failed
  }

  claim if result is :impossible {
    every ending in graph.gates[graph.gate_of(goal.quest)].members {
      search_for_ending(ending: ending) returned :impossible
    }
  }

  var outcome = Outcome.impossible
  endings = graph.gates[graph.gate_of(goal.quest)].members
  for tried, ending in endings {
    result = effort.share(endings.size - tried, share => {
      search_for_ending(graph, history, ending, goal, edit share) catch GaveUp {} {
        Outcome.gave_up
      }
    })

    if result is :found(_) { return result }
    if result is :gave_up { outcome = :gave_up }
  }

  outcome
}

// `search` takes one option at a time, so it could miss that a later one needs nothing. This first
// looks at them all, at no cost in effort.
//
// A jump to a quest with options asks Plan.checked instead, which lets it prove that it makes no
// detour. That replays the history by the rules, which is too slow for each step of a bisection.
pub fn search_if_needed(graph: Graph, history: [Step], goal: Goal, edit effort: Effort) -> Outcome {
  if is_met(graph, history, goal) { :found([]) } else { search(graph, history, goal, edit effort) }
}

fn is_met(graph: Graph, history: [Step], goal: Goal) -> Bool {
  position = Position(graph, history)
  goal.choices.all(choice => position.is_open(graph.gate_of(choice)))
    and graph.gates[graph.gate_of(goal.quest)].members.any(ending => position.allows(graph, ending))
}

fn search_for_ending(
  graph: Graph,
  history: [Step],
  ending: MoveId,
  goal: Goal,
  edit effort: Effort,
) -> Outcome {
  claim if succeeds { Effort.spend never failed and explore never failed }

  Approach { position: start, finish, outlook: first_look } =
    approach.set_out(graph, history, ending, goal, edit effort) else return :impossible
  var position = start
  is_found = guess(graph, edit position, finish, first_look, edit effort)
    or explore(graph, edit position, finish, edit effort)
  if not is_found { return :impossible }

  // Trim for this option first, so that its history stands unless another needs just a part of it.
  position.release(graph, ending, goal.protected.value)
  option = graph.moves[ending].step
  trim(graph, edit position, Goal { ..goal, quest: option }, edit effort)
  if option != goal.quest { trim(graph, edit position, goal, edit effort) }
  :found(position.path.map(move => graph.moves[move].step))
}

// A position that had several candidates, of which these haven't been tried. The last is next.
data Branch { path_length: Size, untried: List<MoveId> }

// Searches depth first. Returns true with `position` at the finish, or false if there's no way.
fn explore(graph: Graph, edit position: Position, finish: Conditions, edit effort: Effort) -> Bool {
  claim if succeeds { Effort.spend never failed }

  var branches = List<Branch>(), seen = Set<List<u64>>(), memory = 0
  while not position.meets(finish) {
    if outlook.survey(graph, position, finish, edit effort) is some(surveyed) {
      var guide = Guide(graph, position, finish, surveyed)
      description = guide.describe(graph, position, finish)
      memory += 8 * description.size + 100
      if seen.add(description) {
        candidates =
          play_forced_moves(graph, edit position, finish, edit guide, edit effort) else break
        branches.push(Branch { path_length: position.path.size, untried: candidates.reversed() })
        memory += 8 * candidates.size
      }
    }

    if memory > max_memory { fail GaveUp {} }
    if not play_next_untried(graph, edit position, edit branches) { return false }
  }

  true
}

// Plays on while there's just one candidate. Returns the candidates after that, or none at the
// finish.
fn play_forced_moves(
  graph: Graph,
  edit position: Position,
  finish: Conditions,
  edit guide: Guide,
  edit effort: Effort,
) -> List<MoveId>? {
  claim if succeeds { Effort.spend never failed }

  while guide.candidates(graph, position, finish, edit effort) is some(candidates) {
    [only] = candidates else return candidates
    position.play(graph, only)
  }

  none
}

// Returns false if every candidate has been tried.
fn play_next_untried(graph: Graph, edit position: Position, edit branches: List<Branch>) -> Bool {
  while branches.pop() is some(popped) {
    var branch = popped
    move = branch.untried.pop() else continue
    position.rewind(graph, branch.path_length)
    position.play(graph, move)
    branches.push(branch)
    return true
  }

  false
}
