// Drops the moves that a path turned out not to need, so that nobody gets a pointless detour.
import ./effort { Effort }
import ./graph { Conditions, Graph, MoveId }
import ./position { Position }

// `position` meets `finish`, before and after. Afterward, no single move of its path can be left
// out. `is_unavoidable` marks quests that aren't worth trying to leave out.
pub fn trim(
  graph: Graph,
  edit position: Position,
  finish: Conditions,
  is_unavoidable: [Bool],
  edit effort: Effort,
) {
  loop {
    var path = copy position.path
    length = path.size
    for at in reverse 0..length {
      if is_unavoidable[graph.moves[path[at]].quest] { continue }
      position.rewind(graph, at)
      if play_all(graph, edit position, path[at + 1..], edit effort) and position.meets(finish) {
        _ = path.remove(at)
      }
    }

    position.rewind(graph, 0)
    for move in path { position.play(graph, move) }

    // Dropping a move that spent something can make a later one that earned it needless.
    if path.size == length { return }
  }
}

// Stops at the first move that isn't allowed.
fn play_all(graph: Graph, edit position: Position, moves: [MoveId], edit effort: Effort) -> Bool {
  for move in moves {
    effort.spend(2)
    if not position.allows(graph, move) { return false }
    position.play(graph, move)
  }

  true
}
