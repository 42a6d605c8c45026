// Drops the moves that a path turned out not to need, so that nobody gets a pointless detour.
import ./effort { Effort }
import ./graph { Conditions, CounterId, GateId, Graph, Move }
import ./position { Position }

// `position` meets `finish`, before and after. Afterward, no single move of its path can be left
// out.
pub fn trim(graph: Graph, edit position: Position, finish: Conditions, edit effort: Effort) {
  loop {
    length = position.path.size
    var earlier = copy position, tail = Tail { awaited: Set.of(finish.gates) }
    for at in reverse 0..length {
      move = graph.moves[position.path[at]]
      earlier.rewind(graph, at)
      is_dropped = not tail.depends_on(earlier, move)
        and position.leave_out_if(graph, at, end => end.meets(finish))
      if is_dropped { tail.do_without(move) } else { tail.prepend(earlier, move) }
    }

    // Dropping a move that spent something can make a later one that earned it needless.
    if position.path.size == length { return }
    effort.spend(length)
  }
}

// What the end of a path needs from the moves before it, so that it doesn't have to be replayed.
data Tail {
  awaited: Set<GateId>,                // The gates that have to be open when it begins.
  slack: Map<CounterId, Int> = Map(),  // How much lower each counter that it needs could begin.
}

// `move` is played from `earlier`, just before the tail.
fn Tail.depends_on(self, earlier: Position, move: Move) -> Bool {
  move.opens.any(gate => @awaited.has(gate) and not earlier.is_open(gate))
    or move.changes.any(
      change => @slack.get(change.counter) is some(spare) and change.amount > spare
    )
}

fn Tail.do_without(edit self, move: Move) {
  for change in move.changes {
    if edit @slack.get(change.counter) is some(spare) { spare -= change.amount }
  }
}

fn Tail.prepend(edit self, earlier: Position, move: Move) {
  for gate in move.opens { @awaited.swap_remove(gate) }
  @awaited.extend(move.conditions.gates)
  for need in move.conditions.needs {
    spare = earlier.levels[need.counter] - need.least
    @slack[need.counter] = min(spare, @slack.get(need.counter) else spare)
  }
}
