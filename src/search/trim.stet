// Drops the moves that a path turned out not to need, so that nobody gets a pointless detour.
import ../quests { Goal, Mark }
import ./effort { Effort }
import ./graph { CounterId, GateId, Graph, Move, MoveId }
import ./position { Position }

// `position` meets `goal`, before and after, though it may be by another option of the quest.
// Afterward, no single move of its path can be left out. It mustn't have a move reserved.
pub fn trim(graph: Graph, edit position: Position, goal: Goal, edit effort: Effort) {
  endings = graph.gates[graph.gate_of(goal.quest)].members
  awaited = gates_for_every_ending(graph, endings, goal.choices)
  loop {
    length = position.path.size
    var earlier = copy position, tail = Tail { awaited }
    for at in reverse 0..length {
      move = graph.moves[position.path[at]]
      earlier.rewind(graph, at)
      is_dropped = not tail.depends_on(earlier, move)
        and position.leave_out_if(
          graph,
          at,
          end => endings.any(ending => end.allows(graph, ending)),
        )
      if is_dropped { tail.do_without(move) } else { tail.prepend(earlier, move) }
    }

    // Dropping a move that spent something can make a later one that earned it needless.
    if position.path.size == length { return }
    effort.spend(length)
  }
}

// The gates that have to end up open, whichever option is played.
fn gates_for_every_ending(graph: Graph, endings: [MoveId], choices: [Mark]) -> Set<GateId> {
  var gates = Set.of(graph.moves[endings[0]].conditions.gates)
  for ending in endings[1..] {
    gates = gates.intersection(Set.of(graph.moves[ending].conditions.gates))
  }

  gates.extend(choices.map(choice => graph.gate_of(choice)))
  gates
}

// What the end of a path needs from the moves before it, so that it doesn't have to be replayed.
data Tail {
  awaited: Set<GateId>,                // The gates that have to be open when it begins.
  slack: Map<CounterId, Int> = Map(),  // How much lower each counter that it needs could begin.
}

// `move` is played from `earlier`, just before the tail.
fn Tail.depends_on(self, earlier: Position, move: Move) -> Bool {
  move.opens.any(gate => @awaited.has(gate) and not earlier.is_open(gate))
    or move.changes.any(
      change => @slack.get(change.counter) is some(spare) and change.amount > spare
    )
}

fn Tail.do_without(edit self, move: Move) {
  for change in move.changes {
    if edit @slack.get(change.counter) is some(spare) { spare -= change.amount }
  }
}

fn Tail.prepend(edit self, earlier: Position, move: Move) {
  for gate in move.opens { @awaited.swap_remove(gate) }
  @awaited.extend(move.conditions.gates)
  for need in move.conditions.needs {
    spare = earlier.levels[need.counter] - need.least
    @slack[need.counter] = min(spare, @slack.get(need.counter) else spare)
  }
}
