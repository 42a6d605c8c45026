// Where a character stands partway through a search. Moves can be taken back.
import ../quests { Step }
import ./graph { Conditions, GateId, Graph, MoveId, Need }

pub type Position {
  pub readonly path: List<MoveId> = [],  // The moves since the search began.
  pub readonly levels: List<Int>,
  openers: List<Int>,   // For each gate, how many of its members have been played.
  blockers: List<Int>,  // For each move, how many of its rivals have been played.
}

// `history` has to be legal.
pub fn Position.new(graph: Graph, history: [Step]) -> Position {
  var position = Position {
    levels: List.filled(graph.counters.size, 0),
    openers: List.filled(graph.gates.size, 0),
    blockers: List.filled(graph.moves.size, 0),
  }

  for step in history { position.apply(graph, graph.move_of(step), 1) }

  position
}

pub fn Position.is_open(self, gate: GateId) -> Bool { @openers[gate] > 0 }

pub fn Position.is_blocked(self, move: MoveId) -> Bool { @blockers[move] > 0 }

pub fn Position.has(self, need: Need) -> Bool { @levels[need.counter] >= need.least }

pub fn Position.meets(self, conditions: Conditions) -> Bool {
  conditions.gates.all(gate => @is_open(gate)) and conditions.needs.all(need => @has(need))
}

pub fn Position.allows(self, graph: Graph, move: MoveId) -> Bool {
  not @is_blocked(move) and @meets(graph.moves[move].conditions)
}

pub fn Position.play(edit self, graph: Graph, move: MoveId) {
  @apply(graph, move, 1)
  @path.push(move)
}

// Takes back all but the first `length` moves.
pub fn Position.rewind(edit self, graph: Graph, length: Size) {
  for move in @path.split_off(length) { @apply(graph, move, -1) }
}

// Takes the move at `at` out of the path, if the position without it `is_enough`. Returns whether
// it did. The caller has to know that the later moves don't depend on it.
pub fn Position.leave_out_if(
  edit self,
  graph: Graph,
  at: Size,
  is_enough: fn(Position) -> Bool,
) -> Bool {
  @apply(graph, @path[at], -1)
  can_go = is_enough(self)
  if can_go { _ = @path.remove(at) } else { @apply(graph, @path[at], 1) }
  can_go
}

// Rules out whatever would stop `move` from being played later, or swap a protected step.
pub fn Position.reserve(edit self, graph: Graph, move: MoveId, protected: [Step] = []) {
  @block(graph, move, protected, 1)
}

// Undoes `reserve`.
pub fn Position.release(edit self, graph: Graph, move: MoveId, protected: [Step]) {
  @block(graph, move, protected, -1)
}

fn Position.block(edit self, graph: Graph, move: MoveId, protected: [Step], sign: Int) {
  for rival in graph.moves[move].rivals { @blockers[rival] += sign }
  for step in protected {
    for rival in graph.displacers_of(step) { @blockers[rival] += sign }
  }
}

fn Position.apply(edit self, graph: Graph, id: MoveId, sign: Int) {
  move = graph.moves[id]
  for change in move.changes { @levels[change.counter] += sign * change.amount }
  for gate in move.opens { @openers[gate] += sign }
  for rival in move.rivals { @blockers[rival] += sign }
}
