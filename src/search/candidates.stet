// Picks the moves that are worth trying next. If the finish can be reached at all, it can be
// reached by beginning with one of them.
import ./effort { Effort }
import ./graph { Conditions, CounterId, Graph, MoveId }
import ./outlook { Outlook }
import ./position { Position }

// A Guide stays right as moves are played after its survey, though it gets less sharp.
pub type Guide {
  outlook: Outlook,
  floors: List<Int>,  // The lowest that each counter could get.
  agenda_done: Size = 0,
}

pub fn Guide.new(graph: Graph, position: Position, take outlook: Outlook) -> Guide {
  var floors = copy position.levels
  for id, move in graph.moves {
    if not outlook.is_live[id] { continue }
    for change in move.changes { floors[change.counter] += min(change.amount, 0) }
  }

  Guide { outlook, floors }
}

// Call this after taking moves back.
pub fn Guide.restart(edit self) { @agenda_done = 0 }

// The most promising move is first. `position` mustn't meet `finish` yet.
pub fn Guide.candidates(
  edit self,
  graph: Graph,
  position: Position,
  finish: Conditions,
  edit effort: Effort,
) -> List<MoveId> {
  // Every way to the finish has one of these in it, so the first of them might as well come now.
  moves = @first_helpers(graph, position, finish, edit effort).moves
  if moves.all(move => not @endangers_a_need(graph, finish, move)) { return moves }

  // But one that spends or loses something may have to wait for any of the other moves.
  effort.spend(graph.size)
  helpers = Set.of(moves)
  var others = List<MoveId>()
  for move in 0..graph.moves.size {
    if not @outlook.is_live[move] or helpers.has(move) or not position.allows(graph, move) {
      continue
    }

    if @is_harmless(graph, position, finish, move) { return moves + [move] }
    others.push(move)
  }

  moves + others
}

// `shortages` has the counters that were too low along the way, beginning with the nearest.
pub data Helpers { moves: List<MoveId>, shortages: List<CounterId> }

// Works back from the next thing that has to happen, to the moves that can be played now. If it
// comes to a harmless one, that's the only one that it returns.
pub fn Guide.first_helpers(
  edit self,
  graph: Graph,
  position: Position,
  finish: Conditions,
  edit effort: Effort,
) -> Helpers {
  while @outlook.agenda.get(@agenda_done) is some(gate) and position.is_open(gate) {
    @agenda_done += 1
  }

  var queue = List<MoveId>(), found = List<MoveId>()
  var seen_moves = Set<MoveId>(), seen_counters = Set<CounterId>()
  if @outlook.agenda.get(@agenda_done) is some(gate) {
    queue.extend(graph.gates[gate].members)
  } else {
    queue_helpers(graph, position, finish, edit seen_counters, edit queue)
  }

  var at = 0
  while queue.get(at) is some(move) {
    at += 1
    effort.spend(4)
    if not @is_live(position, move) or not seen_moves.add(move) { continue }
    if not position.allows(graph, move) {
      queue_helpers(graph, position, graph.moves[move].conditions, edit seen_counters, edit queue)
    } else if @is_harmless(graph, position, finish, move) {
      found = [move]
      break
    } else {
      found.push(move)
    }
  }

  Helpers { moves: found, shortages: seen_counters.keys() }
}

// Queues the moves that could help with just one of the conditions that aren't met.
fn queue_helpers(
  graph: Graph,
  position: Position,
  conditions: Conditions,
  edit seen_counters: Set<CounterId>,
  edit queue: List<MoveId>,
) {
  if conditions.gates.first_where(gate => not position.is_open(gate)) is some(gate) {
    return queue.extend(graph.gates[gate].members)
  }

  need =
    conditions.needs.first_where(each => not position.has(each)) else panic("something isn't met")
  if seen_counters.add(need.counter) { queue.extend(graph.counters[need.counter].suppliers) }
}

fn Guide.is_live(self, position: Position, move: MoveId) -> Bool {
  @outlook.is_live[move] and not position.is_blocked(move)
}

// Playing a harmless move can't spoil any way to the finish.
fn Guide.is_harmless(
  self,
  graph: Graph,
  position: Position,
  finish: Conditions,
  move: MoveId,
) -> Bool {
  graph.moves[move].rivals.all(rival => rival == move or not @is_live(position, rival))
    and not @endangers_a_need(graph, finish, move)
}

// Whether the move lowers a counter that another quest could run short of.
fn Guide.endangers_a_need(self, graph: Graph, finish: Conditions, id: MoveId) -> Bool {
  move = graph.moves[id]
  for change in move.changes {
    if change.amount > 0 { continue }
    floor = @floors[change.counter]
    if finish.needs.any(need => need.counter == change.counter and need.least > floor) {
      return true
    }

    for _, threshold in reverse graph.counters[change.counter].thresholds {
      if threshold.least <= floor { break }
      if @outlook.is_live[threshold.move] and graph.moves[threshold.move].quest != move.quest {
        return true
      }
    }
  }

  false
}

// Describes all that's left of the problem at the time of the survey. Positions that only differ in
// what no longer matters, such as an old choice with no consequences, get the same description.
pub fn Guide.describe(self, graph: Graph, position: Position, finish: Conditions) -> List<u64> {
  var bits = List.filled((graph.moves.size + graph.gates.size).ceil_div(64), u64(0))
  var is_scarce = List.filled(graph.counters.size, false)
  @note_conditions(graph, position, finish, edit bits, edit is_scarce)
  for id, move in graph.moves {
    if not @outlook.is_live[id] { continue }
    set_bit(edit bits, id)
    @note_conditions(graph, position, move.conditions, edit bits, edit is_scarce)
  }

  for counter, level in position.levels {
    if is_scarce[counter] { bits.extend([u64(counter), u64.wrap(level)]) }
  }

  bits
}

fn Guide.note_conditions(
  self,
  graph: Graph,
  position: Position,
  conditions: Conditions,
  edit bits: [u64],
  edit is_scarce: [Bool],
) {
  for gate in conditions.gates {
    if not position.is_open(gate) { set_bit(edit bits, graph.moves.size + gate) }
  }

  for need in conditions.needs {
    if need.least > @floors[need.counter] { is_scarce[need.counter] = true }
  }
}

fn set_bit(edit bits: [u64], index: Size) { bits[index / 64] |= u64(1) << (index % 64) }
