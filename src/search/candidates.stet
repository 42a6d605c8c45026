// Picks the moves that are worth trying next. If the finish can be reached at all, it can be
// reached by beginning with one of them.
import ./effort { Effort }
import ./graph { Conditions, CounterId, GateId, Graph, MoveId, Need }
import ./outlook { Outlook }
import ./position { Position }

// Which of the live quests could run short of a counter. The finish counts as `anyone`.
type AtRisk = nobody | only(quest: GateId) | anyone

// A Guide stays right as moves are played after its survey, though it gets less sharp.
pub type Guide {
  outlook: Outlook,
  at_risk: List<AtRisk>,  // For each counter.
  agenda_done: Size = 0,
}

pub fn Guide.new(
  graph: Graph,
  position: Position,
  finish: Conditions,
  take outlook: Outlook,
) -> Guide {
  var floors = copy position.levels  // The lowest that each counter could get.
  for id, move in graph.moves {
    if not outlook.is_live[id] { continue }
    for change in move.changes { floors[change.counter] += min(change.amount, 0) }
  }

  var at_risk = List.filled(graph.counters.size, AtRisk.nobody)
  for id, move in graph.moves {
    if not outlook.is_live[id] { continue }
    for need in move.conditions.needs {
      if need.least <= floors[need.counter] { continue }
      edit who = at_risk[need.counter]
      who = if who.is_at_most(move.quest) { :only(move.quest) } else { :anyone }
    }
  }

  for need in finish.needs {
    if need.least > floors[need.counter] { at_risk[need.counter] = :anyone }
  }

  Guide { outlook, at_risk }
}

fn AtRisk.is_at_most(self, quest: GateId) -> Bool { self == :nobody or self == :only(quest) }

// Call this after taking moves back.
pub fn Guide.restart(edit self) { @agenda_done = 0 }

// The most promising move is first. Returns none at the finish.
pub fn Guide.candidates(
  edit self,
  graph: Graph,
  position: Position,
  finish: Conditions,
  edit effort: Effort,
) -> List<MoveId>? {
  // Every way to the finish has one of these in it, so the first of them might as well come now.
  moves = (try @first_helpers(graph, position, finish, edit effort)).moves
  if moves.all(move => not @endangers_a_need(graph, move, edit effort)) { return moves }

  // But one that spends or loses something may have to wait for any of the other moves.
  effort.spend(graph.size)
  helpers = Set.of(moves)
  var others = List<MoveId>()
  for move in 0..graph.moves.size {
    if not @outlook.is_live[move] or helpers.has(move) or not position.allows(graph, move) {
      continue
    }

    if @is_harmless(graph, position, move, edit effort) { return moves + [move] }
    others.push(move)
  }

  moves + others
}

// `shortages` has the counters that were too low along the way, beginning with the nearest.
pub data Helpers { moves: List<MoveId>, shortages: List<CounterId> }

// Works back from the next thing that has to happen, to the moves that can be played now. If it
// comes to a harmless one, that's the only one that it returns. Returns none at the finish.
pub fn Guide.first_helpers(
  edit self,
  graph: Graph,
  position: Position,
  finish: Conditions,
  edit effort: Effort,
) -> Helpers? {
  while @outlook.agenda.get(@agenda_done) is some(gate) and position.is_open(gate) {
    @agenda_done += 1
  }

  // The agenda has all of the finish's closed gates, so after it there are only its needs.
  var queue = Queue {}, found = List<MoveId>(), seen = Set<MoveId>()
  if @outlook.agenda.get(@agenda_done) is some(gate) {
    queue.moves.extend(graph.gates[gate].members)
  } else if not queue.add_suppliers(graph, position, finish.needs, edit effort) {
    return none
  }

  var at = 0
  while queue.moves.get(at) is some(move) {
    at += 1
    effort.spend(1)
    if not @is_live(position, move) { continue }
    effort.spend(3)  // A closer look takes longer.
    if not seen.add(move) { continue }
    if queue.add_helpers(graph, position, graph.moves[move].conditions, edit effort) { continue }
    if @is_harmless(graph, position, move, edit effort) {
      found = [move]
      break
    }

    found.push(move)
  }

  Helpers { moves: found, shortages: queue.shortages.keys() }
}

// The moves to look at, and the counters whose suppliers are among them.
type Queue { moves: List<MoveId> = [], shortages: Set<CounterId> = Set() }

// Adds the moves that could help with the first condition that isn't met. Returns false if they all
// are.
fn Queue.add_helpers(
  edit self,
  graph: Graph,
  position: Position,
  conditions: Conditions,
  edit effort: Effort,
) -> Bool {
  closed = effort.find_where(conditions.gates, gate => not position.is_open(gate))
    else return @add_suppliers(graph, position, conditions.needs, edit effort)
  @moves.extend(graph.gates[conditions.gates[closed]].members)
  true
}

fn Queue.add_suppliers(
  edit self,
  graph: Graph,
  position: Position,
  needs: [Need],
  edit effort: Effort,
) -> Bool {
  unmet = effort.find_where(needs, need => not position.has(need)) else return false
  counter = needs[unmet].counter
  if @shortages.add(counter) { @moves.extend(graph.counters[counter].suppliers) }
  true
}

fn Guide.is_live(self, position: Position, move: MoveId) -> Bool {
  @outlook.is_live[move] and not position.is_blocked(move)
}

// Playing a harmless move can't spoil any way to the finish.
fn Guide.is_harmless(
  self,
  graph: Graph,
  position: Position,
  move: MoveId,
  edit effort: Effort,
) -> Bool {
  rivals = graph.moves[move].rivals
  effort.find_where(rivals, rival => rival != move and @is_live(position, rival)) is none
    and not @endangers_a_need(graph, move, edit effort)
}

// Whether the move lowers a counter that another quest could run short of.
fn Guide.endangers_a_need(self, graph: Graph, id: MoveId, edit effort: Effort) -> Bool {
  move = graph.moves[id]
  effort.find_where(
    move.changes,
    change => change.amount < 0 and not @at_risk[change.counter].is_at_most(move.quest),
  ) is not none
}

// Describes all that's left of the problem at the time of the survey. Positions that only differ in
// what no longer matters, such as an old choice with no consequences, get the same description.
pub fn Guide.describe(self, graph: Graph, position: Position, finish: Conditions) -> List<u64> {
  var bits = List.filled((graph.moves.size + graph.gates.size).ceil_div(64), u64(0))
  note_closed_gates(graph, position, finish, edit bits)
  for id, move in graph.moves {
    if not @outlook.is_live[id] { continue }
    set_bit(edit bits, id)
    note_closed_gates(graph, position, move.conditions, edit bits)
  }

  for counter, level in position.levels {
    if @at_risk[counter] is not :nobody { bits.extend([u64(counter), u64.wrap(level)]) }
  }

  bits
}

fn note_closed_gates(graph: Graph, position: Position, conditions: Conditions, edit bits: [u64]) {
  for gate in conditions.gates {
    if not position.is_open(gate) { set_bit(edit bits, graph.moves.size + gate) }
  }
}

fn set_bit(edit bits: [u64], index: Size) { bits[index / 64] |= u64(1) << (index % 64) }
