// What may still happen from a position. An outlook is optimistic: it never rules out a move that
// some way to the finish depends on, so when it sees no way, there is none.
import ./effort { Effort }
import ./graph { Conditions, CounterId, GateId, Graph, MoveId }
import ./position { Position }

pub data Outlook {
  is_live: List<Bool>,   // For each move, whether it may yet be played and may help.
  agenda: List<GateId>,  // Closed gates that have to open, each after those that it waits for.
}

// Returns none if nothing can lead from here to a position that meets `finish`.
pub fn survey(
  graph: Graph,
  position: Position,
  finish: Conditions,
  edit effort: Effort,
) -> Outlook? {
  claim if succeeds { Effort.spend never failed }

  var is_live = List.filled_by(graph.moves.size, move => not position.is_blocked(move))
  loop {
    effort.spend(graph.size)
    is_live = useful_moves(graph, position, finish, reachable_moves(graph, position, is_live))
    var outlook = Outlook { is_live, agenda: [] }
    if not finish.gates.all(gate => position.is_open(gate) or outlook.can_open(graph, gate)) {
      return none
    }

    outlook.agenda = outlook.unavoidable_gates(graph, position, finish)
    if not outlook.drop_rivals_of_agenda(graph, edit effort) {
      return if outlook.can_balance(graph, position, finish) { outlook } else { none }
    }

    is_live = take outlook.is_live
  }
}

fn Outlook.live_members(self, graph: Graph, gate: GateId) -> List<MoveId> {
  graph.gates[gate].members.filter(move => @is_live[move])
}

fn Outlook.can_open(self, graph: Graph, gate: GateId) -> Bool {
  graph.gates[gate].members.any(move => @is_live[move])
}

// Finds which of the candidates could be played if nothing were ever spent, lost or excluded.
fn reachable_moves(graph: Graph, position: Position, is_candidate: [Bool]) -> List<Bool> {
  var unmet = graph.moves.map(move => {
    move.conditions.gates.count(gate => not position.is_open(gate)) + move.conditions.needs.size
  })

  var ready = List<MoveId>(), is_reached = List.filled(graph.moves.size, false)
  var is_open = List.filled_by(graph.gates.size, gate => position.is_open(gate))
  var ceilings = List.filled_by(graph.counters.size, id => Ceiling { level: position.levels[id] })
  for move, count in unmet {
    if count == 0 { ready.push(move) }
  }

  for id, edit ceiling in ceilings { ceiling.release(graph, id, edit unmet, edit ready) }

  while ready.pop() is some(id) {
    if not is_candidate[id] { continue }
    move = graph.moves[id]
    for gate in move.opens {
      if replace(edit is_open[gate], true) { continue }
      for waiter in graph.gates[gate].waiting { meet_one(waiter, edit unmet, edit ready) }
    }

    for change in move.changes {
      // Only a quest's best option counts.
      var counted = 0
      for way in graph.gates[move.quest].members {
        if is_reached[way] {
          counted = max(counted, graph.moves[way].change_to(change.counter))
        }
      }

      if change.amount <= counted { continue }
      ceilings[change.counter].level += change.amount - counted
      ceilings[change.counter].release(graph, change.counter, edit unmet, edit ready)
    }

    is_reached[id] = true
  }

  is_reached
}

// The highest that a counter could get, and how many of its thresholds that meets.
type Ceiling { level: Int, passed: Size = 0 }

fn Ceiling.release(
  edit self,
  graph: Graph,
  counter: CounterId,
  edit unmet: [Int],
  edit ready: List<MoveId>,
) {
  while graph.counters[counter].thresholds.get(@passed) is some(next) and next.least <= @level {
    meet_one(next.move, edit unmet, edit ready)
    @passed += 1
  }
}

fn meet_one(move: MoveId, edit unmet: [Int], edit ready: List<MoveId>) {
  unmet[move] -= 1
  if unmet[move] == 0 { ready.push(move) }
}

// Finds which of the candidates open a gate or supply a counter for the finish, however indirectly.
fn useful_moves(
  graph: Graph,
  position: Position,
  finish: Conditions,
  is_candidate: [Bool],
) -> List<Bool> {
  var is_useful = List.filled(graph.moves.size, false), helpers = List<MoveId>()
  var is_wanted = List.filled(graph.counters.size, false)
  add_helpers(graph, position, finish, edit is_wanted, edit helpers)
  while helpers.pop() is some(move) {
    if is_candidate[move] and not replace(edit is_useful[move], true) {
      add_helpers(graph, position, graph.moves[move].conditions, edit is_wanted, edit helpers)
    }
  }

  is_useful
}

fn add_helpers(
  graph: Graph,
  position: Position,
  conditions: Conditions,
  edit is_wanted: [Bool],
  edit helpers: List<MoveId>,
) {
  for gate in conditions.gates {
    if not position.is_open(gate) { helpers.extend(graph.gates[gate].members) }
  }

  for need in conditions.needs {
    if not replace(edit is_wanted[need.counter], true) {
      helpers.extend(graph.counters[need.counter].suppliers)
    }
  }
}

type Visit = enter(GateId) | leave(GateId)

// A gate is unavoidable if the finish waits for it, or if every live member of an unavoidable gate
// does.
fn Outlook.unavoidable_gates(
  self,
  graph: Graph,
  position: Position,
  finish: Conditions,
) -> List<GateId> {
  var agenda = List<GateId>(), is_seen = List.filled(graph.gates.size, false)
  var visits: List<Visit> = finish.gates.reversed().map(gate => Visit.enter(gate))
  while visits.pop() is some(visit) {
    match visit {
      :leave(gate) => agenda.push(gate)
      :enter(gate) => {
        if position.is_open(gate) or replace(edit is_seen[gate], true) { continue }
        visits.push(:leave(gate))
        for _, earlier in reverse shared_gates(graph, @live_members(graph, gate)) {
          visits.push(:enter(earlier))
        }
      }
    }
  }

  agenda
}

// The gates that all of these moves wait for, in the first one's order.
fn shared_gates(graph: Graph, moves: [MoveId]) -> List<GateId> {
  first = moves.first() else panic("a live move only waits for gates that can open")
  var gates = copy graph.moves[first].conditions.gates
  for move in moves[1..] {
    if gates.is_empty() or gates == graph.moves[move].conditions.gates { continue }
    own = Set.of(graph.moves[move].conditions.gates)
    gates.retain(gate => own.has(gate))
  }

  gates
}

// Rules out each move that would block every way to open an unavoidable gate. Returns whether there
// were any.
pub fn Outlook.drop_rivals_of_agenda(edit self, graph: Graph, edit effort: Effort) -> Bool {
  var has_dropped = false
  for gate in @agenda {
    first = graph.gates[gate].members.first_where(move => @is_live[move]) else continue
    members = graph.gates[gate].members
    effort.spend(graph.moves[first].rivals.size)  // A move can be first in many gates.
    for rival in graph.moves[first].rivals {
      if not @is_live[rival] or members.has(rival) { continue }
      if members.all(move => not @is_live[move] or graph.moves[move].rivals.has(rival)) {
        @is_live[rival] = false
        has_dropped = true
      }
    }
  }

  has_dropped
}

// Whether the counters could end high enough, if each unavoidable quest is paid for, and every
// quest is played in the way that's best for that counter.
fn Outlook.can_balance(self, graph: Graph, position: Position, finish: Conditions) -> Bool {
  is_unavoidable = @unavoidable_quests(graph)
  var best = copy position.levels
  for id, move in graph.moves {
    if not @is_live[id] { continue }
    for change in move.changes {
      if @is_best_way(graph, id, change.counter)
          and (change.amount > 0 or is_unavoidable[move.quest]) {
        best[change.counter] += change.amount
      }
    }
  }

  for id, counter in graph.counters {
    if counter.is_item and best[id] < 0 { return false }
  }

  finish.needs.all(need => best[need.counter] >= need.least)
}

// Of a quest's live options that tie, the first is the best.
fn Outlook.is_best_way(self, graph: Graph, move: MoveId, counter: CounterId) -> Bool {
  amount = graph.moves[move].change_to(counter)
  graph.gates[graph.moves[move].quest].members.all(way => {
    not @is_live[way] or (graph.moves[way].change_to(counter), move) <= (amount, way)
  })
}

// The result is indexed by each quest's gate.
fn Outlook.unavoidable_quests(self, graph: Graph) -> List<Bool> {
  var is_unavoidable = List.filled(graph.gates.size, false)
  for gate in @agenda {
    members = graph.gates[gate].members
    quest = graph.moves[members.first_where(move => @is_live[move]) else continue].quest
    if members.all(move => not @is_live[move] or graph.moves[move].quest == quest) {
      is_unavoidable[quest] = true
    }
  }

  is_unavoidable
}
