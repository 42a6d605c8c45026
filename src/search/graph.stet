// The book with numbers in place of names, which is the form that the search works on.
//
// A *move* is a step. A *gate* is a set of moves, and opens when any of them is played. A *counter*
// is an item or a reputation. A cap on reputation is a minimum on a counter that runs the other
// way, so the search only ever needs a counter to be high enough.
import ../names { Name }
import ../quests { Book, Mark, Step, Terms }

pub type MoveId = Size
pub type GateId = Size
pub type CounterId = Size

pub data Need { counter: CounterId, least: Int }
pub data Change { counter: CounterId, amount: Int }

// What has to hold before a move can be played, apart from its rivals.
pub data Conditions { gates: List<GateId> = [], needs: List<Need> = [] }

pub data Move {
  step: Step,
  quest: GateId,  // The gate of all the ways to play its quest.
  conditions: Conditions = Conditions {},
  changes: List<Change> = [],
  opens: List<GateId> = [],
  rivals: List<MoveId> = [],  // Whatever can't be played once it has been, including itself.
}

pub data Gate { members: List<MoveId>, waiting: List<MoveId> = [] }

pub data Threshold { move: MoveId, least: Int }

pub data Counter {
  is_item: Bool,
  thresholds: List<Threshold> = [],  // The lowest is first.
  suppliers: List<MoveId> = [],      // The most generous is first.
}

type CounterKey = item(Name) | reputation(Name) | negated_reputation(Name)

pub type Graph {
  pub readonly moves: List<Move> = [],
  pub readonly gates: List<Gate> = [],
  pub readonly counters: List<Counter> = [],
  pub readonly size: Int = 0,  // About how much work it is to visit all of it.
  move_ids: Map<Step, MoveId> = Map(),
  mark_gates: Map<Mark, GateId> = Map(),
  group_gates: Map<List<MoveId>, GateId> = Map(),
  counter_ids: Map<CounterKey, CounterId> = Map(),
  quest_rivals: Map<Name, List<MoveId>> = Map(),  // A quest's ways, and the rivals of all of it.
}

pub fn Graph.new(book: Book) -> Graph {
  var graph = Graph {}
  for name, quest in book.quests { graph.add_quest(name, quest.steps) }
  for name, quest in book.quests {
    graph.quest_rivals[name] = graph.moves_covered_by(quest.excludes + [Mark { quest: name }])
  }

  for step, terms in book.terms { graph.add_conditions(graph.move_of(step), terms) }

  // By now, the counters are those that something needs. The search can ignore the others.
  for step, terms in book.terms { graph.add_effects(graph.move_of(step), terms) }
  graph.sort_indexes()
  graph
}

pub fn Graph.move_of(self, step: Step) -> MoveId {
  @move_ids.get(step) else panic("the step is from the graph's book")
}

pub fn Graph.gate_of(self, mark: Mark) -> GateId {
  @mark_gates.get(mark) else panic("the mark is from the graph's book")
}

// The moves that would swap an old step, which needn't be in the book any more.
pub fn Graph.displacers_of(self, step: Step) -> List<MoveId> {
  if @move_ids.get(step) is some(id) { return @moves[id].rivals.filter(rival => rival != id) }
  @quest_rivals.get(step.quest) else []
}

pub fn Move.change_to(self, counter: CounterId) -> Int {
  @changes.first_where(change => change.counter == counter)?.amount else 0
}

fn Graph.add_quest(edit self, name: Name, steps: [Step]) {
  quest = @gates.size
  ways: List<MoveId> = List.filled_by(steps.size, i => @moves.size + i)
  for step in steps {
    @move_ids[step] = @moves.size
    @moves.push(Move { step, quest, rivals: ways })
  }

  @mark_gates[Mark { quest: name }] = @add_gate(ways)
  for i, step in steps {
    if step.option is not none { @mark_gates[step] = @add_gate([ways[i]]) }
  }
}

fn Graph.add_gate(edit self, take members: List<MoveId>) -> GateId {
  gate = @gates.size
  for member in members { @moves[member].opens.push(gate) }
  @gates.push(Gate { members })
  gate
}

fn Graph.moves_covered_by(self, marks: [Mark]) -> List<MoveId> {
  var moves = marks.flat_map(mark => @gates[@gate_of(mark)].members).sorted()
  moves.dedup()
  moves
}

// Many quests may come after the same few, and they share one gate.
fn Graph.gate_for_any(edit self, marks: [Mark]) -> GateId {
  members = @moves_covered_by(marks)
  if @group_gates.get(members) is some(gate) { return gate }
  added = @add_gate(members)
  @group_gates[members] = added
  added
}

fn Graph.add_conditions(edit self, move: MoveId, terms: Terms) {
  for group in terms.prerequisites {
    gate = if group is [only] { @gate_of(only) } else { @gate_for_any(group) }
    @moves[move].conditions.gates.push(gate)
    @gates[gate].waiting.push(move)
  }

  for item, count in terms.holds { @add_need(move, :item(item), count) }
  for item, count in terms.spends { @add_need(move, :item(item), count) }
  for faction, least in terms.min_reputation { @add_need(move, :reputation(faction), least) }
  for faction, most in terms.max_reputation { @add_need(move, :negated_reputation(faction), -most) }
  for rival in @moves_covered_by(terms.excludes) {
    @moves[move].rivals.push(rival)
    @moves[rival].rivals.push(move)
  }

  for mark in terms.excludes {
    if mark.option is none { @quest_rivals[mark.quest].push(move) }
  }
}

fn Graph.add_need(edit self, move: MoveId, key: CounterKey, least: Int) {
  counter: CounterId = @counter_ids.get_or_insert(key, @counters.size)
  if counter == @counters.size { @counters.push(Counter { is_item: key is :item(_) }) }
  @moves[move].conditions.needs.push(Need { counter, least })
  @counters[counter].thresholds.push(Threshold { move, least })
}

fn Graph.add_effects(edit self, move: MoveId, terms: Terms) {
  var amounts = Map<CounterKey, Int>()
  for item, count in terms.gives { amounts.get_or_insert(:item(item), 0) += count }
  for item, count in terms.spends { amounts.get_or_insert(:item(item), 0) -= count }
  for faction, change in terms.reputation {
    amounts[:reputation(faction)] = change
    amounts[:negated_reputation(faction)] = -change
  }

  for key, amount in amounts {
    counter = @counter_ids.get(key) else continue
    if amount != 0 { @moves[move].changes.push(Change { counter, amount }) }
    if amount > 0 { @counters[counter].suppliers.push(move) }
  }
}

fn Graph.sort_indexes(edit self) {
  for id, edit counter in @counters {
    counter.thresholds.sort_by(threshold => threshold.least)
    counter.suppliers.sort_by(move => -@moves[move].change_to(id))
  }

  for _, edit rivals in @quest_rivals {
    rivals.sort()
    rivals.dedup()
  }

  for edit move in @moves {
    move.rivals.sort()
    move.rivals.dedup()
    @size += move.conditions.gates.size
      + move.conditions.needs.size
      + move.changes.size
      + move.opens.size
      + move.rivals.size
  }
}
