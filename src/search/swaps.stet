// Improves a way to a rebuild's goal, until each old step that it swaps has to be swapped.
import ../losses
import ../quests { Book, Goal, Step }
import ./approach
import ./effort { Effort, GaveUp }
import ./graph { GateId, Graph, MoveId }
import ./search

// After the first try, there's no telling how many there will be. Each gets this part of the effort
// that's left.
const shares = 8

// `is_certain` is false if a search gave up before it knew whether a swap could be avoided.
pub data Way { steps: List<Step>, swapped: List<Step>, is_certain: Bool }

// There's no way that only swaps the others of `swapped`. Either a kept step swaps this one, or
// every way plainly does, or a search ruled out the goal with it and unswapped steps protected.
pub spec fn is_needed(
  step: Step,
  swapped: [Step],
  book: Book,
  kept: [Step],
  former: [Step],
  goal: Goal,
) -> Bool {
  losses.is_swapped(book, step, kept)
    or (any unavoidable(_, history, _, tried, _) returned found {
      history == kept and tried == goal and found.has(step)
    })
    or any search.search(_, history, tried, _) returned :impossible {
      history == kept
        and tried.quest == goal.quest
        and tried.choices == goal.choices
        and every other in tried.protected.value {
          other == step or (former.has(other) and not swapped.has(other))
        }
    }
}

// `steps` meet the goal after `kept`, and `former` is what the old history went on with.
pub fn minimize(
  book: Book,
  graph: Graph,
  kept: [Step],
  former: [Step],
  goal: Goal,
  steps: [Step],
  units: Int,
) -> Way {
  claim if result.is_certain {
    every step in result.swapped { is_needed(step, result.swapped, book, kept, former, goal) }
  }

  var way = Way { steps, swapped: losses.swapped(book, former, kept + steps), is_certain: true }
  if way.swapped.is_empty() { return way }

  var first_effort = Effort(units), effort = Effort(units)
  var needed = Set.of(losses.swapped(book, way.swapped, kept))
  needed.extend(unavoidable(graph, kept, way.swapped, goal, edit first_effort))

  // This tries to do without all of the others at once. A run that fails is halved, and one that
  // works is doubled, so it takes few searches whether the needed swaps are rare or all in a row.
  contested = former.filter(step => not graph.displacers_of(step).is_empty())
  var untried = way.swapped.filter(step => not needed.has(step))
  var length = untried.size, is_first = true, has_improved = false
  while not untried.is_empty() {
    invariant every step in needed { is_needed(step, way.swapped, book, kept, former, goal) }

    run = copy untried.first_items(length)
    stricter = goal.protecting(without(contested, without(way.swapped, run)))
    outcome = if replace(edit is_first, false) {
      search.search(graph, kept, stricter, edit first_effort)
    } else {
      effort.spend(contested.size) catch GaveUp {} { break }
      effort.share(
        min(untried.size, shares),
        share => search.search(graph, kept, stricter, edit share),
      )
    }

    if outcome is :found(better) {
      way.swapped = losses.swapped(book, way.swapped, kept + better)
      way.steps = better
      untried = losses.swapped(book, untried[run.size..], kept + better)
      length = 2 * run.size
      has_improved = true
    } else if run.size > 1 {
      length = run.size.ceil_div(2)
    } else {
      step = untried.remove(0)
      if outcome is :impossible { needed.add(step) }
    }

    // With fewer swaps allowed there's less to search, so one that it gave up on may be easy now.
    if untried.is_empty() and replace(edit has_improved, false) {
      untried = way.swapped.filter(step => not needed.has(step))
    }
  }

  way.is_certain = way.swapped.all(step => needed.has(step))
  way
}

pub fn without(steps: [Step], others: [Step]) -> List<Step> {
  claim every step: Step {
    result.has(step) == (steps.has(step) and not others.has(step))
  }

  unwanted = Set.of(others)
  steps.filter(step => not unwanted.has(step))
}

// Finds, with no search for each, the former steps that every way to the goal plainly swaps. A
// patch or the stated choices may do that to thousands. It finds none if the effort runs out.
pub fn unavoidable(
  graph: Graph,
  kept: [Step],
  former: [Step],
  goal: Goal,
  edit effort: Effort,
) -> List<Step> {
  var suspects = copy former
  for ending in graph.gates[graph.gate_of(goal.quest)].members {
    keep_unavoidable(graph, kept, ending, goal, edit suspects, edit effort) catch GaveUp {} {
      return []
    }
  }

  suspects
}

// Leaves the suspects that are swapped by every way to open some gate that has to open.
fn keep_unavoidable(
  graph: Graph,
  kept: [Step],
  ending: MoveId,
  goal: Goal,
  edit suspects: List<Step>,
  edit effort: Effort,
) {
  surveyed = (approach.set_out(graph, kept, ending, goal, edit effort) else return).outlook
  openers = Map.of(surveyed.agenda, gate => {
    (gate, graph.gates[gate].members.count(move => surveyed.is_live[move]))
  })

  suspects = suspects.filter(step => {
    var lost = Map<GateId, Int>()
    for move in graph.displacers_of(step) {
      if not surveyed.is_live[move] { continue }
      effort.spend(graph.moves[move].opens.size)
      for gate in graph.moves[move].opens { lost.increment(gate) }
    }

    lost.any((gate, count) => openers.get(gate) == count)
  })
}
