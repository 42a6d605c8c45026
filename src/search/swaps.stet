// Improves a way to a rebuild's goal, until each old step that it swaps has to be swapped.
import ../losses
import ../quests { Book, Goal, Step }
import ./approach
import ./effort { Effort, GaveUp }
import ./graph { GateId, Graph, MoveId }
import ./search

// After the first try, there's no telling how many there will be. Each gets this part of the effort
// that's left.
const shares = 8

// `is_certain` is false if a search gave up before it knew whether a swap could be avoided.
pub data Way { steps: List<Step>, swapped: List<Step>, is_certain: Bool }

// There's no way that only swaps the others of `swapped`. Either a kept step swaps this one, or
// every way plainly does, or a search ruled out the goal with it and unswapped steps protected.
pub spec fn is_needed(
  step: Step,
  swapped: [Step],
  book: Book,
  kept: [Step],
  former: [Step],
  goal: Goal,
) -> Bool {
  losses.is_swapped(book, step, kept)
    or (any unavoidable(_, history, _, tried, _) returned found {
      history == kept and tried == goal and found.has(step)
    })
    or any search.search(_, history, tried, _) returned :impossible {
      history == kept
        and tried.quest == goal.quest
        and tried.choices == goal.choices
        and every other in tried.protected.value {
          other == step or (former.has(other) and not swapped.has(other))
        }
    }
}

// `steps` meet the goal after `kept`, and `former` is what the old history went on with.
pub fn minimize(
  book: Book,
  graph: Graph,
  kept: [Step],
  former: [Step],
  goal: Goal,
  steps: [Step],
  units: Int,
) -> Way {
  claim if result.is_certain {
    every step in result.swapped { is_needed(step, result.swapped, book, kept, former, goal) }
  }

  swapped = losses.swapped(book, former, kept + steps)
  if swapped.is_empty() { return Way { steps, swapped, is_certain: true } }

  // The first try is to do without all of the swaps that aren't plainly needed. That often works,
  // so it has as much effort as all of the later tries together.
  var first_effort = Effort(units)
  var needed = Set.of(losses.swapped(book, swapped, kept))
  needed.extend(unavoidable(graph, kept, swapped, goal, edit first_effort))
  var progress = Progress(steps, swapped, needed)
  contested = former.filter(step => not graph.displacers_of(step).is_empty())
  task = Task { book, graph, kept, contested, goal }
  if not progress.is_done() { progress.try_next_run(task, edit first_effort) }

  var effort = Effort(units)
  while not progress.is_done() {
    invariant every step in progress.needed {
      is_needed(step, progress.swapped, book, kept, former, goal)
    }

    effort.spend(contested.size) catch GaveUp {} { break }
    effort.share(
      min(progress.untried.size, shares),
      share => progress.try_next_run(task, edit share),
    )
  }

  is_certain = progress.in_doubt().is_empty()
  Way { steps: take progress.steps, swapped: take progress.swapped, is_certain }
}

// `contested` has the former steps that some move could swap.
data Task { book: read Book, graph: read Graph, kept: [Step], contested: [Step], goal: read Goal }

// The best way so far. Each pass goes through the swaps that are in doubt, a run at a time.
data Progress {
  steps: List<Step>,
  swapped: List<Step>,
  needed: Set<Step>,
  untried: List<Step> = [],  // What's left of this pass.
  run_length: Int = 0,
  swaps_before_pass: Size = 0,
}

fn Progress.new(
  take steps: List<Step>,
  take swapped: List<Step>,
  take needed: Set<Step>,
) -> Progress {
  var progress = Progress { steps, swapped, needed }
  progress.begin_pass()
  progress.run_length = progress.untried.size
  progress
}

fn Progress.in_doubt(self) -> List<Step> { @swapped.filter(step => not @needed.has(step)) }

fn Progress.begin_pass(edit self) {
  @untried = @in_doubt()
  @swaps_before_pass = @swapped.size
}

fn Progress.is_done(self) -> Bool { @untried.is_empty() }

// Searches for a way without the next run of swaps, or any new one. A run that fails is halved, and
// one that works is doubled, so it takes few searches whether the needed swaps are rare or in a
// row.
fn Progress.try_next_run(edit self, task: Task, edit effort: Effort) {
  run = copy @untried.first_items(@run_length)
  stricter = task.goal.protecting(without(task.contested, without(@swapped, run)))
  outcome = search.search(task.graph, task.kept, stricter, edit effort)
  if outcome is :found(better) {
    history = task.kept + better
    @swapped = losses.swapped(task.book, @swapped, history)
    @untried = losses.swapped(task.book, @untried[run.size..], history)
    @steps = better
    @run_length = 2 * run.size
  } else if run.size > 1 {
    @run_length = run.size.ceil_div(2)
  } else {
    step = @untried.remove(0)
    if outcome is :impossible { @needed.add(step) }
  }

  // With fewer swaps allowed there's less to search, so one that it gave up on may be easy now.
  if @untried.is_empty() and @swapped.size < @swaps_before_pass { @begin_pass() }
}

pub fn without(steps: [Step], others: [Step]) -> List<Step> {
  claim every step: Step {
    result.has(step) == (steps.has(step) and not others.has(step))
  }

  unwanted = Set.of(others)
  steps.filter(step => not unwanted.has(step))
}

// Finds, with no search for each, the former steps that every way to the goal plainly swaps. A
// patch or the stated choices may do that to thousands. It finds none if the effort runs out.
pub fn unavoidable(
  graph: Graph,
  kept: [Step],
  former: [Step],
  goal: Goal,
  edit effort: Effort,
) -> List<Step> {
  var suspects = copy former
  for ending in graph.gates[graph.gate_of(goal.quest)].members {
    keep_unavoidable(graph, kept, ending, goal, edit suspects, edit effort) catch GaveUp {} {
      return []
    }
  }

  suspects
}

// Leaves the suspects that are swapped by every way to open some gate that has to open.
fn keep_unavoidable(
  graph: Graph,
  kept: [Step],
  ending: MoveId,
  goal: Goal,
  edit suspects: List<Step>,
  edit effort: Effort,
) {
  surveyed = (approach.set_out(graph, kept, ending, goal, edit effort) else return).outlook
  openers = Map.of(surveyed.agenda, gate => {
    (gate, graph.gates[gate].members.count(move => surveyed.is_live[move]))
  })

  suspects = suspects.filter(step => {
    var lost = Map<GateId, Int>()
    for move in graph.displacers_of(step) {
      if not surveyed.is_live[move] { continue }
      effort.spend(graph.moves[move].opens.size)
      for gate in graph.moves[move].opens { lost.increment(gate) }
    }

    lost.any((gate, count) => openers.get(gate) == count)
  })
}
