// Finds the longest beginning of an old history from which a goal can be reached. If it can be
// reached from one beginning, it can from any shorter one, so this bisects.
import ../quests { Goal, Step }
import ./effort { Effort }
import ./graph { Graph }
import ./search { Outcome }
import ./swaps

// When a search gives up, a second try with the old choices gets the effort that the search had,
// divided by this. It needs less, since those choices are settled.
const retry_divisor = 4

// `steps` meet the goal after the history's first `length` steps.
pub data Beginning { length: Size, steps: List<Step> }

// What the searches have shown. They gave up on the lengths between these two, if there are any.
pub type Bounds {
  pub readonly best: Beginning? = none,
  pub readonly too_long: Size,  // The shortest that's illegal, or has no way to the goal.
  hopeless: Set<Size> = Set(),  // The lengths that a search gave up on with all of the effort.
}

// A search ruled out the goal from this beginning of the history.
pub spec fn is_ruled_out(history: [Step], length: Int, goal: Goal) -> Bool {
  0 <= length <= history.size and search.is_ruled_out(history[..length], goal)
}

// The first `legal` steps of `history` have to be legal. Each of the five stages has `units` of
// effort, and does nothing once the answer is known.
pub fn bounds(graph: Graph, history: [Step], legal: Size, goal: Goal, units: Int) -> Bounds {
  require legal <= history.size
  claim result.too_long == legal + 1 or is_ruled_out(history, result.too_long, goal)

  var known = Bounds { too_long: legal + 1 }
  known.try_hard(graph, history, legal, goal, units)

  // A longer beginning leaves less to search, so go on to those when a search gives up. The longest
  // that isn't ruled out then gets as much effort as a jump would, and so does a new character.
  known.bisect(graph, history, goal, units, on_giving_up: :longer)
  if known.too_long > 0 {
    known.try_hard(graph, history, known.too_long - 1, goal, units)
  }

  known.try_hard(graph, history, 0, goal, units)

  // If it still isn't known, keep as much as there's an easy way from.
  known.bisect(graph, history, goal, units, on_giving_up: :shorter)
  known
}

// The shortest length that it would be news to find a way from.
fn Bounds.first_unknown(self) -> Size {
  if @best is some(best) { best.length + 1 } else { 0 }
}

pub fn Bounds.are_tight(self) -> Bool { @first_unknown() == @too_long }

fn Bounds.try_hard(edit self, graph: Graph, history: [Step], length: Size, goal: Goal, units: Int) {
  claim @too_long == old @too_long or is_ruled_out(history, @too_long, goal)

  if not (@first_unknown() <= length < @too_long) { return }
  var effort = Effort(units)
  if not @settle(graph, history, length, goal, edit effort) { @hopeless.add(length) }
}

type Direction = longer | shorter

fn Bounds.bisect(
  edit self,
  graph: Graph,
  history: [Step],
  goal: Goal,
  units: Int,
  on_giving_up: Direction,
) {
  claim @too_long == old @too_long or is_ruled_out(history, @too_long, goal)

  var effort = Effort(units), low = @first_unknown(), high = @too_long
  while low < high {
    length = (low + high) / 2
    searches_left = (high - low).bit_width()  // Each one halves the range, until it's empty.
    is_settled =
      effort.share(searches_left, share => @settle(graph, history, length, goal, edit share))
    goes_on = if is_settled { length < @too_long } else { on_giving_up is :longer }
    if goes_on { low = length + 1 } else { high = length }
  }
}

// Moves one of the bounds to `length`, or returns false if the search gives up.
fn Bounds.settle(
  edit self,
  graph: Graph,
  history: [Step],
  length: Size,
  goal: Goal,
  edit effort: Effort,
) -> Bool {
  claim @too_long == old @too_long or is_ruled_out(history, @too_long, goal)

  if @hopeless.has(length) { return false }
  match search_from(graph, history[..length], history[length..], goal, edit effort) {
    :found(steps) => @best = Beginning { length, steps }
    :impossible => @too_long = length
    :gave_up => return false
  }

  true
}

fn search_from(
  graph: Graph,
  kept: [Step],
  former: [Step],
  goal: Goal,
  edit effort: Effort,
) -> Outcome {
  var extra = Effort(effort.left / retry_divisor)
  outcome = search.search_if_needed(graph, kept, goal, edit effort)
  if outcome is not :gave_up or former.is_empty() { return outcome }

  // The tester may have solved the hard part already, so it's worth a try with the old choices.
  bound_to_go = swaps.unavoidable(graph, kept, former, goal, edit extra)
  as_before = goal.protecting(swaps.without(former, bound_to_go))
  if search.search(graph, kept, as_before, edit extra) is :found(steps) {
    :found(steps)
  } else {
    :gave_up
  }
}
