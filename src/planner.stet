// Turns a tester's goal into a plan, or a question. It has no way to change a character.
import ./legality { is_legal }
import ./origins { Origin }
import ./plans { Plan }
import ./proposals { Conflict, Proposal }
import ./quests { Book, Goal, Step }
import ./reply { Refusal }
import ./search/clashes
import ./search/effort { Effort }
import ./search/forks { Fork }
import ./search/graph { Graph }
import ./search/keeping
import ./search/search { is_ruled_out }
import ./search/swaps
import ./sheets { Sheet }

pub type Planner { pub readonly book: Book, graph: Graph, effort: Int }

// `effort` is how much work a search may do before it gives up.
pub fn Planner.new(take book: Book, effort: Int) -> Planner {
  Planner { graph: Graph(book), book, effort }
}

// Plans from the origin's start, and undoes nothing more. The goal's marks have to be defined.
// `dead_ends` comes from the fork that was just answered.
pub fn Planner.propose(
  self,
  take origin: Origin,
  goal: Goal,
  dead_ends: Set<Step> = Set(),
) -> Proposal fails Refusal uses nothing {
  claim if succeeds {
    result.is_for(@book, origin.before, goal) and identical(result.origin(), origin)
  }

  claim if succeeds { result.hides_no_fork() }
  claim never fails Refusal { code: :usage, .. }

  // **Giving up** is never passed off as there being no way.
  claim if fails Refusal { code: :impossible, .. } { is_ruled_out(origin.start().history, goal) }

  claim if succeeds and result is :conflict(_) { is_ruled_out(origin.start().history, goal) }

  // **It's only impossible** if dropping every stated choice couldn't help.
  claim if fails Refusal { code: :impossible, .. } and goal.protected.value.is_empty() {
    is_ruled_out(origin.start().history, Goal { quest: goal.quest })
  }

  claim if succeeds and result is :conflict(conflict) {
    clashes.is_fair_question(conflict.suspects, origin.start().history, goal)
  }

  // A search that gives up says so, and so does one that can't finish looking for forks.
  claim if search.search(goal: goal) returned :gave_up { fails Refusal { code: :gave_up, .. } }
  claim if forks.first_fork failed _ { fails Refusal { code: :gave_up, .. } }

  // **No detour** is proposed to a character who can already play one of several options.
  claim if @book.steps_covered_by(goal.quest).size > 1
      and origin.start().replays(@book)
      and plans.meets(@book, origin.start().history, goal) {
    succeeds and result is :ready(plan) and plan.steps.is_empty()
  }

  if not origin.start().replays(@book) { fail reply.outdated_character() }

  // This is the proved counterpart of search.search_if_needed, which says why there are two.
  has_options = @book.steps_covered_by(goal.quest).size > 1
  if has_options and Plan.checked(@book, origin, goal, []) is some(plan) { return :ready(plan) }

  var effort = Effort(@effort)
  match search.search(@graph, origin.start().history, goal, edit effort) {
    :found(steps) => @review(origin, goal, steps, dead_ends)
    :impossible => @ask_what_can_go(origin, goal)
    :gave_up => fail gave_up()
  }
}

// One more step of the old history would be illegal, or leave no way to the goal.
spec fn keeps_all_it_can(book: Book, plan: Plan, goal: Goal) -> Bool {
  (history, more) = (plan.origin.before.history, plan.start().history.size + 1)
  more > history.size
    or not is_legal(book, history[..more])
    or keeping.is_ruled_out(history, more, goal)
}

// The old steps that it leaves unprotected all have to be swapped.
spec fn swaps_only_what_it_must(book: Book, plan: Plan, goal: Goal) -> Bool {
  kept = plan.start().history
  former = plan.origin.before.history[kept.size..]
  exposed = former.filter(step => not plan.goal.protected.value.has(step))
  every step in exposed { swaps.is_needed(step, exposed, book, kept, former, goal) }
}

// Like `propose`, but the character may be outdated, and is taken back as far as it has to be.
pub fn Planner.rebuild(self, before: Sheet, goal: Goal) -> Proposal fails Refusal uses nothing {
  claim if succeeds {
    result.is_for(@book, before, Goal { ..goal, protected: result.goal().protected })
      and result.is_rebuild()
  }

  claim if succeeds { result.hides_no_fork() }
  claim if fails { fails Refusal { code: :impossible | :gave_up, .. } }

  // **It undoes and swaps no more than it has to,** or else says that the search gave up.
  claim if succeeds
      and result is :ready(plan) | :fork(plan, _)
      and plan.origin.rebuild is some(rebuild)
      and rebuild.is_certain {
    keeps_all_it_can(@book, plan, goal) and swaps_only_what_it_must(@book, plan, goal)
  }

  // **There's only no way** if a new character has none, and then it's told what that one would be.
  claim if fails Refusal { code: :impossible, .. } {
    is_ruled_out([], goal)
      and (not goal.protected.value.is_empty() or is_ruled_out([], Goal { quest: goal.quest }))
  }

  claim if succeeds and result is :conflict(conflict) {
    conflict.goal == goal
      and is_ruled_out([], goal)
      and clashes.is_fair_question(conflict.suspects, [], goal)
  }

  legal = sheets.legal_length(@book, before.history)
  known = keeping.bounds(@graph, before.history, legal, goal, @effort)
  best = known.best else {
    if known.too_long > 0 { fail gave_up() }
    nothing_kept = Origin.of_rebuild(before, Sheet.blank(), is_certain: true)
    return @ask_what_can_go(nothing_kept, goal)
  }

  (kept, former) = (before.history[..best.length], before.history[best.length..])
  start = sheets.replay(@book, kept) catch _ { panic("a legal history's beginning is legal") }
  way = swaps.minimize(@book, @graph, kept, former, goal, best.steps, @effort)

  // From here on it's like a jump from the kept quests, which may swap nothing else.
  origin = Origin.of_rebuild(before, start.sheet, known.are_tight() and way.is_certain)
  strict = goal.protecting(swaps.without(former, way.swapped))
  @review(origin, strict, way.steps, Set())
}

// Answers are numbered from 1, and at a fork the first is the branch that the plan takes.
pub fn Planner.answer(self, proposal: Proposal, number: Int) -> Proposal fails Refusal
    uses nothing {
  // **An answer changes just what was picked,** and keeps the character.
  claim if succeeds {
    proposal.leads_to(number, result.goal())
      and result.is_for(@book, proposal.before(), result.goal())
      and result.is_rebuild() == proposal.is_rebuild()
  }

  // At a fork, it leaves what a rebuild keeps, and any doubt about that.
  claim if succeeds and proposal is :fork(asked, _) and result is :ready(plan) | :fork(plan, _) {
    identical(plan.origin, asked.origin)
  }

  // **Giving up** isn't passed off as there being no way here either.
  claim if fails Refusal { code: :impossible, .. } {
    any search.search(_, history, goal, _) returned :impossible {
      history == proposal.start().history and proposal.leads_to(number, goal)
    }
  }

  claim if fails Refusal { code: :impossible, .. }
      and proposal is :conflict(conflict)
      and conflict.goal.protected.value.is_empty() {
    is_ruled_out(proposal.start().history, Goal { quest: conflict.goal.quest })
  }

  claim if Planner.propose failed Refusal { code: :gave_up, .. }
      or Planner.rebuild failed Refusal { code: :gave_up, .. } {
    fails Refusal { code: :gave_up, .. }
  }

  claim if succeeds { result.hides_no_fork() }

  // Picking a branch never leads to dropping a choice.
  claim if succeeds and proposal is :fork(_, _) { result is not :conflict(_) }

  // Every number that was listed is taken as an answer, and no other is.
  claim (fails Refusal { code: :usage, .. }) == (proposal.listed(number) is none)

  match proposal {
    :ready(_) => fail no_question()
    :fork(plan, fork) => @take_branch(plan, fork, number)
    :conflict(conflict) => {
      picked = conflict.suspects.get(number - 1) else fail no_such_answer()
      goal = conflict.goal.without(picked.choice)
      origin = conflict.origin
      if origin.is_rebuild() { @rebuild(origin.before, goal) } else { @propose(origin, goal) }
    }
  }
}

fn Planner.take_branch(self, plan: Plan, fork: Fork, number: Int) -> Proposal {
  if number == 1 {
    return @review(plan.origin, plan.goal.adding(fork.taken), plan.steps, fork.dead_ends)
  }

  alternative = fork.alternatives.get(number - 2) else fail no_such_answer()
  goal = plan.goal.adding(alternative.step)
  next = @propose(plan.origin, goal, fork.dead_ends)

  // If a doubtful branch turns out to lead nowhere, another will do, so nothing has to go.
  if next is :conflict(_) { fail impossible(goal) }
  next
}

// Checks the steps that a search found, and looks for a fork in them.
fn Planner.review(
  self,
  take origin: Origin,
  goal: Goal,
  steps: [Step],
  dead_ends: Set<Step>,
) -> Proposal {
  claim if succeeds {
    result.is_for(@book, origin.before, goal)
      and identical(result.origin(), origin)
      and result is not :conflict(_)
  }

  claim if succeeds { result.hides_no_fork() }
  claim if fails { fails Refusal { code: :gave_up, .. } }

  plan = Plan.checked(@book, origin, goal, steps) else panic("the search broke a rule")
  if steps.is_empty() { return :ready(plan) }
  var effort = Effort(@effort)
  history = plan.start().history
  first = forks.first_fork(@graph, history, goal, steps, dead_ends, edit effort) catch _ {
    fail gave_up()
  }

  if first is some(fork) { :fork(plan, fork) } else { :ready(plan) }
}

// The goal has been ruled out from the origin's start.
fn Planner.ask_what_can_go(self, take origin: Origin, goal: Goal) -> Proposal {
  claim if fails and not goal.choices.is_empty() {
    is_ruled_out(origin.start().history, Goal { quest: goal.quest })
  }

  suspects = clashes.choices_to_offer(@graph, origin.start().history, goal, @effort)
  if suspects.is_empty() { fail impossible(goal) }
  :conflict(Conflict { origin, goal, suspects })
}

fn impossible(goal: Goal) -> Refusal {
  Refusal(:impossible, "no legal history leads from here to {goal}")
}

pub fn no_question() -> Refusal { Refusal(:usage, "there's no question to answer") }

fn no_such_answer() -> Refusal { Refusal(:usage, "that isn't one of the answers") }

pub fn gave_up() -> Refusal {
  Refusal(
    :gave_up,
    "the search gave up, though there may be a way. Nothing was changed. Try an earlier quest first, or state more choices",
  )
}
