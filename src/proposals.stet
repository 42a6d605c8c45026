// What the planner offers a tester: a plan to preview, or a question to answer first.
import ./origins { Origin }
import ./plans { Plan }
import ./quests { Book, Goal, Mark }
import ./search/clashes { Suspect }
import ./search/forks { Fork }
import ./sheets { Sheet }

pub type Proposal =
  | ready(Plan)
  | fork(Plan, Fork)  // The plan takes a branch that the tester hasn't chosen.
  | conflict(Conflict)

// The goal can't be met, and the tester is asked which of the `suspects` can go. A rebuild only
// comes to this when it keeps nothing.
pub data Conflict { origin: Origin, goal: Goal, suspects: List<Suspect> }

pub spec fn Proposal.origin(self) -> Origin {
  match self {
    :ready(plan) | :fork(plan, _) => plan.origin
    :conflict(conflict) => conflict.origin
  }
}

// The character as the proposal found it.
pub spec fn Proposal.before(self) -> Sheet { @origin().before }

pub spec fn Proposal.is_rebuild(self) -> Bool { @origin().rebuild is not none }

// What its goal was searched for from.
pub spec fn Proposal.start(self) -> Sheet {
  if self is :conflict(_) and @is_rebuild() { Sheet.blank() } else { @origin().start() }
}

pub spec fn Proposal.goal(self) -> Goal {
  match self {
    :ready(plan) | :fork(plan, _) => plan.goal
    :conflict(conflict) => conflict.goal
  }
}

// It's for this character and this goal. Any plan in it is legal and reaches that goal, and a
// conflict only offers to drop choices that were stated.
pub spec fn Proposal.is_for(self, book: Book, before: Sheet, goal: Goal) -> Bool {
  identical(@before(), before) and @goal() == goal and match self {
    :ready(plan) | :fork(plan, _) => plan.is_sound(book)
    :conflict(conflict) => every each in conflict.suspects { goal.choices.has(each.choice) }
  }
}

// What the question lists under this number: a branch to take, or a choice to drop.
pub spec fn Proposal.listed(self, number: Int) -> Mark? {
  match self {
    :ready(_) => none
    :fork(_, fork) => if number == 1 { fork.taken } else { fork.alternatives.get(number - 2)?.step }
    :conflict(conflict) => conflict.suspects.get(number - 1)?.choice
  }
}

// The goal has the question's quest and choices, but for the one that this answer adds or drops. It
// protects the same old steps, unless a rebuild is worked out afresh.
pub spec fn Proposal.leads_to(self, number: Int, goal: Goal) -> Bool {
  picked = @listed(number) else return false
  stated = @goal().choices
  goal.quest == @goal().quest
    and (goal.protected == @goal().protected or (self is :conflict(_) and @is_rebuild()))
    and if self is :conflict(_) {
      goal.choices == stated.filter(choice => choice != picked)
    } else {
      goal.choices == stated + [picked]
    }
}

// It's only a preview if it has no steps, or they were searched for forks and had none.
pub spec fn Proposal.hides_no_fork(self) -> Bool {
  if self is :ready(plan) and not plan.steps.is_empty() {
    forks.first_fork(
      history: plan.start().history,
      goal: plan.goal,
      steps: plan.steps,
    ) returned none
  } else {
    true
  }
}
