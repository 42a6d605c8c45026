// Turns a tester's goal into a plan, or a question. It has no way to change a character.
import ./plans { Plan }
import ./quests { Book, Goal, Step }
import ./reply { Refusal }
import ./search/effort { Effort }
import ./search/forks { Fork }
import ./search/graph { Graph }
import ./search/search
import ./sheets { Sheet }

pub type Planner { pub readonly book: Book, graph: Graph, effort: Int }

// `effort` is how much work a search may do before it gives up.
pub fn Planner.new(take book: Book, effort: Int) -> Planner {
  Planner { graph: Graph(book), book, effort }
}

pub type Proposal =
  | ready(Plan)
  | fork(Plan, Fork)  // The plan takes a branch that the tester hasn't chosen.

// The goal's marks have to be defined.
pub fn Planner.propose(self, before: Sheet, goal: Goal) -> Proposal fails Refusal uses nothing {
  if not before.replays(@book) {
    fail Refusal(:outdated, "the quests have changed, and this character's history no longer fits")
  }

  var effort = Effort(@effort)
  match search.search(@graph, before.history, goal, edit effort) {
    :found(steps) => @review(before, goal, steps)
    :impossible => fail Refusal(:impossible, "no legal history leads from here to {goal}")
    :gave_up => fail gave_up()
  }
}

// Answers are numbered from 1, and at a fork the first is the branch that the plan takes.
pub fn Planner.answer(self, proposal: Proposal, number: Int) -> Proposal fails Refusal
    uses nothing {
  match proposal {
    :ready(_) => fail no_question()
    :fork(plan, fork) => {
      if number == 1 {
        return @review(plan.before, plan.goal.adding(fork.taken), plan.steps)
      }

      alternative = fork.alternatives.get(number - 2) else fail no_such_answer()
      @propose(plan.before, plan.goal.adding(alternative.step))
    }
  }
}

// Checks the steps that a search found, and looks for a fork in them.
fn Planner.review(self, before: Sheet, goal: Goal, steps: [Step]) -> Proposal {
  plan = Plan.checked(@book, before, goal, steps) else panic("the search broke a rule")
  var effort = Effort(@effort)
  first = forks.first_fork(@graph, before.history, goal, steps, edit effort) catch _ {
    fail gave_up()
  }

  if first is some(fork) { :fork(plan, fork) } else { :ready(plan) }
}

pub fn no_question() -> Refusal { Refusal(:usage, "there's no question to answer") }

fn no_such_answer() -> Refusal { Refusal(:usage, "that isn't one of the answers") }

pub fn gave_up() -> Refusal {
  Refusal(
    :gave_up,
    "the search gave up, though there may be a way. Nothing was changed. Try an earlier quest first, or state more choices",
  )
}
