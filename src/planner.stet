// Turns a tester's goal into a plan. It has no way to change a character.
import ./plans { Plan }
import ./quests { Book, Goal }
import ./reply { Refusal }
import ./search/effort { Effort }
import ./search/graph { Graph }
import ./search/search
import ./sheets { Sheet }

pub type Planner { pub readonly book: Book, graph: Graph, effort: Int }

// `effort` is how much work a search may do before it gives up.
pub fn Planner.new(take book: Book, effort: Int) -> Planner {
  Planner { graph: Graph(book), book, effort }
}

// The goal's marks have to be defined.
pub fn Planner.propose(self, before: Sheet, goal: Goal) -> Plan fails Refusal uses nothing {
  if not before.replays(@book) {
    fail Refusal(:outdated, "the quests have changed, and this character's history no longer fits")
  }

  var effort = Effort(@effort)
  match search.search(@graph, before.history, goal, edit effort) {
    :found(steps) => Plan.checked(@book, before, goal, steps) else panic("the search broke a rule")
    :impossible => fail Refusal(:impossible, "no legal history leads from here to {goal}")
    :gave_up => fail gave_up()
  }
}

pub fn gave_up() -> Refusal {
  Refusal(
    :gave_up,
    "the search gave up, though there may be a way. Nothing was changed. Try an earlier quest first, or state more choices",
  )
}
