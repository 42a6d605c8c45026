import random
import ../plain { can_reach }
import ../quests { Book }
import ../samples { book_of, mark, marks }

fn are_exclusive(book: Book, a: Step, b: Step) -> Bool {
  a != b and (a.quest == b.quest or excludes(book, a, b) or excludes(book, b, a))
}

fn excludes(book: Book, step: Step, other: Step) -> Bool {
  book.terms.get(step) is some(terms) and terms.excludes.any(each => each.covers(other))
}

test "the first fork is offered with exactly the branches that a plain search can finish" (
  seed: u32,
) {
  var rng = random.new(seed)
  book = samples.random_book(edit rng)
  graph = Graph(book)
  history = samples.random_history(edit rng, book)
  for _ in 0..10 {
    goal = samples.random_goal(edit rng, book, history)

    var effort = Effort(10_000_000)
    :found(steps) = search.search(graph, history, goal, edit effort) else continue
    forks = steps.map(taken => {
      others = book.terms.keys().filter(
        step => are_exclusive(book, taken, step) and can_reach(book, history, goal.adding(step))
      )
      Fork { taken, alternatives: others.map(step => Alternative { step, is_certain: true }) }
    })

    expected = forks.filter(fork => not fork.alternatives.is_empty()).first()
    if first_fork(graph, history, goal, steps, Set(), edit effort) is some(fork) {
      expect Fork { ..fork, dead_ends: Set() } == expected
      expect fork.dead_ends.all(step => not can_reach(book, history, goal.adding(step)))
    } else {
      expect expected is none
    }
  }
}

test "a branch that the search gives up on is still offered" {
  graph = Graph(
    book_of(`{"id": "a", "options": [{"id": "x"}, {"id": "y"}]}, {"id": "end", "after": ["a"]}`)
  )
  var effort = Effort(2 * graph.size)
  expect first_fork(graph, [], Goal { quest: mark("end") }, marks("a:x"), Set(), edit effort)
    == Fork {
      taken: mark("a:x"),
      alternatives: [Alternative { step: mark("a:y"), is_certain: false }],
    }
}
