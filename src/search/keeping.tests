import random
import ../plain { can_reach, meets_goal }
import ../quests { Book }
import ../samples { book_of, mark, marks }

test "the bounds hold what a plain search finds, and meet unless the effort is too little" (
  seed: u32,
) {
  var rng = random.new(seed)
  book = samples.random_book(edit rng)
  var history = List<Step>()
  while rng.choice(samples.next_steps(book, history)) is some(step) { history.push(step) }

  for _ in 0..5 {
    goal = samples.random_goal(edit rng, book, [])
    legal = rng.below(history.size + 1)
    for units in [10_000_000, rng.below(1_000)] {
      known = bounds(Graph(book), history, legal, goal, units)
      expect known.are_tight() or units < 1_000
      expect known.too_long == legal + 1 or not can_reach(book, history[..known.too_long], goal)
      if known.best is some(best) {
        expect best.length <= legal and meets_goal(book, history[..best.length] + best.steps, goal)
      }
    }
  }
}

fn reward(dispute: Int) -> Int { 2 * ((dispute + 7).pow(9) % 99_999_989) }

// The exam needs rewards that add up to `passing`. It takes a search too long to find them, or to
// see that they're all even. The spoiler leaves no other way to the end.
fn with_exam(passing: Int) -> Book {
  disputes = List.filled_by(30, i => {
    "\{\"id\": \"q{i}\", \"options\": [\{\"id\": \"a\"}, \{\"id\": \"b\", \"reputation\": \{\"court\": {reward(i)}}}]}"
  })

  limits =
    "\"min_reputation\": \{\"court\": {passing}}, \"max_reputation\": \{\"court\": {passing}}"
  book_of("""
    {disputes.join(",")}, \{"id": "exam", {limits}}, \{"id": "spoiler", "excludes": ["bribe"]},
    \{"id": "bribe"}, \{"id": "end", "after_any": ["bribe", "exam"]},
    \{"id": "idle0"}, \{"id": "idle1"}, \{"id": "idle2"}, \{"id": "idle3"}, \{"id": "idle4"}
    """)
}

test "when it gives up on the longer beginnings, it keeps the longest that's easy" {
  var history = marks("idle0 idle1 idle2 idle3 idle4")
  at = each(0..6)
  history.insert(at, mark("spoiler"))
  known = bounds(Graph(with_exam(999_999_999)), history, 6, Goal { quest: mark("end") }, 100_000)
  expect known.best == Beginning { length: at, steps: marks("bribe") } and not known.are_tight()
}

test "the old choices show a way that's too hard to find afresh" {
  history = List.filled_by(30, i => mark("q{i}:{if i % 2 == 0 { "a" } else { "b" }}"))
  book = with_exam(List.filled_by(15, i => reward(2 * i + 1)).sum())
  goal = Goal { quest: mark("exam") }
  expect bounds(Graph(book), [], 0, goal, 100_000).best is none
  expect bounds(Graph(book), history, 0, goal, 100_000).best is some(best)
    and meets_goal(book, best.steps, goal)
}
