import random
import ../quests { Book }
import ../plain { can_reach, has_needless_step, meets_goal }
import ../samples { book_of, demo, mark, marks }

fn outcome_of(book: Book, history: [Step], goal: Goal, units: Int = 10_000_000) -> Outcome {
  var effort = Effort(units)
  search(Graph(book), history, goal, edit effort)
}

fn jump(book: Book, quest: Str, choices: Str = "") -> Outcome {
  outcome_of(book, [], Goal { quest: mark(quest), choices: marks(choices) })
}

test "reputation is earned before the quest that needs it" {
  expect jump(demo(), "join-guard") == :found(marks("arrival lost-seal seal-fate:return"))
}

test "an item that's spent for one choice can't pay for another" {
  expect jump(demo(), "siege", "sick-child herb-market") == :impossible
  expect jump(demo(), "forged-decree", "seal-fate") == :impossible
}

test "a quest that only needs to see an item comes before the one that spends it" {
  book = book_of(`
    {"id": "find", "gives": {"key": 1}}, {"id": "melt", "spends": {"key": 1}},
    {"id": "unlock", "holds": {"key": 1}}, {"id": "end", "after": ["melt", "unlock"]}
    `)
  expect jump(book, "end") == :found(marks("find unlock melt"))
}

test "a side quest is dropped when the main story turns out to pay enough" {
  book = book_of(`
    {"id": "errand", "gives": {"coin": 1}},
    {"id": "heist", "gives": {"coin": 9}, "reputation": {"court": -1}},
    {"id": "end", "spends": {"coin": 5}, "min_reputation": {"court": -1}},
    {"id": "riot", "gives": {"coin": 1}, "reputation": {"court": -1}}
    `)
  expect jump(book, "end") == :found(marks("heist"))
}

test "the quest to reach is never part of its own history" {
  expect jump(demo(), "spy", each("spy", "spy:spare", "siege")) == :impossible
}

test "it finds a history exactly when a plain search does, and with little effort may give up" (
  seed: u32,
) {
  var rng = random.new(seed)
  book = samples.random_book(edit rng)
  history = samples.random_history(edit rng, book)
  for _ in 0..10 {
    goal = samples.random_goal(edit rng, book, history)

    is_possible = can_reach(book, history, goal)
    for units in [10_000_000, rng.below(600)] {
      match outcome_of(book, history, goal, units) {
        :found(steps) => {
          expect meets_goal(book, history + steps, goal)
          expect not has_needless_step(book, history, steps, goal)
        }
        :impossible => expect not is_possible
        :gave_up => expect units < 600
      }
    }
  }
}

// Guessing finds most histories first, which would hide a gap in what `explore` tries.
test "exploring alone finds a history exactly when a plain search does" (seed: u32) {
  var rng = random.new(seed)
  book = samples.random_book(edit rng)
  graph = Graph(book)
  for _ in 0..10 {
    goal = samples.random_goal(edit rng, book, [])
    step = book.steps_covered_by(goal.quest)[0]
    var position = Position(graph, []), effort = Effort(10_000_000)
    ending = graph.move_of(step)
    position.reserve(graph, ending)
    finish = approach.finish_for(graph, ending, goal.choices)
    expect explore(graph, edit position, finish, edit effort)
      == can_reach(book, [], Goal { ..goal, quest: step })
  }
}

test "early choices are changed to suit a reputation that's needed much later" {
  // The trial needs 25 of the 40 disputes to go the court's way, and the revolt needs the other 15.
  var entries: List<Text> = [`{"id": "day0"}`]
  for day in 1..=300 {
    clauses = match day {
      1..=40 => `"options": [{"id": "a", "reputation": {"rebels": 1}}, {"id": "b", "reputation": {"court": 1}}]`
      100 => `"reputation": {"court": -10}`
      200 => `"min_reputation": {"court": 15}`
      250 => `"min_reputation": {"rebels": 15}`
      else => `"options": [{"id": "a", "gives": {"coin": 1}}, {"id": "b", "spends": {"coin": 1}}]`
    }

    entries.push("\{\"id\": \"day{day}\", \"after\": [\"day{day - 1}\"], {clauses}}")
  }

  book = book_of(entries.join(","))
  expect jump(book, "day300") is :found(steps)
    and meets_goal(book, steps, Goal { quest: mark("day300") })
}

test "a history with no detour isn't traded for one that suits a later option" {
  book = book_of(`
    {"id": "errand", "gives": {"coin": 1}},
    {"id": "heist", "gives": {"coin": 9}, "reputation": {"court": -1}},
    {"id": "riot", "gives": {"coin": 1}, "reputation": {"court": -1}},
    {"id": "end", "options": [
      {"id": "feast", "spends": {"coin": 5}, "min_reputation": {"court": -1}},
      {"id": "snack", "spends": {"coin": 1}}
    ]}
    `)
  expect jump(book, each("end:feast", "end")) == :found(marks("heist"))
}

test "a protected step is played again or left out, but never swapped" {
  spy = Goal { quest: mark("spy:spare") }
  expect outcome_of(demo(), [], spy.protecting(marks("join-rebels spy:hand-over"))) is :found(steps)
    and steps.has(mark("join-rebels"))
  expect outcome_of(demo(), [], spy.protecting(marks("join-rebels join-guard"))) == :impossible

  // Today the seal's fate has options, so any way to play it is a swap.
  guard = Goal { quest: mark("join-guard") }
  expect outcome_of(demo(), [], guard.protecting(marks("seal-fate"))) == :impossible
}
