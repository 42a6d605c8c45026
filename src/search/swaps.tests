import ../samples { book_of, mark, marks }

// Forty days, each after the one before, and each with the options a and b. `b` has b's fields.
fn diary(b: Str, end: Str) -> Book {
  days = List.filled_by(40, day => {
    after = if day == 0 { "" } else { "\"after\": [\"day{day - 1}\"], " }
    "\{\"id\": \"day{day}\", {after}\"options\": [\{\"id\": \"a\"}, \{\"id\": \"b\"{b}}]}"
  })

  book_of("{days.join(",")}, \{\"id\": \"end\", \"after\": [\"day39\"]{end}}")
}

fn every_day(option: Str) -> List<Step> { List.filled_by(40, day => mark("day{day}:{option}")) }

// The old history took b every day, and the way to improve on takes a.
fn improved(book: Book, choices: Str, units: Int = 10_000_000) -> Way {
  goal = Goal { quest: mark("end"), choices: marks(choices) }
  minimize(book, Graph(book), [], every_day("b"), goal, every_day("a"), units)
}

test "only what the stated choices displace is swapped" {
  expect improved(diary("", ""), "") == Way { steps: every_day("b"), swapped: [], is_certain: true }
  way = improved(diary("", ""), "day30:a day3:a")
  expect way.swapped == marks("day3:b day30:b") and way.is_certain
}

test "when any ten swaps would do, it makes ten" {
  book = diary(`, "reputation": {"court": 1}`, `, "max_reputation": {"court": 30}`)
  way = improved(book, "")
  expect way.swapped.size == 10 and way.is_certain
  expect losses.swapped(book, every_day("b"), way.steps) == way.swapped
}

test "swaps that are plainly needed take no search each" {
  book = diary(`, "holds": {"key": 1}`, "")
  expect improved(book, "", 4 * Graph(book).size)
    == Way { steps: every_day("a"), swapped: every_day("b"), is_certain: true }
}

test "with no effort, it keeps the way that it was given, and is in doubt" {
  expect improved(diary("", ""), "", 1)
    == Way { steps: every_day("a"), swapped: every_day("b"), is_certain: false }
}

// With the old side, the days' even rewards would have to add up to an odd number. A search can
// only rule that out once most of the days are settled.
test "a swap that it gave up on is tried again, once others have been avoided" {
  days = List.filled_by(40, day => {
    reward = "\"reputation\": \{\"court\": {2 * ((day + 7).pow(9) % 99_999_989)}}"
    "\{\"id\": \"day{day}\", \"options\": [\{\"id\": \"a\"}, \{\"id\": \"b\", {reward}}]}"
  })

  others = `
    {"id": "side", "options": [{"id": "old"}, {"id": "new"}]},
    {"id": "exam", "min_reputation": {"court": 999999999}, "max_reputation": {"court": 999999999}},
    {"id": "end", "after_any": ["exam", "side:new"]}
    `
  book = book_of("{days.join(",")}, {others}")
  goal = Goal {
    quest: mark("end"),
    choices: every_day("a").map(step => Step { quest: step.quest }),
  }

  (former, steps) = (marks("side:old") + every_day("a"), marks("side:new") + every_day("b"))
  way = minimize(book, Graph(book), [], former, goal, steps, 1_000_000)
  expect way.swapped == marks("side:old") and way.is_certain
}
