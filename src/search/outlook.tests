import ../quests { Book }
import ../samples { book_of, demo, mark, marks }

// Returns the live steps on the way to `target`, or none if the outlook sees no way.
fn live_steps(book: Book, history: Str, target: Str) -> Text? {
  graph = Graph(book)
  last = graph.move_of(mark(target))
  var position = Position(graph, marks(history)), effort = Effort(1_000_000)
  position.reserve(graph, last)
  outlook = try survey(graph, position, graph.moves[last].conditions, edit effort)
  live = graph.moves.filter(move => outlook.is_live[graph.move_of(move.step)])
  live.map(move => "{move.step}").join(" ")
}

test "only the quests that could help are live" {
  expect live_steps(demo(), "", "sick-child") == "arrival herbs"
  expect live_steps(demo(), "arrival herbs", "sick-child") == ""
}

test "there's no way to a quest whose item has been spent" {
  expect live_steps(demo(), "arrival herbs herb-market", "sick-child") is none
}

test "there's no way through quests that wait for each other" {
  book = book_of(
    `{"id": "a", "after": ["b"]}, {"id": "b", "after": ["a"]}, {"id": "end", "after": ["a"]}`
  )
  expect live_steps(book, "", "end") is none
}

test "there's no way when two unavoidable quests exclude each other" {
  book = book_of(`
    {"id": "a"}, {"id": "b", "excludes": ["a"]}, {"id": "c", "after": ["b"]},
    {"id": "end", "after": ["a", "c"]}
    `)
  expect live_steps(book, "", "end") is none
}

test "there's no way when unavoidable quests spend more than there is" {
  book = book_of(`
    {"id": "a", "options": [{"id": "x", "gives": {"key": 1}}, {"id": "y", "gives": {"key": 1}}]},
    {"id": "b", "spends": {"key": 1}}, {"id": "c", "spends": {"key": 1}},
    {"id": "one", "after": ["b"]}, {"id": "both", "after": ["b", "c"]}
    `)
  expect live_steps(book, "", "one") == "a:x a:y b"
  expect live_steps(book, "", "both") is none
}
