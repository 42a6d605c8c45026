import ./samples { book_of, demo, marks }

fn described(book: Book, former: Str, history: Str) -> Text {
  losses(book, marks(former), marks(history))
    .map(loss => if loss.replacement is some(other) {
      "{loss.step}>{other}"
    } else {
      "{loss.step}"
    })
    .join(" ")
}

test "a step is swapped by another option or an exclusion, and otherwise just undone" {
  expect described(
    demo(),
    "arrival herbs join-rebels spy:spare",
    "spy:hand-over join-guard arrival",
  ) == "herbs join-rebels>join-guard spy:spare>spy:hand-over"
  expect described(demo(), "join-guard sick-child", "herb-market join-rebels")
    == "join-guard>join-rebels sick-child"
}

test "the first step that displaces it is named" {
  book = book_of(`
    {"id": "old", "options": [{"id": "a", "excludes": ["foe"]}, {"id": "b"}]},
    {"id": "foe"}, {"id": "rival", "excludes": ["old:a"]}
    `)
  history = each("old:b foe rival", "foe rival old:b", "rival old:b foe")
  expect described(book, "old:a", history) == "old:a>{history.cut(' ').0}"
}

test "a step that's no longer defined only has the exclusions of its whole quest" {
  book = book_of(`
    {"id": "side", "excludes": ["foe"], "options": [{"id": "new", "excludes": ["new-foe"]}]},
    {"id": "foe"}, {"id": "new-foe"},
    {"id": "rival", "excludes": ["side"]}, {"id": "new-rival", "excludes": ["side:new"]}
    `)
  former = each("side", "side:gone")
  other = each("side:new", "foe", "rival")
  expect described(book, "{former} gone", other) == "{former}>{other} gone"
  expect described(book, former, "new-foe new-rival") == former
}
