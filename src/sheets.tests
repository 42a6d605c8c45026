import ./samples { book_of, demo, mark, marks }

fn play_demo(history: Str) -> Sheet { replay(demo(), marks(history)).sheet }

test "a history's rewards and costs add up" {
  sheet = play_demo("arrival herbs sick-child rat-cellar join-rebels ferry spy:spare")
  expect sheet.items == Map.of_pairs([("coin", 5), ("ginseng", 0)])
  expect sheet.reputation == Map.of_pairs([("villagers", 25), ("court", -20), ("rebels", 40)])
}

test "each kind of illegal step is refused" {
  both_sides = "arrival herbs sick-child lost-seal seal-fate:return"
  (history, last, obstacle) = each(
    ("", "nothing", Obstacle.undefined),
    ("arrival lost-seal", "seal-fate", :undefined),
    ("arrival", "arrival", :repeated),
    ("arrival lost-seal seal-fate:sell", "seal-fate:return", :repeated),
    ("{both_sides} join-guard", "join-rebels", :excluded),
    ("{both_sides} join-rebels", "join-guard", :excluded),
    ("arrival rat-cellar", "ferry", :prerequisite),
    ("arrival herbs sick-child", "herb-market", :items),
    (
      "arrival lost-seal seal-fate:sell herbs sick-child join-rebels ferry spy:spare",
      "forged-decree",
      :items,
    ),
    ("arrival rat-cellar", "join-rebels", :reputation),
  )
  expect play_demo("{history} {last}") fails IllegalStep(e)
    and e == IllegalStep { step: mark(last), obstacle }
}

test "a step can't pay with its own reward" {
  book = book_of(`{"id": "loan", "spends": {"coin": 1}, "gives": {"coin": 2}}`)
  expect replay(book, marks("loan")) fails IllegalStep { obstacle: :items, .. }
}

test "a sheet stops replaying when its quests' rules or rewards change" {
  sheet = replay(book_of(`{"id": "a", "gives": {"coin": 2}}`), marks("a")).sheet
  expect sheet.replays(book_of(`{"id": "new"}, {"id": "a", "gives": {"coin": 2}}`))
  expect not sheet.replays(book_of(`{"id": "a", "gives": {"coin": 3}}`))
  expect not sheet.replays(
    book_of(`{"id": "b"}, {"id": "a", "after": ["b"], "gives": {"coin": 2}}`)
  )
}
