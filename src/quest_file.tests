import random
import ./drawing
import ./samples { book_of, mark, marks }
import ./sheets
import ./stories { Player }

test "an option's clauses are added to its quest's" {
  book = book_of(`
    {"id": "a"}, {"id": "b"}, {"id": "c"},
    {"id": "q", "after": ["a"], "excludes": ["c"], "holds": {"key": 2}, "spends": {"coin": 5},
     "gives": {"gem": 1}, "reputation": {"court": 3},
     "min_reputation": {"court": -5}, "max_reputation": {"court": 9},
     "options": [
       {"id": "plain"},
       {"id": "more", "after_any": ["a", "b"], "excludes": ["b"], "holds": {"key": 1},
        "spends": {"coin": 1}, "gives": {"gem": 2}, "reputation": {"court": -4},
        "min_reputation": {"court": -2}, "max_reputation": {"court": 20}}]}
    `)

  expect book.steps_covered_by(mark("q")) == marks("q:plain q:more")
  expect book.terms.get(mark("q:plain"))?.spends == Map.of_pairs([("coin", 5)])
  expect book.terms.get(mark("q:more")) == Terms {
    prerequisites: [marks("a"), marks("a b")],
    excludes: marks("c b"),
    holds: Map.of_pairs([("key", 2)]),
    min_reputation: Map.of_pairs([("court", -2)]),
    max_reputation: Map.of_pairs([("court", 9)]),
    spends: Map.of_pairs([("coin", 6)]),
    gives: Map.of_pairs([("gem", 3)]),
    reputation: Map.of_pairs([("court", -1)]),
  }
}

test "a story that's read from its file allows and gives just what its fields say" (seed: u32) {
  var rng = random.new(seed)
  story = drawing.short_story(edit rng)
  (book, ways) = (story.book(), story.ways())
  expect book.terms.keys() == ways.map(way => way.step())

  var player = Player {}, history = List<Step>()
  loop {
    playthrough = sheets.replay(book, history)
    for item in ["coin", "gem"] { expect playthrough.sheet.count(item) == player.count(item) }
    for faction in ["court", "rebels"] {
      expect playthrough.sheet.reputation_with(faction) == player.standing(faction)
    }

    allowed = ways.filter(way => player.may_play(way))
    expect samples.next_steps(book, history) == allowed.map(way => way.step())
    way = rng.choice(allowed) else break
    player.play(way)
    history.push(way.step())
  }
}

test "definitions that contradict themselves are refused" {
  (entries, message) = each(
    (`{"id": "a"}, {"id": "a"}`, "a is defined twice"),
    (`{"id": "a", "options": [{"id": "x"}, {"id": "x"}]}`, "a:x is defined twice"),
    (`{"id": "a", "after": ["b"]}`, "a names b, which isn't defined"),
    (`{"id": "a"}, {"id": "b", "excludes": ["a:x"]}`, "b names a:x, which isn't defined"),
    (`{"id": "a", "excludes": ["a"]}`, "a excludes itself"),
    (`{"id": "a", "after_any": ["b:"]}`, `"b:" isn't a quest's name`),
  )
  expect book_of(entries) fails Mistake(mistake) and mistake.message == message
}

test "a misspelled field, a bad amount or a bad name is refused" {
  entries = each(
    `{"id": "a", "exclude": []}`,
    `{"id": "a", "options": [{"id": "x", "spend": {}}]}`,
    `{"id": "a", "spends": {"coin": -1}}`,
    `{"id": "a", "gives": {"coin": 1000000000001}}`,
    `{"id": "a", "gives": {"gold coin": 1}}`,
    `{"id": "a", "title": "two\nOK lines"}`,
  )
  expect book_of(entries) fails json.Error { .. }
}

test "Hangul has to be written in whole syllables" {
  entries = each(`{"id": "\u1112\u1161\u11ab"}`, `{"id": "a", "gives": {"\u1112\u1161\u11ab": 1}}`)
  expect book_of(entries) fails Mistake(mistake) and mistake.message.ends_with("NFC")
}
