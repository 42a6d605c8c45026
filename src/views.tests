import random { Rng }
import ./drawing
import ./quests { Mark }
import ./samples { book_of }
import ./state { Saved }
import ./undoing

// Each letter in both cases. A small sigma has two forms, and a capital ß is two letters.
const letters: List<(Text, Text)> = [("a", "A"), ("σ", "Σ"), ("ς", "Σ"), ("ß", "SS"), ("한", "한")]

// The number keeps names apart.
fn random_name(edit rng: Rng, number: Int) -> List<(Text, Text)> {
  List.filled_by(1 + rng.below(3), _ => letters[rng.below(letters.size)])
    + [("{number}", "{number}")]
}

fn spell(edit rng: Rng, name: [(Text, Text)]) -> Text {
  name.map(((small, capital)) => if rng.below(2) == 0 { small } else { capital }).join("")
}

test "any part of any name that JUMP takes, in any case, lists its quest once" (seed: u32) {
  var rng = random.new(seed)
  quest = random_name(edit rng, 0)
  options = List.filled_by(rng.below(5), number => random_name(edit rng, number))
  entries = options.map(option => "\{\"id\": \"{spell(edit rng, option)}\"}").join(",")
  book = book_of("\{\"id\": \"{spell(edit rng, quest)}\", \"options\": [{entries}]}")

  for name in [quest] + options.map(option => quest + [(":", ":")] + option) {
    for from in 0..name.size {
      for to in from + 1..=name.size {
        expect quest_list(book, spell(edit rng, name[from..to])) == quest_list(book, "")
      }
    }
  }

  expect quest_list(book, "").ends_with("OK 1 quest\n")
  expect quest_list(book, "{spell(edit rng, quest)}:b") == "OK 0 quests\n"
}

test "an undo says that its step can't be played just when a plain player couldn't" (seed: u32) {
  var rng = random.new(seed)
  drawn = drawing.long_story(edit rng, 24)
  book = drawn.story.book()
  before = sheets.replay(book, drawn.steps).sheet
  for way in drawn.story.ways().filter(each => drawn.steps.has(each.step())) {
    undo = undoing.take_out(book, before, Mark { quest: way.step().quest }) catch _ { continue }
    (player, _) = drawn.story.play(drawn.steps.filter(step => step != way.step()))
    shown = undone("hero", Undone { undo, saved: Saved { backup: 1 } })
    expect shown.contains("  {way.name} can't be played now") == not player.may_play(way)
  }
}
