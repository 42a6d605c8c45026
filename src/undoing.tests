import random
import ./drawing
import ./names { Name }
import ./samples { book_of, demo, mark, marks }

fn undo_in(book: Book, history: Str, named: Str) -> Undo {
  take_out(book, sheets.replay(book, marks(history)).sheet, mark(named))
}

test "the other steps stay in their order, with the amounts that they alone give" {
  history = "arrival lost-seal seal-fate:sell herbs"
  undo = undo_in(demo(), history, each("seal-fate", "seal-fate:sell"))
  expect undo.step == mark("seal-fate:sell") and undo.before.history == marks(history)
  expect undo.after.history == marks("arrival lost-seal herbs")
  expect undo.after.items == Map.of_pairs([("coin", 20), ("jade-seal", 1), ("ginseng", 2)])
  expect undo.after.reputation.is_empty()
}

test "a quest or an option that wasn't played is missing" {
  named = each("herbs", "seal-fate:return", "arrival:early", "nowhere")
  expect undo_in(demo(), "arrival lost-seal seal-fate:sell", named) fails Refusal {
    code: :missing,
    ..,
  }
}

test "a step stays if a later one needed it in any way" {
  (effect, need) = each(
    (`"title": ""`, `"after": ["early"]`),
    (`"title": ""`, `"after_any": ["early", "other"]`),
    (`"gives": {"coin": 1}`, `"holds": {"coin": 1}`),
    (`"gives": {"coin": 1}`, `"spends": {"coin": 1}`),
    (`"reputation": {"court": 1}`, `"min_reputation": {"court": 1}`),
    (`"reputation": {"court": -1}`, `"max_reputation": {"court": -1}`),
  )
  book = book_of(
    "\{\"id\": \"early\", {effect}}, \{\"id\": \"other\", {effect}}, \{\"id\": \"late\", {need}}"
  )

  // It's too late for the other quest to make up for it, though the totals would be the same.
  expect undo_in(book, "early late other", "early") fails Refusal(refusal)
    and refusal == Refusal(:impossible, "without early, late couldn't have been played")
}

test "a step can go if another had already met a later one's need" {
  history = "arrival rat-cellar herbs sick-child join-rebels"
  expect undo_in(demo(), history, "rat-cellar").after.reputation_with("villagers") == 20
  expect undo_in(demo(), history, "sick-child") fails Refusal { code: :impossible, .. }
}

test "an outdated character is refused first, even if it would replay without the step" {
  before = sheets.replay(demo(), marks("arrival herbs")).sheet
  patched = book_of(`{"id": "arrival", "gives": {"coin": 20}}`)
  expect take_out(patched, before, mark(each("herbs", "nowhere"))) fails Refusal {
    code: :outdated,
    ..,
  }
}

fn plainly(amounts: Map<Name, Int>) -> Map<Text, Int> {
  Map.of_pairs(amounts.map((name, amount) => ("{name}", amount)))
}

test "each step of a drawn story comes out just when a plain player could have skipped it" (
  seed: u32,
) {
  var rng = random.new(seed)
  drawn = drawing.long_story(edit rng, 24)
  book = drawn.story.book()
  before = sheets.replay(book, drawn.steps).sheet
  for step in drawn.steps {
    others = drawn.steps.filter(other => other != step)
    (player, played) = drawn.story.play(others)
    undo = take_out(book, before, Mark { quest: step.quest }) catch refusal {
      expect refusal
        == Refusal(:impossible, "without {step}, {others[played]} couldn't have been played")
      continue
    }

    expect played == others.size and undo.step == step and undo.after.history == others
    expect plainly(undo.after.items) == player.items
    expect plainly(undo.after.reputation) == player.reputation
  }
}
