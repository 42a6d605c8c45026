// Quest definitions that several files' tests use.
import json
import random { Rng }
import ./drawing
import ./quest_file { QuestFile }
import ./quests { Book, Goal, Mark, Step }
import ./sheets

pub const demo_file: [u8] = embed "../demo/quests.json"

pub fn demo() -> Book { json.decode_strict<QuestFile>(demo_file).to_book() }

// `quests` is the inside of the file's list.
pub fn book_of(quests: Str) -> Book {
  json.decode_strict<QuestFile>("\{\"quests\": [{quests}]}").to_book()
}

pub fn mark(text: Str) -> Mark { Mark.parse(text) else panic("that isn't a mark") }

pub fn marks(text: Str) -> List<Mark> { text.words().map(word => mark(word)) }

// A short story, read from its file.
pub fn random_book(edit rng: Rng) -> Book { drawing.short_story(edit rng).book() }

pub fn random_mark(edit rng: Rng, book: Book) -> Mark {
  steps = book.quests.values().flat_map(quest => quest.steps)
  blur(edit rng, steps[rng.below(steps.size)])
}

// The steps that the rules allow after a legal history.
pub fn next_steps(book: Book, history: [Step]) -> List<Step> {
  playthrough = sheets.replay(book, history)
  book.terms.keys().filter(step => playthrough.obstacle_to(book, step) is none)
}

pub fn random_history(edit rng: Rng, book: Book) -> List<Step> {
  var history = List<Step>()
  while rng.below(2) > 0 {
    steps = next_steps(book, history)
    history.push(rng.choice(steps) else break)
  }

  history
}

// Most goals that are drawn blindly are plainly impossible. So this takes one from a random way to
// play on, and half of the time adds a choice that may not fit.
pub fn random_goal(edit rng: Rng, book: Book, history: [Step]) -> Goal {
  var played = copy history
  loop {
    steps = next_steps(book, played)
    played.push(rng.choice(steps) else break)
  }

  var goal = Goal { quest: blur(edit rng, played.pop() else random_mark(edit rng, book)) }
  for step in played {
    if rng.below(2) == 0 { goal.choices.push(blur(edit rng, step)) }
  }

  if rng.below(2) == 0 { goal.choices.push(random_mark(edit rng, book)) }
  rng.shuffle(edit goal.choices)
  goal
}

// Returns the step, or just its quest.
fn blur(edit rng: Rng, step: Step) -> Mark {
  if rng.below(2) == 0 { step } else { Mark { quest: step.quest } }
}
