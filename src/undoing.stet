// Takes one step out of a history, and plays the others again without it.
import ./quests { Book, Mark, Step }
import ./reply { Refusal }
import ./sheets { Sheet }

// `step` is as it was played, with any option.
pub data Undo { step: Step, before: Sheet, after: Sheet }

pub fn take_out(book: Book, before: Sheet, named: Mark) -> Undo fails Refusal {
  if not before.replays(book) {
    fail Refusal(:outdated, "the quests have changed, and this character's history no longer fits")
  }

  history = before.history
  at = history.find_where(step => named.covers(step))
    else fail Refusal(:missing, "this character hasn't done {named}")
  step = history[at]
  rest = sheets.replay(book, history[..at] + history[at + 1..]) catch illegal {
    fail Refusal(:impossible, "without {step}, {illegal.step} couldn't have been played")
  }

  Undo { step, before, after: rest.sheet }
}
