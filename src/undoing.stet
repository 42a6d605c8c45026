// Takes one step out of a history, and plays the others again without it.
import ./legality { is_covered, is_done, is_legal, may_play }
import ./quests { Book, Mark, Step }
import ./reply { Refusal }
import ./sheets { Sheet }

// `step` is as it was played, with any option. `is_playable` says whether it can be played next.
pub data Undo { step: Step, before: Sheet, after: Sheet, is_playable: Bool }

// **Just the step that was named** is gone, and the others are in their order. They're legal, and
// the items and reputation are exactly what they lead to. It's called playable exactly when the
// rules allow it after them.
pub spec fn Undo.is_of(self, book: Book, had: Sheet, named: Mark) -> Bool {
  identical(@before, had)
    and is_covered(@step, named)
    and (any at in 0..had.history.size {
      had.history[at] == @step and @after.history == without(had.history, at)
    })
    and @after.is_earned(book)
    and @is_playable == may_play(book, @after.history, @step)
}

spec fn without(history: [Step], at: Int) -> [Step] { history[..at] + history[at + 1..] }

// The named step was played, and the others would have been legal without it.
pub spec fn can_go(book: Book, history: [Step], named: Mark) -> Bool {
  any at in 0..history.size {
    is_covered(history[at], named) and is_legal(book, without(history, at))
  }
}

pub fn take_out(book: Book, before: Sheet, named: Mark) -> Undo fails Refusal {
  claim if succeeds { result.is_of(book, before, named) }

  // No other quest is lost, none is added, and no trace of this one is left.
  claim if succeeds {
    every step: Step {
      result.after.history.has(step) == (before.history.has(step) and step.quest != named.quest)
    }
  }

  claim if not before.is_earned(book) {
    fails Refusal { code: :outdated, .. }
  } else if not is_done(before.history, named) {
    fails Refusal { code: :missing, .. }
  } else if not can_go(book, before.history, named) {
    fails Refusal { code: :impossible, .. }
  } else {
    succeeds
  }

  if not before.replays(book) { fail reply.outdated_character() }

  history = before.history
  proof legality.no_two_steps_clash(book, history)
  at = history.find_where(step => named.covers(step))
    else fail Refusal(:missing, "this character hasn't done {named}")
  step = history[at]
  rest = sheets.replay(book, history[..at] + history[at + 1..]) catch illegal {
    fail Refusal(:impossible, "without {step}, {illegal.step} couldn't have been played")
  }

  Undo { step, before, after: rest.sheet, is_playable: rest.obstacle_to(book, step) is none }
}
