// A way to prepare one character, once it has been replayed by the rules. No other module can make
// a Plan, so nothing that the search proposes is shown or saved without that.
import ./legality { is_covered, is_done, is_legal, may_play }
import ./losses
import ./origins { Origin }
import ./quests { Book, Goal, Step }
import ./sheets { Sheet }

pub type Plan {
  pub readonly origin: Origin,
  pub readonly goal: Goal,
  pub readonly steps: List<Step>,
  pub readonly after: Sheet,
}
  // This doesn't call `start`, so that a slip there can't change both the code and the claim.
  claim if @origin.rebuild is some(rebuild) {
    @after.history == rebuild.kept.history + @steps
  } else {
    @after.history == @origin.before.history + @steps
  }

// What the steps are played from.
pub fn Plan.start(self) -> read Sheet { @origin.start() }

// The history is legal, has every stated choice, and leaves some way to play the quest open.
pub spec fn meets(book: Book, history: [Step], goal: Goal) -> Bool {
  is_legal(book, history)
    and (every choice in goal.choices { is_done(history, choice) })
    and swaps_none(book, history, goal.protected.value)
    and any step in book.steps_covered_by(goal.quest) { may_play(book, history, step) }
}

pub spec fn swaps_none(book: Book, history: [Step], protected: [Step]) -> Bool {
  every former in protected { not losses.is_swapped(book, former, history) }
}

// Both ends are exactly what replaying their quests gives. Afterward, every stated choice has been
// made, no protected step has been swapped, and the quest can be played next.
pub spec fn Plan.is_sound(self, book: Book) -> Bool {
  @start().is_earned(book)
    and @after.is_earned(book)
    and (every choice in @goal.choices { is_done(@after.history, choice) })
    and swaps_none(book, @after.history, @goal.protected.value)
    and any step: Step {
      is_covered(step, @goal.quest) and may_play(book, @after.history, step)
    }
}

// Returns none unless the steps are legal from the origin's start, and meet the goal.
pub fn Plan.checked(book: Book, take origin: Origin, goal: Goal, steps: [Step]) -> Plan? {
  claim if result is some(plan) {
    identical(plan.origin, origin) and plan.goal == goal and plan.steps == steps
  }

  // **Only a legal history that reaches the tester's goal** becomes a plan.
  claim if result is some(plan) { plan.is_sound(book) }

  // The character that it prepares isn't outdated, so it can be shown, jumped from and restored.
  claim if result is some(plan) { plan.after.replays(book) }

  // Steps that do all that are never refused.
  claim if origin.start().replays(book) and meets(book, origin.start().history + steps, goal) {
    result is not none
  }

  if not origin.start().replays(book) { return none }
  playthrough = sheets.replay(book, origin.start().history + steps) catch _ { return none }
  if not goal.choices.all(choice => playthrough.has_done(choice)) { return none }
  if not losses.swapped(book, goal.protected.value, playthrough.sheet.history).is_empty() {
    return none
  }

  for step in book.steps_covered_by(goal.quest) {
    if playthrough.obstacle_to(book, step) is none {
      return Plan { origin, goal, steps, after: playthrough.sheet }
    }
  }

  none
}
