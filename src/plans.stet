// A way to prepare one character, once it has been replayed by the rules. No other module can make
// a Plan, so nothing that the search proposes is shown or saved without that.
import ./legality { is_covered, is_done, is_legal, may_play }
import ./losses
import ./quests { Book, Goal, Step }
import ./sheets { Sheet }

pub type Plan {
  pub readonly goal: Goal,
  pub readonly before: Sheet,
  pub readonly rebuild: Rebuild? = none,  // This is none for a jump.
  pub readonly steps: List<Step>,
  pub readonly after: Sheet,
}
  claim if @rebuild is some(rebuild) {
    rebuild.kept.history.is_prefix_of(@before.history)
      and @after.history == rebuild.kept.history + @steps
  } else {
    @after.history == @before.history + @steps
  }

// `kept` has today's amounts. `is_certain` is false if a search gave up before it knew whether more
// could be kept, or a swap avoided.
pub data Rebuild { kept: Sheet, is_certain: Bool }

// What the steps are played from.
pub fn Plan.start(self) -> read Sheet {
  if @rebuild is some(rebuild) { rebuild.kept } else { @before }
}

// The same plan, for a character that has to be taken back to its start first.
pub fn Plan.rebuilding(take self, before: Sheet, is_certain: Bool) -> Plan {
  require before.continues(@start())

  Plan { ..self, before, rebuild: Rebuild { kept: @start(), is_certain } }
}

// The history is legal, has every stated choice, and leaves some way to play the quest open.
pub spec fn meets(book: Book, history: [Step], goal: Goal) -> Bool {
  is_legal(book, history)
    and (every choice in goal.choices { is_done(history, choice) })
    and swaps_none(book, history, goal.protected.value)
    and any step in book.steps_covered_by(goal.quest) { may_play(book, history, step) }
}

pub spec fn swaps_none(book: Book, history: [Step], protected: [Step]) -> Bool {
  every former in protected { not losses.is_swapped(book, former, history) }
}

// Both ends are exactly what replaying their quests gives. Afterward, every stated choice has been
// made, no protected step has been swapped, and the quest can be played next.
pub spec fn Plan.is_sound(self, book: Book) -> Bool {
  @start().is_earned(book)
    and @after.is_earned(book)
    and (every choice in @goal.choices { is_done(@after.history, choice) })
    and swaps_none(book, @after.history, @goal.protected.value)
    and any step: Step {
      is_covered(step, @goal.quest) and may_play(book, @after.history, step)
    }
}

// Returns none unless the steps are legal after `before`, and meet the goal.
pub fn Plan.checked(book: Book, before: Sheet, goal: Goal, steps: [Step]) -> Plan? {
  claim if result is some(plan) {
    identical(plan.before, before)
      and plan.rebuild is none
      and plan.goal == goal
      and plan.steps == steps
  }

  // **Only a legal history that reaches the tester's goal** becomes a plan.
  claim if result is some(plan) { plan.is_sound(book) }

  // The character that it prepares isn't outdated, so it can be shown, jumped from and restored.
  claim if result is some(plan) { plan.after.replays(book) }

  // Steps that do all that are never refused.
  claim if before.replays(book) and meets(book, before.history + steps, goal) { result is not none }

  if not before.replays(book) { return none }
  playthrough = sheets.replay(book, before.history + steps) catch _ { return none }
  if not goal.choices.all(choice => playthrough.has_done(choice)) { return none }
  if not losses.swapped(book, goal.protected.value, playthrough.sheet.history).is_empty() {
    return none
  }

  for step in book.steps_covered_by(goal.quest) {
    if playthrough.obstacle_to(book, step) is none {
      return Plan { goal, before, steps, after: playthrough.sheet }
    }
  }

  none
}
