// The quest definitions, as the rest of the program sees them.
import bytes { Bytes }
import ./legality { is_covered }
import ./names { Name }

// Names a quest, as in `spy`, or one of its options, as in `spy:spare`.
pub data Mark { quest: Name, option: Name? = none }

pub Mark is Bytes

pub Mark is Shown {
  fn text(self) -> Text {
    if @option is some(option) { "{@quest}:{option}" } else { "{@quest}" }
  }
}

pub fn Mark.parse(text: Str) -> Mark? {
  // The claims on the file and on JUMP read names through this, so it has a claim of its own.
  claim if result is some(mark) {
    if mark.option is some(name) { text == "{mark.quest}:{name}" } else { text == mark.quest }
  }

  (quest, option) = text.cut(':')
  if option is some(name) {
    return Mark { quest: try Name.of(quest), option: try Name.of(name) }
  }

  Mark { quest: try Name.of(quest) }
}

// One way to play a quest. It names an option exactly when the quest has options.
pub type Step = Mark

// A mark with no option covers every way to play its quest.
pub fn Mark.covers(self, step: Step) -> Bool {
  @quest == step.quest and (@option is none or @option == step.option)
}

// What a step needs, and what it does.
pub data Terms {
  prerequisites: List<List<Mark>> = [],  // One mark from each group has to be done first.
  excludes: List<Mark> = [],             // These can't be done, either before or after.
  holds: Map<Name, Size> = Map(),        // These items are needed, but aren't used up.
  min_reputation: Map<Name, Int> = Map(),
  max_reputation: Map<Name, Int> = Map(),
  spends: Map<Name, Size> = Map(),
  gives: Map<Name, Size> = Map(),
  reputation: Map<Name, Int> = Map(),  // The change with each faction.
}

// `excludes` is the quest's own list, which the terms of each of its steps have too.
pub data Quest { title: Text, steps: List<Step>, excludes: List<Mark> }

pub data Book { quests: Map<Name, Quest> = Map(), terms: Map<Step, Terms> = Map() }

// Returns nothing if the book has no such quest or option.
pub fn Book.steps_covered_by(self, mark: Mark) -> List<Step> {
  claim every step: Step {
    result.has(step)
      == (@quests.get(mark.quest) is some(quest)
        and quest.steps.has(step)
        and is_covered(step, mark))
  }

  quest = @quests.get(mark.quest) else return []
  quest.steps.filter(step => mark.covers(step))
}

pub fn Book.defines(self, mark: Mark) -> Bool { not @steps_covered_by(mark).is_empty() }

// If a patch has removed this way to play its quest, it only has the quest's own exclusions.
pub fn Book.excluded_by(self, step: Step) -> [Mark] {
  if @terms.get(step) is some(terms) { return terms.excludes }
  if @quests.get(step.quest) is some(quest) { quest.excludes } else { [] }
}

// Be able to play `quest`, having done all of `choices`.
pub data Goal {
  quest: Mark,
  choices: List<Mark> = [],

  // Old steps that a rebuild may play again or leave out, but not swap. There may be thousands, and
  // a goal is copied for each branch of a fork.
  protected: Frozen<List<Step>> = Frozen.of([]),
}

pub fn Goal.protecting(self, take steps: List<Step>) -> Goal {
  Goal { ..self, protected: Frozen.of(steps) }
}

pub fn Goal.adding(self, choice: Mark) -> Goal { Goal { ..self, choices: @choices + [choice] } }

pub fn Goal.without(self, choice: Mark) -> Goal {
  Goal { ..self, choices: @choices.filter(each => each != choice) }
}

pub Goal is Shown {
  fn text(self) -> Text {
    if @choices.is_empty() { return "{@quest}" }
    "{@quest} with {@choices.map(choice => "{choice}").join(" ")}"
  }
}
