import ./samples { demo, mark, marks }

fn plan_after_arrival(quest: Str, choices: Str, steps: Str) -> Plan? {
  before = sheets.replay(demo(), marks("arrival")).sheet
  goal = Goal { quest: mark(quest), choices: marks(choices) }
  Plan.checked(demo(), Origin.of_jump(before), goal, marks(steps))
}

test "a plan continues from what the character has" {
  expect plan_after_arrival("join-guard", "arrival seal-fate", "lost-seal seal-fate:return")
      is some(plan)
    and plan.after.history == marks("arrival lost-seal seal-fate:return")
    and plan.after.count("coin") == 20
}

test "steps that are illegal, fall short, go too far or skip a choice make no plan" {
  expect plan_after_arrival("join-guard", "", "seal-fate:return") is none
  expect plan_after_arrival("join-guard", "", "lost-seal") is none
  expect plan_after_arrival("join-guard", "", "lost-seal seal-fate:return join-guard") is none
  expect plan_after_arrival("join-guard", "herbs", "lost-seal seal-fate:return") is none
}

test "steps that swap a protected one make no plan, though the quest to reach may be its rival" {
  goal = Goal { quest: mark("join-guard") }
  origin = Origin.of_jump(Sheet.blank())
  steps = marks("arrival lost-seal seal-fate:return")
  expect Plan.checked(demo(), origin, goal.protecting(marks("seal-fate:sell")), steps) is none
  expect Plan.checked(demo(), origin, goal.protecting(marks("join-rebels")), steps) is not none
}
