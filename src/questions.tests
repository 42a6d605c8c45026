// Compares every question of a jump, and not only the first, with all that a player could do.
import random { Rng }
import ./drawing { Walkthrough }
import ./futures { Futures }
import ./origins { Origin }
import ./plain
import ./planner { Planner }
import ./plans { Plan }
import ./proposals { Proposal }
import ./quests { Goal, Step }
import ./reply { Refusal }
import ./samples
import ./search/clashes { Suspect }
import ./search/forks { Alternative, Fork }
import ./sheets
import ./stories { Story }
import ./trials { Trial }

// Follows up to `paths` ways to answer, each to its end.
fn Trial.jump(self, edit rng: Rng, goal: Goal, paths: Int) {
  proposal = @planner.propose(Origin.of_jump(@before), goal) catch refusal {
    return @check_refusal(Goal { quest: goal.quest }, refusal)
  }

  @follow(edit rng, goal, proposal, paths)
}

fn Trial.follow(self, edit rng: Rng, goal: Goal, proposal: Proposal, paths: Int) {
  goals = @check(goal, proposal)
  expect Set.of(goals.map(each => "{each}")).size == goals.size  // No two answers mean the same.
  var picks = List.filled_by(goals.size, i => i)
  rng.shuffle(edit picks)
  for at in picks.first_items(paths) {
    next = @planner.answer(proposal, at + 1) catch refusal {
      @check_refusal(
        if proposal is :fork(_, _) { goals[at] } else { Goal { quest: goal.quest } },
        refusal,
      )
      continue
    }

    @follow(edit rng, goals[at], next, max(paths / goals.size, 1))
  }
}

// Returns the goal that each answer stands for.
fn Trial.check(self, goal: Goal, proposal: Proposal) -> List<Goal> {
  match proposal {
    :ready(plan) => {
      @check_plan(goal, plan)
      @expect_no_fork(goal, plan.steps)
      []
    }
    :fork(plan, fork) => {
      @check_plan(goal, plan)
      @check_fork(goal, plan.steps, fork)
      branches = [fork.taken] + fork.alternatives.map(alternative => alternative.step)
      branches.map(step => goal.adding(step))
    }
    :conflict(conflict) => {
      @check_suspects(goal, conflict.suspects)
      conflict.suspects.map(each => goal.without(each.choice))
    }
  }
}

fn Trial.check_plan(self, goal: Goal, plan: Plan) {
  expect plan.goal == goal and plan.origin == Origin.of_jump(@before)
  expect @futures().can_reach(Goal { ..goal, choices: goal.choices + plan.steps })
  expect not plain.has_needless_step(@planner.book, @before.history, plan.steps, goal)
}

fn Trial.expect_no_fork(self, goal: Goal, steps: [Step]) {
  for step in steps { expect @futures().other_branches(goal, step) == [] }
}

// It's the history's first fork, and offers every branch that would do. Any other that it offers
// is marked as doubtful.
fn Trial.check_fork(self, goal: Goal, steps: [Step], fork: Fork) {
  at = steps.find(fork.taken) else panic("the fork isn't in the history")
  @expect_no_fork(goal, steps[..at])
  expect not goal.choices.has(fork.taken)

  open = @futures().other_branches(goal, fork.taken)
  expect fork.alternatives.map(each => each.step).filter(step => open.has(step)) == open
  for alternative in fork.alternatives {
    expect if alternative.is_certain { open.has(alternative.step) } else { @may_give_up }
  }

  expect fork.dead_ends.all(step => not @futures().can_reach(goal.adding(step)))
}

// It offers every choice that it's enough to drop, or if there's none, a whole clash. Any other
// that it offers is marked as doubtful.
fn Trial.check_suspects(self, goal: Goal, suspects: [Suspect]) {
  expect not @futures().can_reach(goal)
  stated = Set.of(goal.choices).keys()
  listed = Goal { quest: goal.quest, choices: suspects.map(each => each.choice) }
  expect not suspects.is_empty()
    and listed.choices == stated.filter(each => listed.choices.has(each))

  helpful = stated.filter(choice => @futures().can_reach(goal.without(choice)))
  expect listed.choices.filter(choice => helpful.has(choice)) == helpful
  if helpful.is_empty() { expect not @futures().can_reach(listed) }
  for each in suspects {
    belongs = if helpful.is_empty() {
      @futures().can_reach(listed.without(each.choice))
    } else {
      helpful.has(each.choice)
    }

    expect if each.is_certain { belongs } else { @may_give_up }
  }
}

// Stated choices settle forks, so most of these goals have few.
fn try_jumps(edit rng: Rng, story: Story, history: [Step], futures: Futures) {
  book = story.book()
  before = sheets.replay(book, history).sheet
  both = trials.with_much_and_little_effort(edit rng, story, before, [futures])
  for most_choices in [0, 0, 1, 2, 3, 100] {
    drawn = samples.random_goal(edit rng, book, history)
    var goal = Goal { ..drawn, choices: drawn.choices.first_items(most_choices) }
    if rng.below(3) == 0 and rng.choice(goal.choices) is some(repeat) { goal = goal.adding(repeat) }
    for trial in both { trial.jump(edit rng, goal, paths: 8) }
  }

  // Choices that are drawn blindly often clash more than once.
  quest = samples.random_goal(edit rng, book, history).quest
  choices = List.filled_by(2 + rng.below(8), _ => samples.random_mark(edit rng, book))
  for trial in both { trial.jump(edit rng, Goal { quest, choices }, paths: 4) }
}

test "in a short story, each fork and conflict is asked about with just the answers that work" (
  seed: u32,
) {
  var rng = random.new(seed)
  for story in [drawing.short_story(edit rng), drawing.crowded_story(edit rng)] {
    history = samples.random_history(edit rng, story.book())
    futures = Futures.after(story, history, 6.pow(8)) else panic("a short story has no more")
    try_jumps(edit rng, story, history, futures)
  }
}

test "in a story of 12 to 24 quests, each question has just the answers that work" (seed: u32) {
  var rng = random.new(seed)

  // A story is drawn again if it's too open to list its futures, which is about the test's time
  // and not about the planner.
  loop {
    size = 12 + rng.below(13)
    Walkthrough { story, steps } = drawing.long_story(edit rng, size)
    history = steps.first_items(rng.below(4))
    futures = Futures.after(story, history, 5_000) else continue
    return try_jumps(edit rng, story, history, futures)
  }
}

// Jumps to the end of a walkthrough, and answers as it does. Returns false if a search gave up.
fn jump_along_walkthrough(seed: Int) -> Bool {
  var rng = random.new(seed)
  size = 30 + rng.below(71)
  Walkthrough { story, steps } = drawing.long_story(edit rng, size)
  quest = steps.last() else return true
  known = steps[..steps.size - 1]
  planner = Planner(story.book(), 1_000_000)
  before = sheets.replay(planner.book, known.first_items(rng.below(10))).sheet
  goal = Goal { quest, choices: known.filter(_ => rng.below(6) == 0) }
  {
    var proposal = planner.propose(Origin.of_jump(before), goal)
    while answer_along(planner, known, proposal) is some(number) {
      proposal = planner.answer(proposal, number)
    }

    true
  } catch Refusal { code: :gave_up, .. } {
    false
  }
}

// The `known` steps meet the proposal's goal. Returns the answer that keeps to them, if one does.
fn answer_along(planner: Planner, known: [Step], proposal: Proposal) -> Int? {
  :ready(plan) | :fork(plan, _) = proposal else panic("the choices all fit together")
  expect not plain.has_needless_step(
    planner.book, plan.origin.before.history, plan.steps, plan.goal,
  )

  // Where the plan takes another option than they do, either would do, so that has to be asked.
  for step in plan.steps {
    rivals = known.filter(other => other.quest == step.quest and other != step)
    if proposal is :fork(_, fork) and fork.taken == step {
      branches = [step] + fork.alternatives.map(alternative => alternative.step)
      expect rivals.all(rival => branches.has(rival))
      expect not known.any(other => fork.dead_ends.has(other))
      return 1 + try branches.find_where(branch => known.has(branch))
    }

    expect rivals == []
  }

  none
}

// These are too long for a plain search, but the walkthrough shows that there's a way.
test "in a story of 30 to 100 quests, a known way is never ruled out or passed over" (seed: u32) {
  _ = jump_along_walkthrough(seed)
}

// A search that always gave up would pass that test. These stories are tight, and today's gives up
// on two of them, which the spec allows.
test "nearly all stories of 30 to 100 quests are solved without giving up" {
  var solved = 0
  for seed in 0..50 {
    if jump_along_walkthrough(seed) { solved += 1 }
  }

  expect solved >= 48
}
