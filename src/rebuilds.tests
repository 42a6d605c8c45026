// Compares a rebuild, and each of its questions, with all that a player could do from each
// beginning of the old history.
import random { Rng }
import ./drawing
import ./futures { Futures }
import ./losses { Loss }
import ./origins { Origin }
import ./plain
import ./plans { Plan }
import ./proposals { Proposal }
import ./quests { Goal, Step }
import ./samples
import ./sheets { Sheet }
import ./stories { Story }
import ./trials { Trial }

fn Trial.swaps(self, history: [Step]) -> List<Step> {
  @before.history.filter(former => history.any(step => @story.displaces(step, former)))
}

// The proposal is a REBUILD's first, or follows the dropping of a choice.
fn Trial.check_fresh(self, edit rng: Rng, goal: Goal, proposal: Proposal) {
  if proposal is :ready(plan) | :fork(plan, _) {
    rebuild = plan.origin.rebuild else panic("it's a rebuild")
    kept = rebuild.kept.history.size
    swaps = @swaps(plan.after.history)
    expect rebuild.is_certain or @may_give_up
    if rebuild.is_certain {
      expect @starts.find_last_where(futures => futures.can_reach(goal)) == kept
      for other in @starts[kept].ways_to(goal).map(history => @swaps(history)) {
        expect other == swaps or other.any(step => not swaps.has(step))
      }
    }

    return @follow_forks(edit rng, goal, plan, proposal)
  }

  :conflict(conflict) = proposal else panic("it has no plan")
  expect not @futures().can_reach(goal)
  as_new = @planner.propose(Origin.of_jump(Sheet.blank()), goal) catch _ { return }
  expect as_new is :conflict(other) and other.suspects == conflict.suspects

  at = rng.below(conflict.suspects.size)
  rest = goal.without(conflict.suspects[at].choice)
  next = @planner.answer(proposal, at + 1) catch refusal {
    return @check_refusal(Goal { quest: goal.quest }, refusal)
  }

  @check_fresh(edit rng, rest, next)
}

// No answer changes what the `first` plan kept, or swaps anything that it didn't.
fn Trial.follow_forks(self, edit rng: Rng, goal: Goal, first: Plan, proposal: Proposal) {
  :ready(plan) | :fork(plan, _) = proposal else panic("a branch never leads to a conflict")
  kept = plan.start().history
  allowed = @swaps(first.after.history)
  expect plan.origin.before.value == @before and plan.origin.rebuild == first.origin.rebuild
  expect @swaps(plan.after.history).all(step => allowed.has(step))
  @check_plan(goal, plan)

  ways = @starts[kept.size].ways_to(goal).filter(way => @swaps(way).all(step => allowed.has(step)))
  open = plan.steps.map(taken => {
    @futures().steps
      .filter(step => @story.displaces(step, taken) and ways.any(way => way.has(step)))
  })

  :fork(_, fork) = proposal else {
    expect open.all(branches => branches.is_empty())
    return
  }

  at = plan.steps.find(fork.taken) else panic("the fork isn't in the history")
  offered = fork.alternatives.map(each => each.step)
  expect open[..at].all(branches => branches.is_empty())
  expect offered.filter(step => open[at].has(step)) == open[at]
  for each in fork.alternatives {
    expect if each.is_certain { open[at].has(each.step) } else { @may_give_up }
  }

  number = 1 + rng.below(1 + offered.size)
  branch = ([fork.taken] + offered)[number - 1]
  next = @planner.answer(proposal, number) catch refusal {
    expect @may_give_up and (refusal.code == :gave_up or not open[at].has(branch))
    return
  }

  @follow_forks(edit rng, goal.adding(branch), first, next)
}

fn Trial.check_plan(self, goal: Goal, plan: Plan) {
  (book, history) = (@planner.book, plan.after.history)
  expect plain.meets_goal(book, history, goal)
  expect not plain.has_needless_step(book, plan.start().history, plan.steps, goal)
  expect plan.steps.is_empty() == plain.meets_goal(book, plan.start().history, goal)
  for sheet in [plan.start(), plan.after] {
    (player, legal) = @story.play(sheet.history)
    expect legal == sheet.history.size
    expect Map.of_pairs(sheet.items.map((item, count) => ("{item}", count))) == player.items
    expect Map.of_pairs(sheet.reputation.map((name, n) => ("{name}", n))) == player.reputation
  }

  expect losses.losses(book, @before.history, history)
    == @before.history.filter(former => not history.has(former)).map(former => {
      Loss {
        step: former,
        replacement: history.first_where(step => @story.displaces(step, former)),
      }
    })
}

// A character plays all that it can of `original`, which is then patched up to three times. Returns
// false if there are too many futures to list.
fn try_rebuilds(edit rng: Rng, original: Story) -> Bool {
  var history = List<Step>(), story = copy original
  old_book = original.book()
  while rng.choice(samples.next_steps(old_book, history)) is some(step) { history.push(step) }
  before = sheets.replay(old_book, history).sheet
  for _ in 0..rng.below(4) { story = drawing.patched(edit rng, story) }

  var futures = List<Futures>()
  for length in 0..=story.play(history).1 {
    futures.push(Futures.after(story, history[..length], 2_000) else return false)
  }

  book = story.book()
  for trial in trials.with_much_and_little_effort(edit rng, story, before, futures) {
    for most_choices in [0, 0, 1, 1, 2, 3, 100] {
      drawn = samples.random_goal(edit rng, book, [])
      goal = Goal { ..drawn, choices: drawn.choices.first_items(most_choices) }
      proposal = trial.planner.rebuild(before, goal) catch refusal {
        trial.check_refusal(Goal { quest: goal.quest }, refusal)
        continue
      }

      trial.check_fresh(edit rng, goal, proposal)
    }
  }

  true
}

test "in a short story, a rebuild keeps all that it can, and only swaps what it has to" (
  seed: u32,
) {
  var rng = random.new(seed)
  for story in [drawing.short_story(edit rng), drawing.crowded_story(edit rng)] {
    _ = try_rebuilds(edit rng, story)
  }
}

test "in a story of 10 to 20 quests, a rebuild keeps all that it can, and swaps no more" (
  seed: u32,
) {
  var rng = random.new(seed)

  // A story is drawn again if it's too open to list its futures, which is about the test's time.
  loop {
    size = 10 + rng.below(11)
    story = drawing.long_story(edit rng, size).story
    if try_rebuilds(edit rng, story) { return }
  }
}
