import random
import ./plain
import ./samples { book_of, demo, mark, marks }

test "a character whose quests have changed isn't planned for" {
  before = sheets.replay(book_of(`{"id": "arrival"}`), marks("arrival")).sheet
  expect Planner(demo(), 1_000_000).propose(before, Goal { quest: mark("herbs") }) fails Refusal {
    code: :outdated,
    ..,
  }
}

test "a doubtful branch that turns out to be closed is refused" {
  story = Planner(demo(), 1_000_000)
  :ready(plan) = story.propose(Sheet.blank(), Goal {
    quest: mark("ferry"),
    choices: marks("join-guard"),
  }) else panic("there's one way")

  fork = Fork {
    taken: mark("join-guard"),
    alternatives: [forks.Alternative { step: mark("join-rebels"), is_certain: false }],
  }

  expect story.answer(:fork(plan, fork), 2) fails Refusal { code: :impossible, .. }
}

test "a character who can already play one option isn't prepared for another" {
  // Neither quest on the way to the bribe can be left out by itself, since the theft stops a talk.
  book = book_of(`
    {"id": "theft", "reputation": {"court": -1}},
    {"id": "fence", "after": ["theft"], "gives": {"coin": 1}},
    {"id": "gate", "options": [
      {"id": "bribe", "spends": {"coin": 1}}, {"id": "talk", "min_reputation": {"court": 0}}
    ]}
    `)
  story = Planner(book, each(1_000_000, 1))
  expect story.propose(Sheet.blank(), Goal { quest: mark("gate") }) is :ready(plan)
    and plan.steps.is_empty()
}

test "whatever the tester answers, the questions end in a plan that has their answers" (seed: u32) {
  var rng = random.new(seed)
  book = samples.random_book(edit rng)
  story = Planner(book, 10_000_000)
  before = sheets.replay(book, samples.random_history(edit rng, book)).sheet
  var goal = samples.random_goal(edit rng, book, before.history)

  var proposal = story.propose(before, goal) catch refusal {
    expect refusal.code == :impossible and not plain.can_reach(book, before.history, goal)
    return
  }

  // There's at most one conflict, and then a fork for each quest.
  for _ in 0..=book.quests.size {
    match proposal {
      :ready(_) => break
      :fork(_, fork) => {
        branches = [fork.taken] + fork.alternatives.map(alternative => alternative.step)
        at = rng.below(branches.size)
        goal = goal.adding(branches[at])
        proposal = story.answer(proposal, at + 1)
      }
      :conflict(conflict) => {
        expect not plain.can_reach(book, before.history, goal)
        at = rng.below(conflict.spare.size)
        goal = goal.without(conflict.spare[at])
        proposal = story.answer(proposal, at + 1)
      }
    }
  }

  expect proposal is :ready(plan) and plain.meets_goal(book, before.history + plan.steps, goal)
}
