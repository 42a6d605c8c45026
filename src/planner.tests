import random
import ./plain
import ./quests { Mark }
import ./samples { book_of, demo, mark, marks }
import ./search/clashes { Suspect }

fn new_character() -> Origin { Origin.of_jump(Sheet.blank()) }

fn listed_choices(conflict: Conflict) -> List<Mark> { conflict.suspects.map(each => each.choice) }

test "a character whose quests have changed isn't planned for" {
  before = sheets.replay(book_of(`{"id": "arrival"}`), marks("arrival")).sheet
  expect Planner(demo(), 1_000_000)
    .propose(Origin.of_jump(before), Goal { quest: mark("herbs") }) fails Refusal {
      code: :outdated,
      ..,
    }
}

test "a doubtful branch that turns out to be closed is refused" {
  story = Planner(demo(), 1_000_000)
  :ready(plan) = story.propose(new_character(), Goal {
    quest: mark("ferry"),
    choices: marks("join-guard"),
  }) else panic("there's one way")

  fork = Fork {
    taken: mark("join-guard"),
    alternatives: [forks.Alternative { step: mark("join-rebels"), is_certain: false }],
  }

  expect story.answer(:fork(plan, fork), 2) fails Refusal { code: :impossible, .. }
}

test "dropping a doubtful choice that turns out not to be enough leads to the next question" {
  goal = Goal { quest: mark("spy"), choices: marks("herbs join-guard join-rebels") }
  suspects: List<Suspect> = [Suspect { choice: mark("herbs"), is_certain: false }]
  question = Proposal.conflict(Conflict { origin: new_character(), goal, suspects })
  expect Planner(demo(), 1_000_000).answer(question, 1) is :conflict(next)
    and next.goal.choices == marks("join-guard join-rebels")
    and listed_choices(next) == next.goal.choices
}

test "dropping a doubtful choice is refused if the quest can't be reached with no choices" {
  before = sheets.replay(demo(), marks("arrival herbs herb-market")).sheet
  goal = Goal { quest: mark("sick-child"), choices: marks("lost-seal rat-cellar") }
  suspects: List<Suspect> = [Suspect { choice: mark("lost-seal"), is_certain: false }]
  question = Proposal.conflict(Conflict { origin: Origin.of_jump(before), goal, suspects })
  expect Planner(demo(), 1_000_000).answer(question, 1) fails Refusal { code: :impossible, .. }
}

test "a clash of three is listed whole, when two of four have to go" {
  book = book_of(`
    {"id": "purse", "gives": {"coin": 2}}, {"id": "end"}, {"id": "a", "spends": {"coin": 1}},
    {"id": "b", "spends": {"coin": 1}}, {"id": "c", "spends": {"coin": 1}},
    {"id": "d", "spends": {"coin": 1}}
    `)
  goal = Goal { quest: mark("end"), choices: marks("a d purse b c d") }
  expect Planner(book, 1_000_000).propose(new_character(), goal) is :conflict(conflict)
    and conflict.suspects.all(each => each.is_certain)
    and ["a d b", "a d c", "a b c", "d b c"].any(clash => listed_choices(conflict) == marks(clash))
}

test "every choice is offered when any one of three can go" {
  book = book_of(`
    {"id": "purse", "gives": {"coin": 2}}, {"id": "end"}, {"id": "a", "spends": {"coin": 1}},
    {"id": "b", "spends": {"coin": 1}}, {"id": "c", "spends": {"coin": 1}}
    `)
  goal = Goal { quest: mark("end"), choices: marks("a purse b c") }
  expect Planner(book, 1_000_000).propose(new_character(), goal) is :conflict(conflict)
    and conflict.suspects == marks("a b c").map(choice => Suspect { choice, is_certain: true })
}

test "a character who can already play one option isn't prepared for another" {
  // Neither quest on the way to the bribe can be left out by itself, since the theft stops a talk.
  book = book_of(`
    {"id": "theft", "reputation": {"court": -1}},
    {"id": "fence", "after": ["theft"], "gives": {"coin": 1}},
    {"id": "gate", "options": [
      {"id": "bribe", "spends": {"coin": 1}}, {"id": "talk", "min_reputation": {"court": 0}}
    ]}
    `)
  story = Planner(book, each(1_000_000, 1))
  expect story.propose(new_character(), Goal { quest: mark("gate") }) is :ready(plan)
    and plan.steps.is_empty()
  expect story.rebuild(Sheet.blank(), Goal { quest: mark("gate") }) is :ready(plan)
    and plan.steps.is_empty()
}

test "whatever the tester answers, the questions end in a plan that has their answers" (seed: u32) {
  var rng = random.new(seed)
  book = samples.random_book(edit rng)
  story = Planner(book, 10_000_000)
  before = sheets.replay(book, samples.random_history(edit rng, book)).sheet
  var goal = samples.random_goal(edit rng, book, before.history)

  var proposal = story.propose(Origin.of_jump(before), goal) catch refusal {
    expect refusal.code == :impossible and not plain.can_reach(book, before.history, goal)
    return
  }

  // There's at most a conflict for each choice, and then a fork for each quest.
  for _ in 0..goal.choices.size + book.quests.size {
    match proposal {
      :ready(_) => break
      :fork(_, fork) => {
        branches = [fork.taken] + fork.alternatives.map(alternative => alternative.step)
        at = rng.below(branches.size)
        goal = goal.adding(branches[at])
        proposal = story.answer(proposal, at + 1)
      }
      :conflict(conflict) => {
        expect not plain.can_reach(book, before.history, goal)
        at = rng.below(conflict.suspects.size)
        goal = goal.without(conflict.suspects[at].choice)
        proposal = story.answer(proposal, at + 1)
      }
    }
  }

  expect proposal is :ready(plan) and plain.meets_goal(book, before.history + plan.steps, goal)
}

// The same quests, with each one's options in the opposite order.
fn with_options_swapped(book: Book) -> Book {
  var swapped = copy book
  for _, edit quest in swapped.quests { quest.steps.reverse() }
  swapped
}

// Follows every answer to every question. A fork's plan counts, since ANSWER any previews it.
fn expect_no_detour(story: Planner, proposal: Proposal) {
  if proposal is :ready(plan) | :fork(plan, _) {
    history = plan.origin.before.history
    expect not plain.has_needless_step(story.book, history, plan.steps, plan.goal)
    expect plan.steps.is_empty() == plain.meets_goal(story.book, history, plan.goal)
  }

  if proposal is :fork(plan, fork) { expect plan.steps.has(fork.taken) }
  answers = match proposal {
    :ready(_) => 0
    :fork(_, fork) => 1 + fork.alternatives.size
    :conflict(conflict) => conflict.suspects.size
  }

  for number in 1..=answers { expect_no_detour(story, story.answer(proposal, number)) }
}

test "every quest of a preview is needed, in whatever order the options are listed" (seed: u32) {
  var rng = random.new(seed)
  book = samples.random_book(edit rng)
  before = sheets.replay(book, samples.random_history(edit rng, book)).sheet
  stories = [Planner(book, 10_000_000), Planner(with_options_swapped(book), 10_000_000)]
  for quest in book.quests.keys() {
    choices = samples.random_goal(edit rng, book, before.history).choices
    goal = Goal { quest: Mark { quest }, choices: choices.first_items(rng.below(3)) }
    for story in stories {
      proposal = story.propose(Origin.of_jump(before), goal) catch refusal {
        expect refusal.code == :impossible and not plain.can_reach(book, before.history, goal)
        continue
      }

      expect_no_detour(story, proposal)
    }
  }
}
