// Finds which stated choices to ask about, when they can't all hold.
import ../quests { Goal, Mark, Step }
import ./effort { Effort }
import ./graph { Graph }
import ./search { is_ruled_out }

// A stated choice that may have to go. `is_certain` is false if the search gave up before it knew
// whether this one belongs in the list.
pub data Suspect { choice: Mark, is_certain: Bool }

spec fn lists(suspects: [Suspect], choice: Mark) -> Bool {
  any each in suspects { each.choice == choice }
}

spec fn offers_all_that_may_go(suspects: [Suspect], history: [Step], goal: Goal) -> Bool {
  every choice in goal.choices {
    lists(suspects, choice) or is_ruled_out(history, goal.without(choice))
  }
}

// A search ruled out the quest with no choices but listed ones. So one of those has to go, and it
// couldn't help to drop any others.
spec fn holds_a_clash(suspects: [Suspect], history: [Step], quest: Mark) -> Bool {
  any search.search(_, from, tried, _) returned :impossible {
    from == history
      and tried.quest == quest
      and tried.protected.value.is_empty()
      and every choice in tried.choices { lists(suspects, choice) }
  }
}

// A search found a way with all of the listed choices but this one.
spec fn is_to_blame(choice: Mark, suspects: [Suspect], history: [Step], quest: Mark) -> Bool {
  any search.search(_, from, tried, _) returned :found(_) {
    from == history
      and tried.quest == quest
      and every other in suspects { other.choice == choice or tried.choices.has(other.choice) }
  }
}

spec fn marks_every_doubt(suspects: [Suspect], history: [Step], quest: Mark) -> Bool {
  every each in suspects {
    if each.is_certain { is_to_blame(each.choice, suspects, history, quest) }
  }
}

// The question lists something. No stated choice is left out of it, unless it's known that dropping
// that one isn't enough. One that's listed is marked, unless the others were found to fit without
// it.
pub spec fn is_fair_question(suspects: [Suspect], history: [Step], goal: Goal) -> Bool {
  not suspects.is_empty()
    and (offers_all_that_may_go(suspects, history, goal)
      or holds_a_clash(suspects, history, goal.quest))
    and marks_every_doubt(suspects, history, goal.quest)
}

// The goal has been ruled out. Returns each choice that it may be enough to drop, or if there's
// none, the choices of one clash. Returns nothing if the quest is ruled out with no stated choices.
pub fn choices_to_offer(graph: Graph, history: [Step], goal: Goal, units: Int) -> List<Suspect> {
  claim every each in result { goal.choices.has(each.choice) }
  claim marks_every_doubt(result, history, goal.quest)
  claim (not result.is_empty() and offers_all_that_may_go(result, history, goal))
    or holds_a_clash(result, history, goal.quest)
    or every choice in goal.choices { lists(result, choice) }
  claim search.search(goal: goal) never called

  spare = spare_choices(graph, history, goal, units)
  if spare.any(each => each.is_certain) { return spare }

  // A choice that it's enough to drop is in every clash. If this one has a choice that may be, it
  // isn't known whether its others belong in the list.
  clash = find_clash(graph, history, goal, units)
  is_in_doubt = Set.of(choices_in(clash)).has_any(Set.of(choices_in(spare)))
  clash.map(each => Suspect { ..each, is_certain: each.is_certain and not is_in_doubt })
}

// The choices that it may be enough to drop, each by itself.
fn spare_choices(graph: Graph, history: [Step], goal: Goal, units: Int) -> List<Suspect> {
  claim every each in result { goal.choices.has(each.choice) }
  claim offers_all_that_may_go(result, history, goal)
  claim every each in result {
    if each.is_certain {
      search.search(history: history, goal: goal.without(each.choice)) returned :found(_)
    }
  }

  var effort = Effort(units), spare = List<Suspect>()
  for tried, choice in goal.choices {
    if goal.choices[..tried].has(choice) { continue }  // It was stated twice.
    outcome = effort.share(
      goal.choices.size - tried,
      share => search.search(graph, history, goal.without(choice), edit share),
    )
    if outcome is not :impossible {
      spare.push(Suspect { choice, is_certain: outcome is :found(_) })
    }
  }

  spare
}

// The goal has been ruled out. This leaves out each run of its choices that it's still ruled out
// without: all of them at first, then halves, and so on down to single ones. So a small clash among
// many choices takes few searches, and each of those gets a large share of the effort.
fn find_clash(graph: Graph, history: [Step], goal: Goal, units: Int) -> List<Suspect> {
  claim every each in result { goal.choices.has(each.choice) }
  claim marks_every_doubt(result, history, goal.quest)
  claim holds_a_clash(result, history, goal.quest)
    or every choice in goal.choices { lists(result, choice) }
  claim search.search(goal: goal) never called

  var effort = Effort(units)
  var clash = Set.of(goal.choices).keys().map(choice => Suspect { choice, is_certain: false })
  lengths = halvings(clash.size)
  for round, length in lengths {
    invariant clash.size <= goal.choices.size

    clash = effort.share(lengths.size - round, share => {
      drop_runs(graph, history, goal.quest, clash, length, edit share)
    })
  }

  clash
}

// Returns the suspects that have to stay. One is certain if a search found a way without it alone.
fn drop_runs(
  graph: Graph,
  history: [Step],
  quest: Mark,
  suspects: [Suspect],
  length: Int,
  edit effort: Effort,
) -> List<Suspect> {
  claim every each in result { lists(suspects, each.choice) }
  claim marks_every_doubt(result, history, quest)
  claim holds_a_clash(result, history, quest)
    or every each in suspects { lists(result, each.choice) }
  claim result.size <= suspects.size
  claim before search.search(_, _, tried, _) { tried.choices.size < suspects.size }

  var kept = List<Suspect>(), untried = suspects
  while not untried.is_empty() {
    invariant kept.size + untried.size <= suspects.size
    invariant every each in kept + untried { lists(suspects, each.choice) }
    invariant every each in kept {
      if each.is_certain { is_to_blame(each.choice, kept + untried, history, quest) }
    }

    invariant holds_a_clash(kept + untried, history, quest)
      or every each in suspects { lists(kept + untried, each.choice) }

    run = untried.first_items(length)
    later = untried[run.size..]
    rest = Goal { quest, choices: choices_in(kept) + choices_in(later) }
    outcome = effort.share(
      untried.size.ceil_div(length),
      share => search.search(graph, history, rest, edit share),
    )
    if outcome is not :impossible {
      is_certain = run.size == 1 and outcome is :found(_)
      kept.append(run.map(each => Suspect { ..each, is_certain }))
    }

    untried = later
  }

  kept
}

fn choices_in(suspects: [Suspect]) -> List<Mark> { suspects.map(each => each.choice) }

// The lengths of the runs in each round.
fn halvings(count: Int) -> List<Int> {
  var lengths = List<Int>(), length = count
  while length > 1 {
    lengths.push(length)
    length = length.ceil_div(2)
  }

  lengths + [1]
}

expect halvings(5) == [5, 3, 2, 1]
