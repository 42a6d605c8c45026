import random
import ../plain { has_needless_step, meets_goal }
import ../quests { Step }
import ../samples

// A search's own paths have little to drop, so this trims ones that were played at random.
test "a trimmed path still meets the goal, and has no needless step" (seed: u32) {
  var rng = random.new(seed)
  book = samples.random_book(edit rng)
  graph = Graph(book)
  var position = Position(graph, []), played = List<Step>()
  loop {
    next = samples.next_steps(book, played)
    step: Step = rng.choice(next) else break
    quest = if rng.below(2) == 0 { step } else { Mark { quest: step.quest } }
    goal = Goal { quest, choices: played.filter(_ => rng.below(3) == 0) }
    var trimmed = copy position, effort = Effort(10_000_000)
    trim(graph, edit trimmed, goal, edit effort)
    steps = trimmed.path.map(move => graph.moves[move].step)
    expect meets_goal(book, steps, goal) and not has_needless_step(book, [], steps, goal)

    position.play(graph, graph.move_of(step))
    played.push(step)
  }
}
