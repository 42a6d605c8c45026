// A plain search to compare the real one with. It tries every order of every legal step.
import ./quests { Book, Goal, Step }
import ./samples
import ./sheets

pub fn can_reach(book: Book, history: [Step], goal: Goal) -> Bool {
  var seen = Set<List<Text>>()
  can_reach_unseen(book, history, goal, edit seen)
}

fn can_reach_unseen(book: Book, history: [Step], goal: Goal, edit seen: Set<List<Text>>) -> Bool {
  if not seen.add(history.map(step => "{step}").sorted()) { return false }
  if meets_goal(book, history, goal) { return true }
  for step in samples.next_steps(book, history) {
    if can_reach_unseen(book, history + [step], goal, edit seen) { return true }
  }

  false
}

pub fn meets_goal(book: Book, history: [Step], goal: Goal) -> Bool {
  playthrough = sheets.replay(book, history) catch _ { return false }
  goal.choices.all(choice => playthrough.has_done(choice))
    and book.steps_covered_by(goal.quest).any(step => playthrough.obstacle_to(book, step) is none)
}

// Whether the goal would still be met without one of the steps.
pub fn has_needless_step(book: Book, history: [Step], steps: [Step], goal: Goal) -> Bool {
  for at in 0..steps.size {
    if meets_goal(book, history + steps[..at] + steps[at + 1..], goal) { return true }
  }

  false
}
