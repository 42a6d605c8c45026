// What becomes of a character's old steps when it's given another history.
import ./legality { displaces }
import ./quests { Book, Mark, Step }

// An old step that the new history lacks. It's swapped if it has a replacement, or else undone.
pub data Loss { step: Step, replacement: Step? }

// The replacement is the first step that displaces the old one, if any does.
pub spec fn Loss.is_true_of(self, book: Book, history: [Step]) -> Bool {
  if @replacement is some(replacement) {
    any at in 0..history.size {
      history[at] == replacement
        and displaces(book, replacement, @step)
        and every i in 0..at { not displaces(book, history[i], @step) }
    }
  } else {
    every step in history { not displaces(book, step, @step) }
  }
}

// Today's definitions may not allow the former steps, or even have them.
pub fn losses(book: Book, former: [Step], history: [Step]) -> List<Loss> {
  // **Every old step that would be lost is named,** in the old order.
  claim result.map(loss => loss.step) == former.filter(step => not history.has(step))
  claim every loss in result { loss.is_true_of(book, history) }

  if former.is_empty() { return [] }
  played = Set.of(history)
  firsts = Firsts(book, history)
  former.filter(step => not played.has(step)).map(step => {
    Loss { step, replacement: firsts.clash_with(book, step).map(at => history[at]) }
  })
}

// The former steps that the history swaps, in their order.
pub fn swapped(book: Book, former: [Step], history: [Step]) -> List<Step> {
  losses(book, former, history).filter(loss => loss.replacement is not none).map(loss => loss.step)
}

// For each mark, where a history first has a step that it covers, and one that excludes it.
data Firsts { done: Map<Mark, Size> = Map(), closed: Map<Mark, Size> = Map() }

fn Firsts.new(book: Book, history: [Step]) -> Firsts {
  var firsts = Firsts {}
  for at, step in reverse history {
    firsts.done[step] = at
    firsts.done[Mark { quest: step.quest }] = at
    for mark in book.excluded_by(step) { firsts.closed[mark] = at }
  }

  firsts
}

// Where the history first has a step that can't share one with `step`.
fn Firsts.clash_with(self, book: Book, step: Step) -> Size? {
  quest = Mark { quest: step.quest }
  var first = earlier(@done.get(quest), earlier(@closed.get(quest), @closed.get(step)))
  for mark in book.excluded_by(step) { first = earlier(first, @done.get(mark)) }
  first
}

fn earlier(a: Size?, b: Size?) -> Size? {
  if a is some(x) and b is some(y) { min(x, y) } else { a else b }
}
