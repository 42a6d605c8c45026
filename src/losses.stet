// What becomes of a character's old steps when it's given another history.
import ./legality { displaces, is_covered }
import ./quests { Book, Mark, Step }

// An old step that the new history lacks. It's swapped if it has a replacement, or else undone.
pub data Loss { step: Step, replacement: Step? }

// The replacement is the first step that displaces the old one, if any does.
pub spec fn Loss.is_true_of(self, book: Book, history: [Step]) -> Bool {
  if @replacement is some(replacement) {
    any at in 0..history.size {
      history[at] == replacement
        and displaces(book, replacement, @step)
        and every i in 0..at { not displaces(book, history[i], @step) }
    }
  } else {
    every step in history { not displaces(book, step, @step) }
  }
}

// Today's definitions may not allow the former steps, or even have them.
pub fn losses(book: Book, former: [Step], history: [Step]) -> List<Loss> {
  // **Every old step that would be lost is named,** in the old order.
  claim result.map(loss => loss.step) == former.filter(step => not history.has(step))
  claim every loss in result { loss.is_true_of(book, history) }

  if former.is_empty() { return [] }
  played = Set.of(history)
  firsts = Firsts(book, history)
  former.filter(step => not played.has(step)).map(step => {
    Loss { step, replacement: firsts.replacement_for(book, history, step) }
  })
}

pub spec fn is_swapped(book: Book, former: Step, history: [Step]) -> Bool {
  not history.has(former) and any step in history { displaces(book, step, former) }
}

// The former steps that the history swaps, in their order.
pub fn swapped(book: Book, former: [Step], history: [Step]) -> List<Step> {
  claim every step: Step {
    result.has(step) == (former.has(step) and is_swapped(book, step, history))
  }

  losses(book, former, history).filter(loss => loss.replacement is not none).map(loss => loss.step)
}

// For each mark, where a history first has a step that it covers, and one that excludes it.
data Firsts { done: Map<Mark, Size> = Map(), closed: Map<Mark, Size> = Map() }

// It's right about the steps from `from` on.
spec fn Firsts.describes(self, book: Book, history: [Step], from: Int) -> Bool {
  (every mark, at in @done { from <= at < history.size and is_covered(history[at], mark) })
    and (every mark, at in @closed {
      from <= at < history.size and book.excluded_by(history[at]).has(mark)
    })
    and every i in from..history.size {
      is_by(@done.get(history[i]), i)
        and is_by(@done.get(Mark { quest: history[i].quest }), i)
        and every mark in book.excluded_by(history[i]) { is_by(@closed.get(mark), i) }
    }
}

spec fn is_by(first: Size?, latest: Int) -> Bool { first is some(at) and at <= latest }

fn Firsts.new(book: Book, history: [Step]) -> Firsts {
  claim result.describes(book, history, 0)

  var firsts = Firsts {}
  for at, step in reverse history {
    invariant firsts.describes(book, history, at)

    firsts.done[step] = at
    firsts.done[Mark { quest: step.quest }] = at
    put_all(edit firsts.closed, book.excluded_by(step), at)
  }

  firsts
}

fn put_all(edit places: Map<Mark, Size>, marks: [Mark], at: Size) {
  claim every mark: Mark {
    places.get(mark) == if marks.has(mark) { some(at) } else { (old places).get(mark) }
  }

  for mark in marks { places[mark] = at }
}

fn Firsts.replacement_for(self, book: Book, history: [Step], step: Step) -> Step? {
  claim if @describes(book, history, 0) and not history.has(step) {
    Loss { step, replacement: result }.is_true_of(book, history)
  }

  quest = Mark { quest: step.quest }
  rival = earlier(earliest(@done, book.excluded_by(step)), earliest(@closed, [quest, step]))
  history[try earlier(@done.get(quest), rival)]
}

fn earliest(places: Map<Mark, Size>, marks: [Mark]) -> Size? {
  claim every mark in marks {
    if places.get(mark) is some(at) { is_by(result, at) }
  }

  claim result is none or any mark in marks { places.get(mark) == result }

  marks.filter_map(mark => places.get(mark)).min()
}

fn earlier(a: Size?, b: Size?) -> Size? {
  if a is some(x) and b is some(y) { min(x, y) } else { a else b }
}
