// What a legal history is. These definitions are only for claims, so they're as plain as they can
// be: each looks at the list of steps, and at no running total.
import ./names { Name }
import ./quests { Book, Mark, Step }

pub spec fn is_done(history: [Step], mark: Mark) -> Bool {
  any step in history { is_covered(step, mark) }
}

pub spec fn is_covered(step: Step, mark: Mark) -> Bool {
  mark == step or mark == Mark { quest: step.quest, option: none }
}

pub spec fn excludes(book: Book, step: Step, other: Step) -> Bool {
  book.terms.get(step) is some(terms) and any mark in terms.excludes { is_covered(other, mark) }
}

// A quest is played once and in one way, and an exclusion holds whichever step comes first.
pub spec fn clash(book: Book, a: Step, b: Step) -> Bool {
  a.quest == b.quest or excludes(book, a, b) or excludes(book, b, a)
}

// `step` plays the quest of `former` another way, or can't share a history with it.
pub spec fn displaces(book: Book, step: Step, former: Step) -> Bool {
  step != former
    and (step.quest == former.quest
      or (any mark in book.excluded_by(step) { is_covered(former, mark) })
      or any mark in book.excluded_by(former) { is_covered(step, mark) })
}

pub spec fn given(book: Book, step: Step, item: Name) -> Int {
  if book.terms.get(step) is some(terms) { terms.gives.get(item) else 0 } else { 0 }
}

pub spec fn spent(book: Book, step: Step, item: Name) -> Int {
  if book.terms.get(step) is some(terms) { terms.spends.get(item) else 0 } else { 0 }
}

pub spec fn earned(book: Book, step: Step, faction: Name) -> Int {
  if book.terms.get(step) is some(terms) { terms.reputation.get(faction) else 0 } else { 0 }
}

pub spec fn items_left(book: Book, history: [Step], item: Name) -> Int {
  history.sum(step => given(book, step, item) - spent(book, step, item))
}

pub spec fn standing(book: Book, history: [Step], faction: Name) -> Int {
  history.sum(step => earned(book, step, faction))
}

pub spec fn may_play(book: Book, history: [Step], step: Step) -> Bool {
  terms = book.terms.get(step) else return false
  (every earlier in history { not clash(book, earlier, step) })
    and (every group in terms.prerequisites {
      any mark in group { is_done(history, mark) }
    })
    and (every item, count in terms.holds { items_left(book, history, item) >= count })
    and (every item, count in terms.spends { items_left(book, history, item) >= count })
    and (every faction, least in terms.min_reputation { standing(book, history, faction) >= least })
    and (every faction, most in terms.max_reputation { standing(book, history, faction) <= most })
}

// Each step was allowed when it was played.
pub spec fn is_legal(book: Book, history: [Step]) -> Bool {
  last = history.last() else return true
  earlier = history[..history.size - 1]
  is_legal(book, earlier) and may_play(book, earlier, last)
}

// **Choices that exclude each other never appear together,** however far apart they were made.
pub proof fn no_two_steps_clash(book: Book, history: [Step]) {
  require is_legal(book, history)
  claim every j in 0..history.size {
    every i in 0..j { not clash(book, history[i], history[j]) }
  }

  if history.size > 0 { no_two_steps_clash(book, history[..history.size - 1]) }
}

// **Nobody spends what they don't have,** so no item is spent twice.
pub proof fn never_overspends(book: Book, history: [Step], item: Name) {
  require is_legal(book, history)
  claim history.sum(step => spent(book, step, item)) <= history.sum(step => given(book, step, item))
  claim items_left(book, history, item)
    == history.sum(step => given(book, step, item)) - history.sum(step => spent(book, step, item))

  if history.size > 0 { never_overspends(book, history[..history.size - 1], item) }
}
