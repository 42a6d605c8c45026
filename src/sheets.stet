// Plays quests by the rules. No other module can make or change a Sheet, so a flag or an item can
// only come from a step that was legal.
import bytes { Bytes }
import ./legality { excludes, is_done, is_legal, items_left, may_play, standing }
import ./names { Name }
import ./quests { Book, Mark, Step, Terms }

// What a character has done, and what that has left it with.
pub type Sheet {
  pub readonly history: List<Step> = [],
  pub readonly items: Map<Name, Int> = Map(),
  pub readonly reputation: Map<Name, Int> = Map(),
}

pub Sheet is Bytes

pub fn Sheet.blank() -> Sheet { Sheet {} }

pub fn Sheet.count(self, item: Name) -> Int { @items.get(item) else 0 }

pub fn Sheet.reputation_with(self, faction: Name) -> Int { @reputation.get(faction) else 0 }

// The history is legal, and the items and reputation are exactly what it leads to.
pub spec fn Sheet.is_earned(self, book: Book) -> Bool {
  is_legal(book, @history)
    and (every item: Name {
      (@items.get(item) else 0) == items_left(book, @history, item)
    })
    and (every name: Name {
      (@reputation.get(name) else 0) == standing(book, @history, name)
    })
}

// They've done the same quests, and have as much of everything. To have 0 is to have none.
pub spec fn Sheet.is_like(self, other: Sheet) -> Bool {
  @history == other.history
    and (every item: Name { (@items.get(item) else 0) == (other.items.get(item) else 0) })
    and every name: Name {
      (@reputation.get(name) else 0) == (other.reputation.get(name) else 0)
    }
}

// Use this in place of `==`, which also compares which used-up items are listed.
pub fn Sheet.matches(self, other: Sheet) -> Bool {
  claim result == @is_like(other)

  @history == other.history
    and are_same_amounts(@items, other.items)
    and are_same_amounts(@reputation, other.reputation)
}

// Whether the earlier sheet's history is a beginning of this one's, or all of it.
pub fn Sheet.continues(self, earlier: Sheet) -> Bool {
  claim result == earlier.history.is_prefix_of(@history)

  @history.starts_with(earlier.history)
}

fn are_same_amounts(a: Map<Name, Int>, b: Map<Name, Int>) -> Bool {
  claim result == every name: Name { (a.get(name) else 0) == (b.get(name) else 0) }

  a.all((name, amount) => amount == (b.get(name) else 0))
    and b.all((name, amount) => amount == (a.get(name) else 0))
}

pub type Obstacle = undefined | repeated | excluded | prerequisite | items | reputation

pub data IllegalStep { step: Step, obstacle: Obstacle }

// A sheet that's being played, with indexes so that a step doesn't have to scan the history.
pub type Playthrough {
  pub readonly sheet: Sheet = Sheet {},
  done: Set<Mark> = Set(),    // Every mark that covers a step of the history.
  closed: Set<Mark> = Set(),  // Every mark that a step of the history excludes.
}

pub spec fn Playthrough.follows(self, book: Book) -> Bool {
  @sheet.is_earned(book)
    and (every mark: Mark { @done.has(mark) == is_done(@sheet.history, mark) })
    and (every mark: Mark { @closed.has(mark) == is_closed(book, @sheet.history, mark) })
}

spec fn is_closed(book: Book, history: [Step], mark: Mark) -> Bool {
  any step in history {
    book.terms.get(step) is some(terms) and terms.excludes.has(mark)
  }
}

pub fn Playthrough.has_done(self, mark: Mark) -> Bool { @done.has(mark) }

// Returns why the step can't be played next, or none if it can.
pub fn Playthrough.obstacle_to(self, book: Book, step: Step) -> Obstacle? {
  claim if @follows(book) { (result is none) == may_play(book, @sheet.history, step) }

  terms = book.terms.get(step) else return :undefined
  quest = Mark { quest: step.quest }
  if @done.has(quest) { return :repeated }
  if @closed.has(quest) or @closed.has(step) { return :excluded }
  if terms.excludes.any(mark => @done.has(mark)) { return :excluded }
  if not terms.prerequisites.all(group => group.any(mark => @done.has(mark))) {
    return :prerequisite
  }

  if not @sheet.has_items_for(terms) { return :items }
  if not @sheet.has_reputation_for(terms) { return :reputation }
  none
}

fn Sheet.has_items_for(self, terms: Terms) -> Bool {
  terms.holds.all((item, count) => @count(item) >= count)
    and terms.spends.all((item, count) => @count(item) >= count)
}

fn Sheet.has_reputation_for(self, terms: Terms) -> Bool {
  terms.min_reputation.all((faction, least) => @reputation_with(faction) >= least)
    and terms.max_reputation.all((faction, most) => @reputation_with(faction) <= most)
}

fn Playthrough.play(edit self, book: Book, step: Step) {
  proved require @follows(book)
  claim succeeds == may_play(book, old @sheet.history, step)
  claim if succeeds {
    @follows(book) and @sheet.history == old @sheet.history + [step]
  }

  if @obstacle_to(book, step) is some(obstacle) { fail IllegalStep { step, obstacle } }
  terms = book.terms.get(step) else panic("an undefined step is an obstacle")
  spend(edit @sheet.items, terms.spends)
  receive(edit @sheet.items, terms.gives)
  adjust(edit @sheet.reputation, terms.reputation)
  @sheet.history.push(step)
  @done.add(step)
  @done.add(Mark { quest: step.quest })
  @closed.extend(terms.excludes)
}

fn spend(edit items: Map<Name, Int>, counts: Map<Name, Size>) {
  claim every item: Name {
    (items.get(item) else 0) == ((old items).get(item) else 0) - (counts.get(item) else 0)
  }

  for item, count in counts { items[item] = (items.get(item) else 0) - count }
}

fn receive(edit items: Map<Name, Int>, counts: Map<Name, Size>) {
  claim every item: Name {
    (items.get(item) else 0) == ((old items).get(item) else 0) + (counts.get(item) else 0)
  }

  for item, count in counts { items[item] = (items.get(item) else 0) + count }
}

fn adjust(edit reputation: Map<Name, Int>, changes: Map<Name, Int>) {
  claim every name: Name {
    (reputation.get(name) else 0)
      == ((old reputation).get(name) else 0) + (changes.get(name) else 0)
  }

  for name, change in changes { reputation[name] = (reputation.get(name) else 0) + change }
}

// Plays a whole history, starting from a character that has done nothing.
pub fn replay(book: Book, history: [Step]) -> Playthrough fails IllegalStep {
  claim succeeds == is_legal(book, history)
  claim if succeeds { result.follows(book) and result.sheet.history == history }

  var playthrough = Playthrough {}
  for at, step in history {
    invariant playthrough.follows(book) and playthrough.sheet.history == history[..at]

    playthrough.play(book, step)
  }

  playthrough
}

// How many of the history's first steps are legal, which is all unless the definitions have
// changed.
pub fn legal_length(book: Book, history: [Step]) -> Size {
  claim result <= history.size and is_legal(book, history[..result])
  claim result == history.size or not is_legal(book, history[..result + 1])

  var playthrough = Playthrough {}
  for at, step in history {
    invariant playthrough.follows(book) and playthrough.sheet.history == history[..at]

    playthrough.play(book, step) catch _ { return at }
  }

  history.size
}

// This is false if the definitions have changed under a sheet that was made earlier.
pub fn Sheet.replays(self, book: Book) -> Bool {
  claim result == @is_earned(book)

  playthrough = replay(book, @history) catch _ { return false }
  playthrough.sheet.matches(self)
}
