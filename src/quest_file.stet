// Reads the JSON file of quest definitions, which README.md describes.
part quest_file_meaning

import format { Flat }
import json { Json }
import unicode
import ./legality { is_done }
import ./names { Name }
import ./quests { Book, Mark, Quest, Step, Terms }

const max_quests = 20_000
const max_amount = 1_000_000_000_000

type Count = Int where 1 <= it <= max_amount
type Points = Int where -max_amount <= it <= max_amount
type Title = Text where it.chars.all(c => not c.is_unsafe_to_print()), "must be one plain line"

// A quest and each of its options can have any of these. A step has to meet both sets.
data Clauses {
  after: List<Text> = [],
  after_any: List<Text> = [],
  excludes: List<Text> = [],
  holds: Map<Name, Count> = Map(),
  min_reputation: Map<Name, Points> = Map(),
  max_reputation: Map<Name, Points> = Map(),
  spends: Map<Name, Count> = Map(),
  gives: Map<Name, Count> = Map(),
  reputation: Map<Name, Points> = Map(),
}

data OptionEntry { id: Name, clauses: Flat<Clauses> }

data QuestEntry {
  id: Name,
  title: Title = "",
  options: List<OptionEntry> = [],
  clauses: Flat<Clauses>,
}

pub data QuestFile is Json { quests: List<QuestEntry> }

pub data Mistake { message: Text }

pub fn QuestFile.to_book(self) -> Book fails Mistake {
  // **The book says what the file does.** Each way to play a quest has the quest's fields and its
  // option's, and there's no other quest or way.
  claim if succeeds { describes(@quests, result) }

  if @quests.size > max_quests {
    fail Mistake { message: "there are over {max_quests} quests" }
  }

  var book = Book {}
  for at, entry in @quests {
    invariant describes(@quests[..at], book)

    add_quest(edit book, entry)
  }

  for step, terms in book.terms {
    check_marks(book, step, terms)
    check_spelling(step, terms)
  }

  book
}

fn add_quest(edit book: Book, entry: QuestEntry) {
  claim if succeeds { not (old book).quests.has(entry.id) and entry.is_in(book) }
  claim if succeeds {
    every name: Name {
      name == entry.id or identical(book.quests.get(name), (old book).quests.get(name))
    }
  }

  claim if succeeds {
    every step: Step {
      entry.has_step(step) or identical(book.terms.get(step), (old book).terms.get(step))
    }
  }

  if book.quests.has(entry.id) { fail Mistake { message: "{entry.id} is defined twice" } }
  var shared_terms = Terms {}, steps = List<Step>()
  add_clauses(edit shared_terms, entry.clauses.value)
  for at, option in entry.options {
    invariant identical(book.quests, old book.quests)
    invariant steps == entry.options[..at].map(each => Step { quest: entry.id, option: each.id })
    invariant every each in entry.options[..at] {
      has_terms(
        book,
        Step { quest: entry.id, option: each.id },
        entry.clauses.value,
        each.clauses.value,
      )
    }

    invariant every step: Step {
      steps.has(step) or identical(book.terms.get(step), (old book).terms.get(step))
    }

    step = Step { quest: entry.id, option: option.id }
    if book.terms.has(step) { fail Mistake { message: "{step} is defined twice" } }
    var terms = shared_terms
    add_clauses(edit terms, option.clauses.value)
    book.terms[step] = terms
    steps.push(step)
  }

  if steps.is_empty() {
    step = Step { quest: entry.id }
    book.terms[step] = shared_terms
    steps.push(step)
  }

  book.quests[entry.id] = Quest {
    title: unicode.nfc(entry.title),
    steps,
    excludes: shared_terms.excludes,
  }
}

fn add_clauses(edit terms: Terms, clauses: Clauses) {
  add_prerequisites(edit terms.prerequisites, clauses)
  terms.excludes.append(parse_marks(clauses.excludes))
  raise_holds(edit terms.holds, clauses.holds)
  raise_floors(edit terms.min_reputation, clauses.min_reputation)
  lower_caps(edit terms.max_reputation, clauses.max_reputation)
  add_counts(edit terms.spends, clauses.spends)
  add_counts(edit terms.gives, clauses.gives)
  add_points(edit terms.reputation, clauses.reputation)
}

fn add_prerequisites(edit groups: List<List<Mark>>, clauses: Clauses) {
  claim if succeeds {
    every history: List<Step> {
      are_done(groups, history) == (are_done(old groups, history) and clauses.comes_after(history))
    }
  }

  for mark in parse_marks(clauses.after) { groups.push([mark]) }
  if not clauses.after_any.is_empty() { groups.push(parse_marks(clauses.after_any)) }
}

fn raise_holds(edit holds: Map<Name, Size>, more: Map<Name, Count>) {
  claim every item: Name {
    (holds.get(item) else 0) == max((old holds).get(item) else 0, more.get(item) else 0)
  }

  for item, count in more { holds[item] = max(count, holds.get(item) else 0) }
}

fn raise_floors(edit floors: Map<Name, Int>, more: Map<Name, Points>) {
  claim every name: Name {
    floors.get(name) == higher((old floors).get(name), more.get(name))
  }

  for name, least in more { floors[name] = max(least, floors.get(name) else least) }
}

fn lower_caps(edit caps: Map<Name, Int>, more: Map<Name, Points>) {
  claim every name: Name {
    caps.get(name) == lower((old caps).get(name), more.get(name))
  }

  for name, most in more { caps[name] = min(most, caps.get(name) else most) }
}

fn add_counts(edit counts: Map<Name, Size>, more: Map<Name, Count>) {
  claim every item: Name {
    (counts.get(item) else 0) == ((old counts).get(item) else 0) + (more.get(item) else 0)
  }

  for item, count in more { counts.get_or_insert(item, 0) += count }
}

fn add_points(edit points: Map<Name, Int>, more: Map<Name, Points>) {
  claim every name: Name {
    (points.get(name) else 0) == ((old points).get(name) else 0) + (more.get(name) else 0)
  }

  for name, change in more { points.get_or_insert(name, 0) += change }
}

fn parse_marks(texts: [Text]) -> List<Mark> {
  claim if succeeds {
    result.size == texts.size and every i, text in texts { Mark.parse(text) == result[i] }
  }

  texts.map(text => Mark.parse(text)
    else fail Mistake { message: "\"{text}\" isn't a quest's name" })
}

// A misspelled exclusion would otherwise be ignored.
fn check_marks(book: Book, step: Step, terms: Terms) {
  for mark in terms.prerequisites.flat_map(group => group) + terms.excludes {
    if not book.defines(mark) {
      fail Mistake { message: "{step} names {mark}, which isn't defined" }
    }
  }

  if terms.excludes.any(mark => mark.covers(step)) {
    fail Mistake { message: "{step} excludes itself" }
  }
}

// Hangul can also be written as separate letters. That would look like the same name, but no
// command could match it, and it would count as another item or faction.
fn check_spelling(step: Step, terms: Terms) {
  items = terms.holds.keys() + terms.spends.keys() + terms.gives.keys()
  factions = terms.min_reputation.keys() + terms.max_reputation.keys() + terms.reputation.keys()
  spelling: Text = "{step} {(items + factions).map(name => "{name}").join(" ")}"
  if spelling != unicode.nfc(spelling) {
    fail Mistake { message: "{step} has a name that isn't in Unicode's form NFC" }
  }
}
