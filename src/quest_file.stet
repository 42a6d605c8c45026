// Reads the JSON file of quest definitions, which README.md describes.
import format { Flat }
import json { Json }
import unicode
import ./names { Name }
import ./quests { Book, Mark, Quest, Step, Terms }

const max_quests = 20_000
const max_amount = 1_000_000_000_000

type Count = Int where 1 <= it <= max_amount
type Points = Int where -max_amount <= it <= max_amount
type Title = Text where it.chars.all(c => not c.is_unsafe_to_print()), "must be one plain line"

// A quest and each of its options can have any of these. A step has to meet both sets.
data Clauses {
  after: List<Text> = [],
  after_any: List<Text> = [],
  excludes: List<Text> = [],
  holds: Map<Name, Count> = Map(),
  min_reputation: Map<Name, Points> = Map(),
  max_reputation: Map<Name, Points> = Map(),
  spends: Map<Name, Count> = Map(),
  gives: Map<Name, Count> = Map(),
  reputation: Map<Name, Points> = Map(),
}

data OptionEntry { id: Name, clauses: Flat<Clauses> }

data QuestEntry {
  id: Name,
  title: Title = "",
  options: List<OptionEntry> = [],
  clauses: Flat<Clauses>,
}

pub data QuestFile is Json { quests: List<QuestEntry> }

pub data Mistake { message: Text }

pub fn QuestFile.to_book(self) -> Book fails Mistake {
  if @quests.size > max_quests {
    fail Mistake { message: "there are over {max_quests} quests" }
  }

  var book = Book {}
  for entry in @quests { add_quest(edit book, entry) }
  for step, terms in book.terms {
    check_marks(book, step, terms)
    check_spelling(step, terms)
  }

  book
}

fn add_quest(edit book: Book, entry: QuestEntry) {
  if book.quests.has(entry.id) { fail Mistake { message: "{entry.id} is defined twice" } }
  var shared_terms = Terms {}, steps = List<Step>()
  add_clauses(edit shared_terms, entry.clauses.value)
  for option in entry.options {
    step = Step { quest: entry.id, option: option.id }
    if book.terms.has(step) { fail Mistake { message: "{step} is defined twice" } }
    var terms = shared_terms
    add_clauses(edit terms, option.clauses.value)
    book.terms[step] = terms
    steps.push(step)
  }

  if steps.is_empty() {
    step = Step { quest: entry.id }
    book.terms[step] = shared_terms
    steps.push(step)
  }

  book.quests[entry.id] = Quest { title: unicode.nfc(entry.title), steps }
}

fn add_clauses(edit terms: Terms, clauses: Clauses) {
  for mark in parse_marks(clauses.after) { terms.prerequisites.push([mark]) }
  if not clauses.after_any.is_empty() { terms.prerequisites.push(parse_marks(clauses.after_any)) }
  terms.excludes.append(parse_marks(clauses.excludes))

  for item, count in clauses.holds { terms.holds[item] = max(count, terms.holds.get(item) else 0) }
  for faction, least in clauses.min_reputation {
    terms.min_reputation[faction] = max(least, terms.min_reputation.get(faction) else least)
  }

  for faction, most in clauses.max_reputation {
    terms.max_reputation[faction] = min(most, terms.max_reputation.get(faction) else most)
  }

  for item, count in clauses.spends { terms.spends.get_or_insert(item, 0) += count }
  for item, count in clauses.gives { terms.gives.get_or_insert(item, 0) += count }
  for faction, change in clauses.reputation { terms.reputation.get_or_insert(faction, 0) += change }
}

fn parse_marks(texts: [Text]) -> List<Mark> {
  texts.map(text => Mark.parse(text)
    else fail Mistake { message: "\"{text}\" isn't a quest's name" })
}

// A misspelled exclusion would otherwise be ignored.
fn check_marks(book: Book, step: Step, terms: Terms) {
  for mark in terms.prerequisites.flat_map(group => group) + terms.excludes {
    if not book.defines(mark) {
      fail Mistake { message: "{step} names {mark}, which isn't defined" }
    }
  }

  if terms.excludes.any(mark => mark.covers(step)) {
    fail Mistake { message: "{step} excludes itself" }
  }
}

// Hangul can also be written as separate letters. That would look like the same name, but no
// command could match it, and it would count as another item or faction.
fn check_spelling(step: Step, terms: Terms) {
  items = terms.holds.keys() + terms.spends.keys() + terms.gives.keys()
  factions = terms.min_reputation.keys() + terms.max_reputation.keys() + terms.reputation.keys()
  spelling: Text = "{step} {(items + factions).map(name => "{name}").join(" ")}"
  if spelling != unicode.nfc(spelling) {
    fail Mistake { message: "{step} has a name that isn't in Unicode's form NFC" }
  }
}
