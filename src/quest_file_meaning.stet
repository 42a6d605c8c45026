// What the file of definitions means. These are only for claims.
part of quest_file

// The book has each of these quests as it's written, and nothing else.
spec fn describes(entries: [QuestEntry], book: Book) -> Bool {
  (every entry in entries { entry.is_in(book) })
    and (every name: Name {
      if book.quests.has(name) {
        any entry in entries { entry.id == name }
      }
    })
    and every step: Step {
      if book.terms.has(step) {
        any entry in entries { entry.has_step(step) }
      }
    }
}

spec fn QuestEntry.has_step(self, step: Step) -> Bool {
  step.quest == @id
    and if @options.is_empty() {
      step.option is none
    } else {
      any option in @options { step.option == option.id }
    }
}

spec fn QuestEntry.is_in(self, book: Book) -> Bool {
  quest = book.quests.get(@id) else return false
  (every step: Step { quest.steps.has(step) == @has_step(step) })
    and (every mark: Mark {
      quest.excludes.has(mark) == lists(@clauses.value.excludes, mark)
    })
    and if @options.is_empty() {
      has_terms(book, Step { quest: @id }, @clauses.value, Clauses {})
    } else {
      every option in @options {
        has_terms(
          book,
          Step { quest: @id, option: option.id },
          @clauses.value,
          option.clauses.value,
        )
      }
    }
}

spec fn has_terms(book: Book, step: Step, quest: Clauses, option: Clauses) -> Bool {
  book.terms.get(step) is some(terms) and merges(terms, quest, option)
}

// A step has to meet both sets of fields, and pays and gets the sum of their amounts.
spec fn merges(terms: Terms, quest: Clauses, option: Clauses) -> Bool {
  opaque
  (every history: List<Step> {
    are_done(terms.prerequisites, history)
      == (quest.comes_after(history) and option.comes_after(history))
  })
    and (every mark: Mark {
      terms.excludes.has(mark) == (lists(quest.excludes, mark) or lists(option.excludes, mark))
    })
    and every name: Name {
      (terms.holds.get(name) else 0)
          == max(quest.holds.get(name) else 0, option.holds.get(name) else 0)
        and (terms.spends.get(name) else 0)
          == (quest.spends.get(name) else 0) + (option.spends.get(name) else 0)
        and (terms.gives.get(name) else 0)
          == (quest.gives.get(name) else 0) + (option.gives.get(name) else 0)
        and (terms.reputation.get(name) else 0)
          == (quest.reputation.get(name) else 0) + (option.reputation.get(name) else 0)
        and terms.min_reputation.get(name)
          == higher(quest.min_reputation.get(name), option.min_reputation.get(name))
        and terms.max_reputation.get(name)
          == lower(quest.max_reputation.get(name), option.max_reputation.get(name))
    }
}

spec fn are_done(groups: [List<Mark>], history: [Step]) -> Bool {
  every group in groups {
    any mark in group { is_done(history, mark) }
  }
}

spec fn Clauses.comes_after(self, history: [Step]) -> Bool {
  (every text in @after { has_done(history, text) })
    and (@after_any.is_empty() or any text in @after_any { has_done(history, text) })
}

spec fn has_done(history: [Step], text: Str) -> Bool {
  Mark.parse(text) is some(mark) and is_done(history, mark)
}

spec fn lists(texts: [Text], mark: Mark) -> Bool {
  any text in texts { Mark.parse(text) == mark }
}

// A limit that's none doesn't apply.
spec fn higher(a: Int?, b: Int?) -> Int? {
  if a is some(x) and b is some(y) { max(x, y) } else { a else b }
}

spec fn lower(a: Int?, b: Int?) -> Int? {
  if a is some(x) and b is some(y) { min(x, y) } else { a else b }
}
