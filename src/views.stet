// Words the replies that show something.
import unicode
import ./names { Name }
import ./plans { Plan }
import ./quests { Book, Step }
import ./reply

pub fn quest_list(book: Book, word: Str) -> Text {
  wanted = unicode.lower(word)
  var lines = List<Text>()
  for name, quest in book.quests {
    options = quest.steps.filter_map(step => step.option).map(option => "{option}")
    suffix = if options.is_empty() { "" } else { ":{options.join("|")}" }
    line: Text = "{name}{suffix}  {quest.title}".trim_end()
    if unicode.lower(line).contains(wanted) { lines.push(line) }
  }

  reply.ok(lines.size.with_noun("quest", "quests"), lines)
}

pub fn preview(book: Book, name: Name, plan: Plan) -> Text {
  lines = plan.steps.map(step => "play {titled(book, step)}")
    + amount_lines("item", plan.before.items, plan.after.items)
    + amount_lines("reputation", plan.before.reputation, plan.after.reputation)
  count = plan.steps.size.with_noun("quest", "quests")
  reply.ok("preview: after {count}, {name} can play {plan.goal.quest}", lines)
}

// A saved step may have no title, if its quest has since been removed.
fn titled(book: Book, step: Step) -> Text {
  "{step}  {book.quests.get(step.quest)?.title else ""}".trim_end()
}

fn amount_lines(kind: Str, before: Map<Name, Int>, after: Map<Name, Int>) -> List<Text> {
  after.entry_list().sorted_by(entry => entry.key).map(entry => {
    previous = before.get(entry.key) else 0
    suffix = if entry.value == previous { "" } else { " (was {previous})" }
    "{kind} {entry.key} {entry.value}{suffix}"
  })
}
