// Words the replies that show something.
import unicode
import ./quests { Book }
import ./reply

pub fn quest_list(book: Book, word: Str) -> Text {
  wanted = unicode.lower(word)
  var lines = List<Text>()
  for name, quest in book.quests {
    options = quest.steps.filter_map(step => step.option).map(option => "{option}")
    suffix = if options.is_empty() { "" } else { ":{options.join("|")}" }
    line: Text = "{name}{suffix}  {quest.title}".trim_end()
    if unicode.lower(line).contains(wanted) { lines.push(line) }
  }

  reply.ok(lines.size.with_noun("quest", "quests"), lines)
}
