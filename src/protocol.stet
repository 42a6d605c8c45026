// Parses a line into a command.
import unicode
import ./names { Name }
import ./reply { Refusal }

pub type Command = characters | create(Name)

pub fn parse(line: [u8]) -> Command {
  // Some systems send Hangul as separate letters, which look the same as whole syllables.
  text = unicode.nfc(line.utf8() else fail Refusal(:usage, "set your terminal to UTF-8"))
  words = text.words().list()
  verb = words.first() else fail Refusal(:usage, "that isn't a command")
  match (verb.upper_ascii()[..], words[1..]) {
    ("CHARACTERS", []) => :characters
    ("CREATE", [name]) => :create(parse_name(name))
    else => fail Refusal(:usage, "that isn't a command")
  }
}

fn parse_name(word: Str) -> Name {
  Name.of(word)
    else fail Refusal(:usage, "a name is 1 to {names.max_name_size} bytes, with no colon")
}
