// Parses a line into a command.
import unicode
import ./names { Name }
import ./reply { Refusal }

// JUMP, REBUILD and UNDO keep their words as they were typed, and the session looks them up.
pub type Command =
  | help
  | quit
  | quests(word: Text)
  | characters
  | create(Name)
  | delete(Name)
  | select(Name)
  | jump(quest: Text, choices: List<Text>)
  | rebuild(quest: Text, choices: List<Text>)
  | answer(Int)
  | answer_any
  | confirm
  | cancel
  | undo(quest: Text)
  | show
  | checkpoints
  | restore(number: Int, anyway: Bool)
  | forget(Int)

pub const help = """
  QUESTS [word]             list the quests, or those with the word in their name or title
  CHARACTERS                list the characters
  CREATE name               make a character that has done nothing
  DELETE name               remove a character and its checkpoints
  SELECT name               choose the character to work on
  JUMP quest [choice ...]   preview a history that leads to the quest; a choice is quest[:option]
  REBUILD quest [choice ...]
                            like JUMP, but it may undo quests, and works on an outdated character
  ANSWER number             answer a question
  ANSWER any                let the console choose at this fork and the ones after it
  CONFIRM                   apply the preview, after saving a checkpoint
  CANCEL                    drop the question or the preview
  UNDO quest[:option]       take one quest out of the history at once, after saving a checkpoint
  SHOW                      list the character's history, items and reputation, and replay it
  CHECKPOINTS               list the character's checkpoints
  RESTORE number            return the character to a checkpoint
  RESTORE number anyway     do so even if a patch has made the checkpoint outdated
  FORGET number             remove a checkpoint
  HELP, QUIT
  """

// Returns the token in a line that says `LOGIN token`.
pub fn parse_login(line: [u8]) -> Text? {
  [verb, token] = (try line.utf8()).words().list() else return none
  if verb.upper_ascii() == "LOGIN" { token } else { none }
}

// The first word in capitals, as a tester would read it, even if the line can't be parsed. Its
// letters may be full-width, and anything else that isn't printable ASCII ends it, such as a Korean
// name with no space before it.
pub fn first_word(line: [u8]) -> Text {
  text = unicode.nfkc(line.utf8_lossy())
  (_, rest) = unicode.split_prefix_where(text, is_unseen)
  (word, _) = unicode.split_prefix_where(rest, c => c is '!'..='~')
  word.upper_ascii()
}

// An editor may begin a script with a byte order mark. A full-width space in code page 949 isn't
// even UTF-8, so bytes that can't be read count too.
fn is_unseen(c: Char) -> Bool {
  c.is_space() or c.is_unsafe_to_print() or unicode.is_default_ignorable(c) or c == '\u{fffd}'
}

// Returns none for a blank line.
pub fn parse(line: [u8]) -> Command? {
  // Some systems send Hangul as separate letters, which look the same as whole syllables.
  text = unicode.nfc(line.utf8() else fail Refusal(:usage, "set your terminal to UTF-8"))
  words = text.words().list()
  verb = (try words.first()).upper_ascii()
  match (verb[..], words[1..]) {
    ("HELP", []) => :help
    ("QUIT", []) => :quit
    ("QUESTS", []) => :quests("")
    ("QUESTS", [word]) => :quests(word)
    ("CHARACTERS", []) => :characters
    ("CREATE", [name]) => :create(parse_name(name))
    ("DELETE", [name]) => :delete(parse_name(name))
    ("SELECT", [name]) => :select(parse_name(name))
    ("JUMP", [quest, ..]) => :jump(quest, words[2..].map(word => "{word}"))
    ("REBUILD", [quest, ..]) => :rebuild(quest, words[2..].map(word => "{word}"))
    ("ANSWER", [word]) if word.equals_no_case_ascii("any") => :answer_any
    ("ANSWER", [number]) => :answer(parse_number(number))
    ("CONFIRM", []) => :confirm
    ("CANCEL", []) => :cancel
    ("UNDO", [quest]) => :undo(quest)
    ("SHOW", []) => :show
    ("CHECKPOINTS", []) => :checkpoints
    ("RESTORE", [number]) => :restore(parse_number(number), anyway: false)
    ("RESTORE", [number, word]) if word.equals_no_case_ascii("anyway") => {
      :restore(parse_number(number), anyway: true)
    }
    ("FORGET", [number]) => :forget(parse_number(number))
    else => fail Refusal(:usage, "HELP lists the commands and their arguments")
  }
}

fn parse_name(word: Str) -> Name {
  Name.of(word)
    else fail Refusal(:usage, "a name is 1 to {names.max_name_size} bytes, with no colon")
}

fn parse_number(word: Str) -> Int {
  word.parse_digits(10) else fail Refusal(:usage, "that isn't a number")
}
