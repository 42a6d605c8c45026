// What the console says to a command: indented lines of detail, and then one line that isn't
// indented, which begins with OK, ASK or ERR.

// The word after ERR, which is for scripts.
pub type Code =
  | denied      // The client hasn't signed in.
  | usage       // There's no such command, its arguments are wrong, or another has to come first.
  | missing     // There's no such character, quest or checkpoint.
  | exists      // A character already has that name.
  | impossible  // No legal history meets the goal, or is left by the undo.
  | gave_up     // The search stopped without finding out.
  | outdated    // The quest definitions have changed under a character or a checkpoint.
  | changed     // The character has changed since the preview.
  | full        // A quota or the server's memory is used up.
  | down        // The change couldn't be saved.
  | unknown     // The change may or may not have been saved.

pub data Refusal { code: Code, message: Text }

pub fn Refusal.new(code: Code, message: Str) -> Refusal { Refusal { code, message } }

// JUMP and UNDO both refuse an outdated character with this.
pub fn outdated_character() -> Refusal {
  Refusal(:outdated, "the quests have changed, and this character's history no longer fits")
}

pub fn Refusal.reply(self) -> Text { "ERR {@code.name}: {@message}\n" }

pub fn ok(summary: Str, details: [Text] = []) -> Text { "{indented(details)}OK {summary}\n" }

pub fn ask(question: Str, answers: [Text]) -> Text { "{indented(answers)}ASK {question}\n" }

pub fn indented(lines: [Text]) -> Text { lines.map(line => "  {line}\n").join("") }
