// What a refused line leaves of the selected character and the open preview.
import random
import server/scenarios { write_bytes }
import ../console_model { send }
import ./helpers { no_character, no_preview, preview, untouched, with_hero }

with scenarios

// A line that begins with the word, in any case. What follows is mostly wrong.
fn random_line(edit rng: random.Rng, word: Str) -> List<u8> {
  spaces = [" ", " ", " ", "  ", "\t", "\u{a0}", "\u{3000}"]
  arguments = ["hero", "nobody", "herbs", "siege", "a:b:c", "7", "any", "홍길동", "\u{1b}"]
  var line = List<u8>()
  if rng.below(4) == 0 { line.extend(spaces[rng.below(spaces.size)]) }
  for byte in word.bytes {
    line.push(if rng.below(2) == 0 { byte } else { byte.lower_ascii() })
  }

  for _ in 0..rng.below(4) {
    line.extend(spaces[rng.below(spaces.size)])
    if rng.below(4) > 0 {
      line.extend(arguments[rng.below(arguments.size)])
    } else {
      line.push(u8(0x80 + rng.below(0x80)))
    }
  }

  line
}

test "after a mistyped SELECT, nothing falls on the last character" {
  with_hero(() => {
    preview("mina", "herbs")
    (line, refusal) = each(
      (concat(["SELECT min ji"]), "HELP lists the commands and their arguments"),
      (concat(["select"]), "HELP lists the commands and their arguments"),
      (concat(["SELECT ", [0xc8, 0xab, 0xb1, 0xe6, 0xb5, 0xbf]]), "set your terminal to UTF-8"),
    )
    expect send("mina", line) == "ERR usage: {refusal}"
    expect send("mina", "CONFIRM") == no_preview
    expect send("mina", "JUMP herbs") == no_character
    expect send("mina", "SELECT hero") == "OK selected hero"
    expect send("mina", "SHOW") == untouched
  })
}

test "a SELECT with a full-width space in code page 949 leaves nothing selected" {
  with_hero(() => {
    preview("mina", "herbs")
    space: [u8; 2] = [0xa1, 0xa1]
    line = each(concat(["SELECT", space, "other"]), concat([space, "SELECT other"]))
    expect send("mina", line) == "ERR usage: set your terminal to UTF-8"
    expect send("mina", "CONFIRM") == no_preview
    expect send("mina", "JUMP herbs") == no_character
  })
}

test "a SELECT after a byte order mark, in full width or run into a name leaves nothing selected" {
  with_hero(() => {
    preview("mina", "herbs")
    line = each("\u{feff}SELECT minji", "ＳＥＬＥＣＴ\u{3000}ｍｉｎｊｉ", "SELECT민지")
    expect send("mina", line) == "ERR usage: HELP lists the commands and their arguments"
    expect send("mina", "CONFIRM") == no_preview
    expect send("mina", "JUMP herbs") == no_character
  })
}

test "after a bare JUMP, the preview from before it can't be confirmed" {
  with_hero(() => {
    preview("mina", "herbs")
    expect send("mina", "JUMP") == "ERR usage: HELP lists the commands and their arguments"
    expect send("mina", "CONFIRM") == no_preview
    expect send("mina", "SHOW") == untouched
  })
}

test "a preview outlasts a mistake in another command" {
  with_hero(() => {
    preview("mina", "herbs")
    expect send("mina", "SHOW me") == "ERR usage: HELP lists the commands and their arguments"
    expect send("mina", "CONFIRM") == "OK hero can play herbs; saved checkpoint 1"
    expect send("mina", "SHOW").contains("done arrival")
  })
}

test "a misspelled SELECT isn't one, so it keeps the character and the preview" {
  with_hero(() => {
    preview("mina", "herbs")
    expect send("mina", "SELCT minji") == "ERR usage: HELP lists the commands and their arguments"
    expect send("mina", "CONFIRM") == "OK hero can play herbs; saved checkpoint 1"
  })
}

test "a SELECT that's too long to read ends the connection before the next line runs" {
  with_hero(() => {
    preview("mina", "herbs")
    response = write_bytes("mina", "SELECT {"x".repeat(64 << 10)}\nCONFIRM\n", 10s)
    expect response.bytes() == "ERR usage: the line is too long\n" and response.is_closed()
    expect send("jun", "SHOW") == untouched
  })
}

test "a refused line drops just what its first word would have replaced" (seed: u32) {
  var rng = random.new(seed)
  others = "SHOW CREATE DELETE ANSWER CONFIRM CANCEL UNDO RESTORE FORGET HELP SELECTS JUMPS REBUILDS".words()
    .list()

  // Each opening leaves a preview or a question, and the command beside it only works while that
  // lasts.
  openings = [
    ("JUMP herbs", "CONFIRM"),
    ("JUMP siege", "ANSWER 1"),
    ("JUMP sick-child herb-market", "ANSWER 1"),
    ("REBUILD herbs", "CONFIRM"),
    ("REBUILD siege", "ANSWER 1"),
  ]

  with_hero(() => {
    for word in ["SELECT", "JUMP", "REBUILD", others[rng.below(others.size)]] {
      (opening, sequel) = openings[rng.below(openings.size)]
      for line in ["DELETE hero", "CREATE hero", "SELECT hero", opening] { _ = send("mina", line) }
      if not send("mina", random_line(edit rng, word)).starts_with("ERR") { continue }

      expect send("mina", "SHOW") == if word == "SELECT" { no_character } else { untouched }
      expect send("mina", sequel).starts_with("ERR usage")
        == (word is "SELECT" | "JUMP" | "REBUILD")
    }
  })
}
