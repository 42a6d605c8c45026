// Rule 15 needs `parse` and `first_word` to agree on which lines are a SELECT, a JUMP or a REBUILD.
fn expect_agreement(line: [u8]) {
  command = parse(line) catch _ { return }
  expect (first_word(line) == "SELECT") == (command is some(:select(_)))
  expect (first_word(line) == "JUMP") == (command is some(:jump(_, _)))
  expect (first_word(line) == "REBUILD") == (command is some(:rebuild(_, _)))
}

test "a line that parses is a SELECT, a JUMP or a REBUILD exactly when that's its first word" (
  start: List<u8>,
  rest: Text,
) {
  for verb in ["SELECT", "select", "JUMP", "jUmP", "Rebuild", "CREATE", "SHOW", ""] {
    expect_agreement("{verb} {rest}")
    expect_agreement("{rest}{verb} hero")
    expect_agreement(concat([start, verb, " hero"]))
    expect_agreement(concat([verb, start, " hero"]))
  }
}

test "parse and first_word agree whichever byte is next to the word" {
  for code in 0..256 {
    for verb in ["SELECT", "JUMP", "REBUILD"] {
      expect_agreement(concat([[u8(code)], verb, " hero"]))
      expect_agreement(concat([verb, [u8(code)], "hero"]))
    }
  }
}

test "the first word is the one that a tester sees, whichever character is next to it" {
  for code in 0..0x1_0000 {
    c = Char.of(u32(code)) else continue
    is_unseen = c.is_space() or unicode.is_default_ignorable(c) or unicode.category(c) is :control
    is_korean = unicode.script(c) is :hangul and unicode.is_letter(c)
    if is_unseen { expect first_word("{c}select hero") == "SELECT" }
    if is_unseen or is_korean { expect first_word("select{c}hero") == "SELECT" }

    // A line that's seen to begin with something else isn't a SELECT.
    if not is_unseen and (unicode.is_letter(c) or unicode.is_digit(c) or c is '!'..='~') {
      expect first_word("{c} select hero") != "SELECT"
    }
  }
}
