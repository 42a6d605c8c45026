// Rule 9 needs `parse` and `first_word` to agree on which lines are a SELECT or a JUMP.
fn expect_agreement(line: [u8]) {
  command = parse(line) catch _ { return }
  expect (first_word(line) == "SELECT") == (command is some(:select(_)))
  expect (first_word(line) == "JUMP") == (command is some(:jump(_, _)))
}

test "a line that parses is a SELECT or a JUMP exactly when that's its first word" (
  start: List<u8>,
  rest: Text,
) {
  for verb in ["SELECT", "select", "JUMP", "jUmP", "CREATE", "SHOW", ""] {
    expect_agreement("{verb} {rest}")
    expect_agreement("{rest}{verb} hero")
    expect_agreement(concat([start, verb, " hero"]))
    expect_agreement(concat([verb, start, " hero"]))
  }
}

test "that holds whichever byte is next to the word" {
  for code in 0..256 {
    for verb in ["SELECT", "JUMP"] {
      expect_agreement(concat([[u8(code)], verb, " hero"]))
      expect_agreement(concat([verb, [u8(code)], "hero"]))
    }
  }
}
