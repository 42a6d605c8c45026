// The names of characters, quests, options, items and factions.

pub const max_name_size = 120  // In bytes, which is 40 Hangul syllables.

// A name is one word of a command. It has no colon, since that joins a quest to its option.
pub type Name = Text where is_name(it), "must be 1 to 120 bytes, with no space or colon"

fn is_name(text: Str) -> Bool {
  1 <= text.size <= max_name_size
    and text.chars.all(c => c != ':' and not c.is_space() and not c.is_unsafe_to_print())
}

expect Name.of("홍길동") is not none
expect Name.of(each("", "a b", "a:b", "a\u{1b}", "가".repeat(41))) is none
