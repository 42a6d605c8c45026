// Quest definitions that several files' tests use.
import json
import ./quest_file { QuestFile }
import ./quests { Book, Mark }

pub const demo_file: [u8] = embed "../demo/quests.json"

pub fn demo() -> Book { json.decode_strict<QuestFile>(demo_file).to_book() }

// `quests` is the inside of the file's list.
pub fn book_of(quests: Str) -> Book {
  json.decode_strict<QuestFile>("\{\"quests\": [{quests}]}").to_book()
}

pub fn mark(text: Str) -> Mark { Mark.parse(text) else panic("that isn't a mark") }

pub fn marks(text: Str) -> List<Mark> { text.words().map(word => mark(word)) }
