// Carries out the commands of one tester who has signed in.
import ./protocol { Command }
import ./quests { Book }
import ./reply
import ./state { database }
import ./views

pub type Session { tester: Text }

pub fn Session.new(tester: Str) -> Session { Session { tester } }

// Returns the reply, or fails with a Refusal.
pub fn Session.run(edit self, book: Book, command: Command) -> Text {
  match command {
    :help => reply.ok("those are the commands", protocol.help.lines().map(line => "{line}"))
    :quit => reply.ok("goodbye, {@tester}")
    :quests(word) => views.quest_list(book, word)
    :characters => {
      names = database.state().character_names()
      reply.ok(names.size.with_noun("character", "characters"), names.map(name => "{name}"))
    }
    :create(name) => {
      state.change((draft, now) => draft.create(name, now))
      reply.ok("created {name}")
    }
  }
}
