// Carries out the commands of one tester who has signed in.
import cores
import ./names { Name }
import ./planner { Planner }
import ./protocol { Command }
import ./quests { Book, Goal, Mark }
import ./reply { Refusal }
import ./state { database }
import ./views

pub type Session { tester: Text, character: Name? = none }

pub fn Session.new(tester: Str) -> Session { Session { tester } }

// Returns the reply, or fails with a Refusal.
pub fn Session.run(edit self, story: Planner, command: Command) -> Text {
  match command {
    :help => reply.ok("those are the commands", protocol.help.lines().map(line => "{line}"))
    :quit => reply.ok("goodbye, {@tester}")
    :quests(word) => views.quest_list(story.book, word)
    :characters => {
      all = database.state().character_names()
      reply.ok(all.size.with_noun("character", "characters"), all.map(name => "{name}"))
    }
    :create(name) => {
      state.change((draft, now) => draft.create(name, now))
      reply.ok("created {name}")
    }
    :select(name) => @select(name)
    :jump(quest, choices) => @jump(story, quest, choices)
  }
}

fn Session.selected(self) -> Name {
  @character else fail Refusal(:usage, "SELECT a character first")
}

fn Session.select(edit self, word: Str) -> Text {
  // If this fails, the commands that follow it mustn't go to the last character instead.
  @character = none
  name = protocol.parse_name(word)
  _ = database.state().character(name)
  @character = name
  reply.ok("selected {name}")
}

fn Session.jump(edit self, story: Planner, quest: Str, choices: [Text]) -> Text {
  name = @selected()
  goal = Goal {
    quest: find_mark(story.book, quest),
    choices: choices.map(word => find_mark(story.book, word)),
  }

  before = database.state().character(name).sheet
  plan = cores.compute(() => story.propose(before, goal)) else fail planner.gave_up()
  views.preview(story.book, name, plan)
}

fn find_mark(book: Book, word: Str) -> Mark {
  mark = Mark.parse(word) else fail Refusal(:usage, "write each as quest or quest:option")
  if not book.defines(mark) { fail Refusal(:missing, "{mark} isn't among the QUESTS") }
  mark
}
