// Carries out the commands of one tester who has signed in.
import cores
import server/saved_state
import ./names { Name }
import ./origins { Origin }
import ./planner { Planner }
import ./plans { Plan }
import ./proposals { Proposal }
import ./protocol { Command }
import ./quests { Book, Goal, Mark }
import ./reply { Refusal }
import ./state { Saved, State, database }
import ./views

const max_choices = 1_000

pub type Session {
  tester: Text,
  pub readonly character: Name? = none,
  // The open question or preview, which is for that character.
  pub readonly proposal: Proposal? = none,
}

pub fn Session.new(tester: Str) -> Session { Session { tester } }

// Any plan that it holds is legal, and reaches its goal.
pub spec fn Session.is_sound(self, book: Book) -> Bool {
  if @proposal is some(:ready(plan) | :fork(plan, _)) { plan.is_sound(book) } else { true }
}

pub type Response = blank | done(Text) | refused(Refusal) | quit(Text)

// Carries out one line. The lines that were pasted after a refused one mustn't go to the character
// or the preview that it was meant to replace, whether or not it was parsed.
pub fn Session.respond(edit self, story: Planner, line: [u8]) -> Response {
  claim protocol.parse(line) called and (result is :blank) == (protocol.parse returned none)
  claim (result is :refused(_)) == (protocol.parse failed _ or Session.run failed _)

  // **A refused SELECT** leaves nothing selected, and a refused JUMP or REBUILD leaves nothing to
  // confirm.
  claim if result is :refused(_) {
    match protocol.first_word(line)[..] {
      "SELECT" => @character is none and @proposal is none
      "JUMP" | "REBUILD" => @character == old @character and @proposal is none
      else => identical(self, old self)
    }
  }

  // Only a SELECT can choose a character, and it's the one that was named.
  claim if @character is some(name) and @character != old @character {
    protocol.parse(line) returned some(:select(name))
  }

  // The open preview or question is the one in this reply, or else it's the one from before.
  claim if @proposal is some(open) {
    if views.proposal called {
      last views.proposal(_, shown_for, shown) returned text
        and result == :done(text)
        and @character == shown_for
        and identical(shown, open)
    } else {
      identical(self, old self)
    }
  }

  claim if (old self).is_sound(story.book) { @is_sound(story.book) }

  {
    command = protocol.parse(line) else return :blank
    text = @run(story, command)
    if command is :quit { Response.quit(text) } else { Response.done(text) }
  } catch refusal {
    word = protocol.first_word(line)
    if word == "SELECT" { @character = none }
    if word == "SELECT" or word == "JUMP" or word == "REBUILD" { @proposal = none }
    Response.refused(refusal)
  }
}

// Returns the reply, or fails with a Refusal.
fn Session.run(edit self, story: Planner, command: Command) -> Text {
  // **Searching changes nothing,** whether it finds a history, finds none or gives up.
  claim if command is not :create(_)
      | :delete(_)
      | :confirm
      | :undo(_)
      | :restore(_, _)
      | :forget(_) {
    saved_state.Database.change never called
  }

  claim if fails { identical(self, old self) }
  claim if (old self).is_sound(story.book) { @is_sound(story.book) }
  claim if succeeds and command is :select(name) {
    @character == name and @proposal is none
  } else {
    @character == old @character
  }

  // **Commands fall on the selected character,** and on none if there isn't one. CREATE and DELETE
  // name their own.
  claim before State.confirm(_, name, _, _, _) { command is :confirm and old @character == name }

  claim before State.restore(_, book, name, number, _, _, anyway) {
    command == :restore(number, anyway) and old @character == name and identical(book, story.book)
  }

  claim before State.undo(_, book, name, named, _, _) {
    command is :undo(quest)
      and Mark.parse(quest) == named
      and old @character == name
      and identical(book, story.book)
  }

  claim before State.forget(_, name, number) {
    command == :forget(number) and old @character == name
  }

  claim before State.create(_, name, _) { command == :create(name) }
  claim before State.delete(_, name) { command == :delete(name) }
  claim before views.character(_, _, name) { old @character == name }
  claim before views.checkpoint_list(_, name) { old @character == name }

  // **A JUMP or a REBUILD** is planned for the selected character, and for the quest and choices
  // that were typed.
  claim if succeeds and command is :jump(quest, choices) | :rebuild(quest, choices) {
    @proposal is some(offered)
      and is_typed_as(offered.goal(), quest, choices)
      and any State.character(_, name) returned found {
        @character == name and offered.is_for(story.book, found.sheet, offered.goal())
      }
  }

  // A JUMP undoes nothing, and its search is free to take any branch.
  claim if succeeds and command is :jump(_, _) {
    @proposal is some(offered)
      and not offered.is_rebuild()
      and offered.goal().protected.value.is_empty()
  }

  // **An ANSWER** goes to the open question, and ANSWER any previews that question's own plan.
  claim if succeeds and command is :answer(number) {
    old @proposal is some(question)
      and @proposal is some(offered)
      and question.leads_to(number, offered.goal())
      and offered.is_for(story.book, question.before(), offered.goal())
      and offered.is_rebuild() == question.is_rebuild()
  }

  claim if succeeds and command is :answer_any {
    old @proposal is some(:fork(plan, _))
      and @proposal is some(:ready(previewed))
      and identical(previewed, plan)
  }

  // A CONFIRM that succeeds has saved its preview, which can't be confirmed again.
  claim if succeeds and command is :confirm { save_plan returned _ and @proposal is none }

  // An UNDO leaves nothing to confirm or answer.
  claim if succeeds and command is :undo(_) { @proposal is none }

  // No other change says OK without having been made either.
  claim if succeeds {
    match command {
      :create(_) => State.create returned _
      :delete(_) => State.delete returned _
      :undo(_) => State.undo returned _
      :restore(_, _) => State.restore returned _
      :forget(_) => State.forget returned _
      else => true
    }
  }

  // Only the planner calls a jump impossible, and not a search that was canceled or never began.
  claim if fails Refusal { code: :impossible, .. }
      and command is :jump(_, _) | :rebuild(_, _) | :answer(_) {
    Planner.propose failed Refusal { code: :impossible, .. }
      or Planner.rebuild failed Refusal { code: :impossible, .. }
      or Planner.answer failed Refusal { code: :impossible, .. }
  }

  match command {
    :help => reply.ok("those are the commands", protocol.help.lines().map(line => "{line}"))
    :quit => reply.ok("goodbye, {@tester}")
    :quests(word) => views.quest_list(story.book, word)
    :characters => {
      all = database.state().character_names()
      reply.ok(all.size.with_noun("character", "characters"), all.map(name => "{name}"))
    }
    :create(name) => {
      state.change((draft, now) => draft.create(name, now))
      reply.ok("created {name}")
    }
    :delete(name) => {
      state.change((draft, _) => draft.delete(name))
      reply.ok("deleted {name}")
    }
    :select(name) => @select(name)
    :jump(quest, choices) => @plan(story, quest, choices, is_rebuild: false)
    :rebuild(quest, choices) => @plan(story, quest, choices, is_rebuild: true)
    :answer(number) => @answer(story, number)
    :answer_any => {
      some(:fork(plan, _)) = @proposal else fail Refusal(:usage, "there's no fork to choose at")
      @offer(story.book, :ready(plan))
    }
    :confirm => @confirm()
    :cancel => {
      @proposal = none
      reply.ok("nothing was changed")
    }
    :undo(quest) => @undo(story.book, quest)
    :show => views.character(story.book, database.state(), @selected())
    :checkpoints => views.checkpoint_list(database.state(), @selected())
    :restore(number, anyway) => @restore(story.book, number, anyway)
    :forget(number) => {
      name = @selected()
      state.change((draft, _) => draft.forget(name, number))
      reply.ok("forgot checkpoint {number}")
    }
  }
}

spec fn is_typed_as(goal: Goal, quest: Str, choices: [Text]) -> Bool {
  Mark.parse(quest) == goal.quest
    and goal.choices.size == choices.size
    and every i, word in choices { Mark.parse(word) == goal.choices[i] }
}

fn Session.selected(self) -> Name {
  @character else fail Refusal(:usage, "SELECT a character first")
}

fn Session.select(edit self, name: Name) -> Text {
  _ = database.state().character(name)
  @character = name
  @proposal = none
  reply.ok("selected {name}")
}

// Carries out a JUMP or a REBUILD.
fn Session.plan(edit self, story: Planner, quest: Str, choices: [Text], is_rebuild: Bool) -> Text {
  name = @selected()
  goal = find_goal(story.book, quest, choices)
  before = database.state().character(name).sheet
  proposal = cores.compute(() => {
    if is_rebuild {
      story.rebuild(before, goal)
    } else {
      story.propose(Origin.of_jump(before), goal)
    }
  }) catch refusal {
    fail views.refused_plan(refusal, before, is_rebuild)
  }

  @offer(story.book, proposal else fail planner.gave_up())
}

// If the answer leads nowhere, the question stays open.
fn Session.answer(edit self, story: Planner, number: Int) -> Text {
  question = @proposal else fail planner.no_question()
  proposal = cores.compute(() => story.answer(question, number)) else fail planner.gave_up()
  @offer(story.book, proposal)
}

fn Session.offer(edit self, book: Book, take proposal: Proposal) -> Text {
  text = views.proposal(book, @selected(), proposal)
  @proposal = proposal
  text
}

fn Session.confirm(edit self) -> Text {
  some(:ready(plan)) = @proposal else fail Refusal(:usage, "there's no preview to confirm")
  name = @selected()
  saved = save_plan(name, plan, @tester)
  text = views.confirmed(name, plan.goal.quest, saved)
  @proposal = none
  text
}

// The store makes each change in a task of its own, where the connection's claim can't follow it.
// So that claim stops at this function.
pub fn save_plan(name: Name, plan: Plan, tester: Str) -> Saved {
  claim before State.confirm(_, saved_for, saved, _, _) {
    saved_for == name and identical(saved, plan)
  }

  claim if succeeds { State.confirm returned result }

  state.change((draft, now) => draft.confirm(name, plan, tester, now))
}

fn Session.undo(edit self, book: Book, quest: Str) -> Text {
  name = @selected()
  named = parse_mark(quest)
  undone = state.change((draft, now) => draft.undo(book, name, named, @tester, now)) catch refusal {
    fail views.suggesting_rebuild(refusal)
  }

  @proposal = none
  views.undone(name, undone)
}

fn Session.restore(edit self, book: Book, number: Int, anyway: Bool) -> Text {
  name = @selected()
  restored = state.change((draft, now) => draft.restore(book, name, number, @tester, now, anyway))
  @proposal = none
  views.restored(name, number, restored)
}

fn find_goal(book: Book, quest: Str, choices: [Text]) -> Goal {
  if choices.size > max_choices { fail Refusal(:usage, "state at most {max_choices} choices") }
  Goal { quest: find_mark(book, quest), choices: choices.map(word => find_mark(book, word)) }
}

fn find_mark(book: Book, word: Str) -> Mark {
  mark = parse_mark(word)
  if not book.defines(mark) { fail Refusal(:missing, "{mark} isn't among the QUESTS") }
  mark
}

fn parse_mark(word: Str) -> Mark {
  Mark.parse(word) else fail Refusal(:usage, "write each as quest or quest:option")
}
