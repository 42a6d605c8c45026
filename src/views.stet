// Words the replies that show something.
import unicode
import ./names { Name }
import ./planner { Proposal, Spare }
import ./plans { Plan }
import ./quests { Book, Step }
import ./reply { Refusal }
import ./search/forks { Fork }
import ./state { State }

pub fn quest_list(book: Book, word: Str) -> Text {
  wanted = unicode.fold_full(word)
  var lines = List<Text>()
  for name, quest in book.quests {
    options = quest.steps.filter_map(step => step.option).map(option => "{option}")
    suffix = if options.is_empty() { "" } else { ":{options.join("|")}" }
    line: Text = "{name}{suffix}  {quest.title}".trim_end()
    texts = [line] + quest.steps.map(step => "{step}")
    if texts.any(text => unicode.fold_full(text).contains(wanted)) { lines.push(line) }
  }

  reply.ok(lines.size.with_noun("quest", "quests"), lines)
}

pub fn proposal(book: Book, name: Name, shown: Proposal) -> Text {
  match shown {
    :ready(plan) => preview(book, name, plan)
    :fork(_, fork) => fork_question(book, fork)
    :conflict(conflict) => conflict_question(book, conflict.spare)
  }
}

fn preview(book: Book, name: Name, plan: Plan) -> Text {
  lines = plan.steps.map(step => "play {titled(book, step)}")
    + amount_lines("item", plan.before.items, plan.after.items)
    + amount_lines("reputation", plan.before.reputation, plan.after.reputation)
  count = plan.steps.size.with_noun("quest", "quests")
  reply.ok("preview: after {count}, {name} can play {plan.goal.quest}; CONFIRM or CANCEL", lines)
}

fn fork_question(book: Book, fork: Fork) -> Text {
  var lines: List<Text> = ["1 {titled(book, fork.taken)}"]
  for i, alternative in fork.alternatives {
    lines.push("{i + 2} {titled(book, alternative.step)}{doubt(alternative.is_certain)}")
  }

  reply.ask("which of these exclusive branches? ANSWER a number, or any", lines)
}

fn conflict_question(book: Book, spare: [Spare]) -> Text {
  var lines = List<Text>()
  for i, each in spare {
    lines.push("{i + 1} without {titled(book, each.choice)}{doubt(each.is_certain)}")
  }

  reply.ask(
    "no legal history has all those choices; which can go? ANSWER a number, or CANCEL",
    lines,
  )
}

fn doubt(is_certain: Bool) -> Text {
  if is_certain { "" } else { "  [the search gave up on this one]" }
}

// The quests below the checkpoint's line are the ones that were played from it.
pub fn character(book: Book, saved: State, name: Name) -> Text {
  found = saved.character(name)
  number = found.checkpoint else return reply.ok("{name} has done nothing yet")
  sheet = found.sheet
  earlier = saved.checkpoint(name, number).sheet
  var lines = sheet.history.map(step => "done {titled(book, step)}")
  lines.insert(earlier.history.size, "checkpoint {number}")
  lines.append(amount_lines("item", sheet.items, sheet.items))
  lines.append(amount_lines("reputation", sheet.reputation, sheet.reputation))
  if not (earlier.replays(book) and sheet.replays(book)) {
    refusal = Refusal(:outdated, "the quests have changed, and {name} no longer replays")
    return reply.indented(lines) + refusal.reply()
  }

  reply.ok("{name} replays legally from checkpoint {number}", lines)
}

pub fn checkpoint_list(saved: State, name: Name) -> Text {
  _ = saved.character(name)
  var lines = List<Text>()
  for row in saved.checkpoints_of(name) {
    checkpoint = row.value()
    count = checkpoint.sheet.history.size.with_noun("quest", "quests")
    action = match checkpoint.occasion {
      :jump(quest) => "jumped to {quest}"
      :rebuild(quest) => "rebuilt for {quest}"
      :restore(number) => "restored checkpoint {number}"
    }

    when = "before {checkpoint.tester} {action} at {checkpoint.saved}"
    lines.push("{row.key().1}  {count} done, {when}")
  }

  reply.ok(lines.size.with_noun("checkpoint", "checkpoints"), lines)
}

// A saved step may have no title, if its quest has since been removed.
fn titled(book: Book, step: Step) -> Text {
  "{step}  {book.quests.get(step.quest)?.title else ""}".trim_end()
}

fn amount_lines(kind: Str, before: Map<Name, Int>, after: Map<Name, Int>) -> List<Text> {
  after.entry_list().sorted_by(entry => entry.key).map(entry => {
    previous = before.get(entry.key) else 0
    suffix = if entry.value == previous { "" } else { " (was {previous})" }
    "{kind} {entry.key} {entry.value}{suffix}"
  })
}
