// Words the replies that show something.
import unicode
import ./losses { losses }
import ./names { Name }
import ./plans { Plan }
import ./proposals { Conflict, Proposal }
import ./quests { Book, Mark, Step }
import ./reply { Refusal }
import ./search/forks { Fork }
import ./sheets { Sheet }
import ./state { CheckpointNumber, Restored, Saved, State, Undone }

pub fn quest_list(book: Book, word: Str) -> Text {
  wanted = unicode.fold_full(word)
  var lines = List<Text>()
  for name, quest in book.quests {
    options = quest.steps.filter_map(step => step.option).map(option => "{option}")
    suffix = if options.is_empty() { "" } else { ":{options.join("|")}" }
    line: Text = "{name}{suffix}  {quest.title}".trim_end()
    texts = [line] + quest.steps.map(step => "{step}")
    if texts.any(text => unicode.fold_full(text).contains(wanted)) { lines.push(line) }
  }

  reply.ok(lines.size.with_noun("quest", "quests"), lines)
}

pub fn proposal(book: Book, name: Name, shown: Proposal) -> Text {
  match shown {
    :ready(plan) => preview(book, name, plan)
    :fork(_, fork) => fork_question(book, fork)
    :conflict(conflict) => conflict_question(book, conflict)
  }
}

fn preview(book: Book, name: Name, plan: Plan) -> Text {
  plays = plan.steps.map(step => "play {titled(book, step)}")
  amounts = changed_amounts(plan.origin.before, plan.after)
  offer = "{name} can play {plan.goal.quest}; CONFIRM or CANCEL"
  rebuild = plan.origin.rebuild else {
    count = plan.steps.size.with_noun("quest", "quests")
    return reply.ok("preview: after {count}, {offer}", plays + amounts)
  }

  var undos = List<Text>(), swaps = List<Text>()
  for loss in losses(book, plan.origin.before.history, plan.after.history) {
    if loss.replacement is some(replacement) {
      swaps.push("swap {loss.step} for {replacement}")
    } else {
      undos.push("undo {loss.step}")
    }
  }

  var lines = undos + plays + swaps + amounts
  if not rebuild.is_certain { lines.push("the search gave up on keeping more") }
  kept = rebuild.kept.history.size.with_noun("quest", "quests")
  reply.ok("preview: keeping {kept} and playing {plan.steps.size.with_commas()}, {offer}", lines)
}

fn fork_question(book: Book, fork: Fork) -> Text {
  var lines: List<Text> = ["1 {titled(book, fork.taken)}"]
  for i, alternative in fork.alternatives {
    lines.push("{i + 2} {titled(book, alternative.step)}{doubt(alternative.is_certain)}")
  }

  reply.ask("which of these exclusive branches? ANSWER a number, or any", lines)
}

fn conflict_question(book: Book, conflict: Conflict) -> Text {
  var lines = List<Text>()
  for i, each in conflict.suspects {
    lines.push("{i + 1} without {titled(book, each.choice)}{doubt(each.is_certain)}")
  }

  question = if could_rebuild(conflict.origin.before, conflict.origin.is_rebuild()) {
    "no legal history from here has all those choices; which can go? ANSWER a number, CANCEL, or try REBUILD"
  } else {
    "no legal history has all those choices; which can go? ANSWER a number, or CANCEL"
  }

  reply.ask(question, lines)
}

// A jump only rules out the histories that continue the character's own, so REBUILD is suggested
// once it has done any quest.
fn could_rebuild(before: Sheet, is_rebuild: Bool) -> Bool {
  not is_rebuild and not before.history.is_empty()
}

pub fn refused_plan(refusal: Refusal, before: Sheet, is_rebuild: Bool) -> Refusal {
  if could_rebuild(before, is_rebuild) { suggesting_rebuild(refusal) } else { refusal }
}

pub fn suggesting_rebuild(refusal: Refusal) -> Refusal {
  if refusal.code is not :outdated | :impossible { return refusal }
  Refusal(refusal.code, "{refusal.message}; try REBUILD")
}

fn doubt(is_certain: Bool) -> Text {
  if is_certain { "" } else { "  [the search gave up on this one]" }
}

pub fn confirmed(name: Name, quest: Mark, saved: Saved) -> Text {
  numbers = if saved.start is some(kept) {
    "checkpoints {saved.backup} (before) and {kept} (kept)"
  } else {
    "checkpoint {saved.backup}"
  }

  reply.ok("{name} can play {quest}; saved {numbers}")
}

pub fn restored(name: Name, number: CheckpointNumber, outcome: Restored) -> Text {
  lines: List<Text> = if outcome.is_outdated { ["{name} is outdated; try REBUILD"] } else { [] }
  suffix = if outcome.added is some(added) { "; saved checkpoint {added}" } else { "" }
  reply.ok("{name} is back at checkpoint {number}{suffix}", lines)
}

pub fn undone(name: Name, outcome: Undone) -> Text {
  Undone { undo, saved } = outcome
  var lines = changed_amounts(undo.before, undo.after)
  if saved.start is some(number) {
    lines.push("also saved checkpoint {number}, a blank one to replay {name} from")
  }

  if not undo.is_playable {
    lines.push("{undo.step} can't be played now; try JUMP or REBUILD")
  }

  reply.ok("undid {undo.step} for {name}; saved checkpoint {saved.backup}", lines)
}

// The quests below the checkpoint's line are the ones that were played from it.
pub fn character(book: Book, saved: State, name: Name) -> Text {
  found = saved.character(name)
  number = found.checkpoint else return reply.ok("{name} has done nothing yet")
  sheet = found.sheet
  earlier = saved.checkpoint(name, number).sheet
  var lines = sheet.history.map(step => "done {titled(book, step)}")
  lines.insert(earlier.history.size, "checkpoint {number}")
  lines.append(amount_lines("item", sheet.items, sheet.items))
  lines.append(amount_lines("reputation", sheet.reputation, sheet.reputation))
  if not (earlier.replays(book) and sheet.replays(book)) {
    refusal = Refusal(:outdated, "the quests have changed, and {name} no longer replays")
    return reply.indented(lines) + refusal.reply()
  }

  reply.ok("{name} replays legally from checkpoint {number}", lines)
}

pub fn checkpoint_list(saved: State, name: Name) -> Text {
  _ = saved.character(name)
  var lines = List<Text>()
  for row in saved.checkpoints_of(name) {
    checkpoint = row.value()
    count = checkpoint.sheet.history.size.with_noun("quest", "quests")
    action = match checkpoint.occasion {
      :jump(quest) => "jumped to {quest}"
      :rebuild(quest) => "rebuilt for {quest}"
      :restore(number) => "restored checkpoint {number}"
      :undo(step) => "undid {step}"
      :replay(step) => "replayed the history without {step}"
    }

    when = "before {checkpoint.tester} {action} at {checkpoint.saved}"
    lines.push("{row.key().1}  {count} done, {when}")
  }

  reply.ok(lines.size.with_noun("checkpoint", "checkpoints"), lines)
}

// A saved step may have no title, if its quest has since been removed.
fn titled(book: Book, step: Step) -> Text {
  "{step}  {book.quests.get(step.quest)?.title else ""}".trim_end()
}

fn changed_amounts(before: Sheet, after: Sheet) -> List<Text> {
  amount_lines("item", before.items, after.items)
    + amount_lines("reputation", before.reputation, after.reputation)
}

fn amount_lines(kind: Str, before: Map<Name, Int>, after: Map<Name, Int>) -> List<Text> {
  // After a rebuild or an undo, the new history may never mention something that the character had.
  var amounts = copy after
  for name, previous in before {
    if previous != 0 and not after.has(name) { amounts[name] = 0 }
  }

  amounts.entry_list().sorted_by(entry => entry.key).map(entry => {
    previous = before.get(entry.key) else 0
    suffix = if entry.value == previous { "" } else { " (was {previous})" }
    "{kind} {entry.key} {entry.value}{suffix}"
  })
}
