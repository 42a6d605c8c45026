// A plain model of the console, for main.tests. It learns each history from the text of a preview,
// replays it by the rules in stories.tests, and says exactly what the other replies have to be.
import random { Rng }
import server/scenarios { write_bytes }
import ./drawing
import ./samples { mark }
import ./stories { Player, Story, Way }

// One name begins with the other, as the keys of their checkpoints then do.
const names: List<Text> = ["hero", "hero2"]

pub const which_can_go =
  "ASK no legal history has all those choices; which can go? ANSWER a number, or CANCEL"

pub const which_can_go_from_here = "ASK no legal history from here has all those choices; which can go? ANSWER a number, CANCEL, or try REBUILD"

// The player has the amounts that the history gave when it was played, which may be before a patch.
data Progress { history: List<Text> = [], player: Player = Player {} }

fn Progress.is_like(self, other: Progress) -> Bool {
  @history == other.history
    and without_zeros(@player.items) == without_zeros(other.player.items)
    and without_zeros(@player.reputation) == without_zeros(other.player.reputation)
}

fn without_zeros(take counts: Map<Text, Int>) -> Map<Text, Int> {
  counts.retain((_, count) => count != 0)
  counts
}

data Character {
  progress: Progress = Progress {},
  checkpoint: Int? = none,
  checkpoints: Map<Int, Progress> = Map(),
  checkpoints_made: Int = 0,
}

fn Character.save(edit self) -> Int {
  @checkpoints_made += 1
  @checkpoints[@checkpoints_made] = @progress
  @checkpoints_made
}

data Preview { verb: Text, quest: Text, before: Progress, kept: Progress, after: Progress }

data Tester { connection: Text, selected: Text? = none, preview: Preview? = none }

pub type Model { story: Story, ways: List<Way>, characters: Map<Text, Character> = Map() }

// Sends a line on the named connection, which stays open, and returns the reply.
pub fn send(connection: Str, line: [u8]) -> Text {
  write_bytes(connection, concat([line, "\n"]), 10s).bytes().utf8_lossy().trim_end()
}

// The testers mina and jun take turns at random, and an auditor looks after each turn. They take
// as many again after each patch.
pub fn compare(edit rng: Rng, story: Story, turns: Int, patches: Int = 0) {
  var model = Model { story, ways: story.ways() }
  var testers = [Tester { connection: "mina" }, Tester { connection: "jun" }]
  for name in names { model.create(testers[0], name) }
  for edit tester in testers { model.select(edit tester, names[rng.below(2)]) }
  for round in 0..=patches {
    if round > 0 {
      model.patch(edit rng)
      for edit tester in testers { model.select(edit tester, names[rng.below(2)]) }
    }

    for _ in 0..turns {
      at = rng.below(2)
      model.take_turn(edit rng, edit testers[at])
      for name in names { model.audit(name) }
    }
  }

  if patches > 0 {
    for name in names { model.visit_checkpoints(edit testers[0], name) }
  }
}

// Restarts the server on a story that has changed in a few places.
fn Model.patch(edit self, edit rng: Rng) {
  for _ in 0..3 { @story = drawing.patched(edit rng, @story) }
  @ways = @story.ways()
  scenarios.power_loss()
  scenarios.write_file("quests.json", @story.file())
  scenarios.start([])
  for (connection, tester) in [("mina", "mina"), ("jun", "jun"), ("auditor", "mina")] {
    scenarios.close(connection)
    expect send(connection, "LOGIN token-of-tester-{tester}") == "OK hello, {tester}"
  }
}

// Whatever has been patched, the character can get back exactly what each checkpoint holds.
fn Model.visit_checkpoints(edit self, edit tester: Tester, name: Text) {
  @select(edit tester, name)
  for number in (@characters.get(name) else return).checkpoints.keys() {
    for anyway in [false, true] { @restore(edit tester, number, anyway) }
    @audit(name)
  }
}

fn Model.take_turn(edit self, edit rng: Rng, edit tester: Tester) {
  (name, number) = (names[rng.below(2)], 1 + rng.below(3))
  match rng.below(if tester.preview is none { 23 } else { 37 }) {
    0 | 1 => @create(tester, name)
    2 => @delete(tester, name)
    3 | 4 => @select(edit tester, name)
    5 => @select(edit tester, "nobody")
    6 | 7 => @restore(edit tester, number, anyway: rng.below(2) == 0)
    8 => @forget(tester, number)
    9 => {
      tester.expect_reply("CANCEL", "OK")
      tester.preview = none
    }
    10..=14 => @jump(edit rng, edit tester, "JUMP")
    15..=17 => @jump(edit rng, edit tester, "REBUILD")
    18..=21 => @undo(edit rng, edit tester)
    else => @confirm(edit tester)
  }
}

fn Tester.expect_reply(self, line: Str, start: Str) {
  expect send(@connection, line).first_bytes(start.size) == start
}

fn Tester.expect_outdated(self, line: Str, advice: Str) {
  refusal = send(@connection, line)
  expect refusal.starts_with("ERR outdated") and refusal.ends_with(advice)
}

fn Model.create(edit self, tester: Tester, name: Text) {
  if @characters.has(name) { return tester.expect_reply("CREATE {name}", "ERR exists") }
  tester.expect_reply("CREATE {name}", "OK")
  @characters[name] = Character {}
}

fn Model.delete(edit self, tester: Tester, name: Text) {
  existed = @characters.swap_remove(name) is not none
  tester.expect_reply("DELETE {name}", if existed { "OK" } else { "ERR missing" })
}

fn Model.select(self, edit tester: Tester, name: Text) {
  exists = @characters.has(name)
  tester.expect_reply("SELECT {name}", if exists { "OK" } else { "ERR missing" })
  tester.selected = if exists { name } else { none }
  tester.preview = none
}

fn Model.restore(edit self, edit tester: Tester, number: Int, anyway: Bool) {
  line = "RESTORE {number}{if anyway { " anyway" } else { "" }}"
  name = tester.selected else return tester.expect_reply(line, "ERR usage")
  saved = @characters.get(name)?.checkpoints.get(number)
    else return tester.expect_reply(line, "ERR missing")
  is_outdated = @is_outdated(saved)
  if is_outdated and not anyway {
    return tester.expect_outdated(line, "; try RESTORE {number} anyway")
  }

  edit character = @characters[name]
  is_held = character.checkpoints.any((_, each) => each.is_like(character.progress))
  warning = if is_outdated { "  {name} is outdated; try REBUILD\n" } else { "" }
  suffix = if is_held { "" } else { "; saved checkpoint {character.save()}" }
  expect send(tester.connection, line)
    == "{warning}OK {name} is back at checkpoint {number}{suffix}"
  character.progress = saved
  character.checkpoint = number
  tester.preview = none
}

fn Model.forget(edit self, tester: Tester, number: Int) {
  line = "FORGET {number}"
  name = tester.selected else return tester.expect_reply(line, "ERR usage")
  edit character = @characters.get(name) else return tester.expect_reply(line, "ERR missing")
  if character.checkpoint == number { return tester.expect_reply(line, "ERR usage") }
  tester.expect_reply(line, if character.checkpoints.has(number) { "OK" } else { "ERR missing" })
  character.checkpoints.retain((other, _) => other != number)
}

fn Model.confirm(edit self, edit tester: Tester) {
  preview = tester.preview else return tester.expect_reply("CONFIRM", "ERR usage")
  name = tester.selected else panic("a preview is for a character")
  edit character = @characters.get(name) else return tester.expect_reply("CONFIRM", "ERR missing")
  if not character.progress.is_like(preview.before) {
    advice = "so {preview.verb} again"
    return tester.expect_reply(
      "CONFIRM",
      "ERR changed: {name} has changed since the preview, {advice}",
    )
  }

  number = character.save()
  var saved: Text = "checkpoint {number}"
  if not preview.kept.is_like(preview.before) {
    character.progress = preview.kept
    saved = "checkpoints {number} (before) and {character.save()} (kept)"
  }

  expect send(tester.connection, "CONFIRM") == "OK {name} can play {preview.quest}; saved {saved}"
  character.checkpoint = character.checkpoints_made
  character.progress = preview.after
  tester.preview = none
}

// It mostly names a step that the character has played, or that step's quest.
fn Model.undo(edit self, edit rng: Rng, edit tester: Tester) {
  stray = copy @ways[rng.below(@ways.size)].name
  name = tester.selected else return tester.expect_reply("UNDO {stray}", "ERR usage")
  had = copy (@characters.get(name)
    else return tester.expect_reply("UNDO {stray}", "ERR missing")).progress
  picked = copy had.history.get(rng.below(had.history.size + 1)) else stray
  word: Text = if rng.below(2) == 0 { picked } else { picked.cut(':').0 }
  line = "UNDO {word}"
  if @is_outdated(had) { return tester.expect_outdated(line, "; try REBUILD") }
  step = had.history.first_where(each => each == word or each.cut(':').0 == word)
    else return tester.expect_reply(line, "ERR missing")
  rest = had.history.filter(each => each != step)
  (player, played) = @story.play(rest.map(each => mark(each)))
  if played < rest.size { return tester.expect_reply(line, "ERR impossible") }

  var details = amounts(had.player, player)
  starts = @characters[name].checkpoints.filter_map((number, each) => {
    is_beginning = rest.first_items(each.history.size) == each.history
    if is_beginning and not @is_outdated(each) { number } else { none }
  })

  edit character = @characters[name]
  number = character.save()
  character.checkpoint = starts.max()
  if character.checkpoint is none and not rest.is_empty() {
    character.progress = Progress {}
    character.checkpoint = character.save()
    details.add("  also saved checkpoint {number + 1}, a blank one to replay {name} from\n")
  }

  if not @ways.any(way => way.name == step and player.may_play(way)) {
    details.add("  {step} can't be played now; try JUMP or REBUILD\n")
  }

  expect send(tester.connection, line)
    == "{details}OK undid {step} for {name}; saved checkpoint {number}"
  character.progress = Progress { history: rest, player }
  tester.preview = none
}

// Answers by what the questions' lines say, and checks that the preview has all that was picked.
fn Model.jump(self, edit rng: Rng, edit tester: Tester, verb: Str) {
  quest = @ways[rng.below(@ways.size)].quest
  var choices = List.filled_by(rng.below(5), _ => "{@ways[rng.below(@ways.size)].name}")
  line = "{verb} {quest} {choices.join(" ")}"
  tester.preview = none
  name = tester.selected else return tester.expect_reply(line, "ERR usage")
  had = (@characters.get(name) else return tester.expect_reply(line, "ERR missing")).progress
  if verb == "JUMP" and @is_outdated(had) { return tester.expect_outdated(line, "; try REBUILD") }

  could_rebuild = verb == "JUMP" and not had.history.is_empty()
  var shown = send(tester.connection, line)
  if shown.starts_with("ERR impossible") {
    expect shown.ends_with("; try REBUILD") == could_rebuild
    return tester.expect_reply("{verb} {quest}", "ERR impossible")
  }

  while shown.contains("\nASK") {
    tester.expect_reply("CONFIRM", "ERR usage")
    lines = shown.lines().map(each => "{each}")
    shown = match lines[rng.below(lines.size - 1)].words().list()[..] {
      [number, "without", choice] => {
        if shown.ends_with(which_can_go) { @expect_no_history(name, quest, choices) }
        expect shown.ends_with(if could_rebuild { which_can_go_from_here } else { which_can_go })
        choices.retain(each => each != choice)
        send(tester.connection, "ANSWER {number}")
      }
      [number, branch] => {
        choices.push(branch)
        is_any = number == "1" and rng.below(2) == 0
        send(tester.connection, "ANSWER {if is_any { "any" } else { number }}")
      }
      else => panic("that isn't an answer")
    }
  }

  steps = shown.lines().filter_map(each => each.strip_prefix("  play ")).map(step => "{step}")
  said_to_keep = shown.cut_text("OK preview: keeping ").1?.cut(' ').0.to_int()
  kept = had.history[..said_to_keep else had.history.size]
  after = kept + steps
  player = @replay(after).player
  expect choices.all(choice => player.done.has(choice))
  expect @ways.any(way => way.quest == quest and player.may_play(way))

  var undone = List<Text>(), swaps = List<Text>()
  for former in had.history.filter(step => not after.has(step)) {
    if after.first_where(step => @story.displaces(mark(step), mark(former))) is some(step) {
      swaps.push("{former} for {step}")
    } else {
      undone.push(former)
    }
  }

  summary = if verb == "JUMP" {
    "after {steps.size.with_noun("quest", "quests")}"
  } else {
    "keeping {kept.size.with_noun("quest", "quests")} and playing {steps.size}"
  }

  expect shown
    == listing("undo", undone)
      + listing("play", steps)
      + listing("swap", swaps)
      + amounts(had.player, player)
      + "OK preview: {summary}, {name} can play {quest}; CONFIRM or CANCEL"
  tester.preview = Preview { verb, quest, before: had, kept: @replay(kept), after: @replay(after) }
}

// A tester who's told that no legal history has the choices mustn't be able to rebuild one.
fn Model.expect_no_history(self, name: Text, quest: Str, choices: [Text]) {
  var auditor = Tester { connection: "auditor" }
  @select(edit auditor, name)
  expect send("auditor", "REBUILD {quest} {choices.join(" ")}").ends_with(which_can_go)
}

fn Model.audit(self, name: Text) {
  var auditor = Tester { connection: "auditor" }
  @select(edit auditor, name)
  character = @characters.get(name) else return
  listed = send("auditor", "CHECKPOINTS").lines().map(line => "{line.cut_text(" quest").0}")
  expect listed[..listed.size - 1]
    == character.checkpoints.map((number, each) => "  {number}  {each.history.size}")

  number =
    character.checkpoint else return auditor.expect_reply("SHOW", "OK {name} has done nothing")
  (earlier, now) = (character.checkpoints[number], character.progress)
  verdict = if @is_outdated(earlier) or @is_outdated(now) {
    "ERR outdated: the quests have changed, and {name} no longer replays"
  } else {
    "OK {name} replays legally from checkpoint {number}"
  }

  expect send("auditor", "SHOW")
    == listing("done", earlier.history)
      + "  checkpoint {number}\n"
      + listing("done", now.history[earlier.history.size..])
      + amounts(now.player, now.player)
      + verdict
}

fn Model.is_outdated(self, saved: Progress) -> Bool {
  (player, played) = @story.play(saved.history.map(each => mark(each)))
  not saved.is_like(Progress { history: saved.history[..played], player })
}

fn Model.replay(self, history: [Text]) -> Progress {
  var player = Player {}
  for step in history {
    way = @ways.first_where(each => each.name == step) else panic("the story has no such step")
    expect player.may_play(way)
    player.play(way)
  }

  Progress { history, player }
}

fn listing(verb: Str, steps: [Text]) -> Text { steps.map(step => "  {verb} {step}\n").join("") }

fn amounts(was: Player, now: Player) -> Text {
  items = names_shown(was.items, now.items)
    .map(item => amount("item {item}", was.count(item), now.count(item)))
  factions = names_shown(was.reputation, now.reputation)
    .map(name => amount("reputation {name}", was.standing(name), now.standing(name)))
  (items + factions).join("")
}

// All that the history mentions, and whatever else has fallen to 0.
fn names_shown(was: Map<Text, Int>, now: Map<Text, Int>) -> List<Text> {
  (now.keys() + was.keys().filter(name => was[name] != 0 and not now.has(name))).sorted()
}

fn amount(label: Str, was: Int, now: Int) -> Text {
  if was == now { "  {label} {now}\n" } else { "  {label} {now} (was {was})\n" }
}
