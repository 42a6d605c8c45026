// These tests run the real main on a simulated network, disk and clock.
import random
import tasks
import server/scenarios { power_loss, set_disk_fault, start, write_bytes, write_file }
import ./console_model { send }
import ./drawing
import ./samples
import ./scenes/helpers {
  forger, history_seen_by, no_character, no_preview, patch_story, played, prepare, preview, rebel,
  restart, seller, send_despite_faults, sign_in, untouched, with_hero, with_prepared, with_server,
}

with scenarios

test "an unknown field stops the server and is named, whatever the environment holds" {
  (was, misspelled, field) = each(
    (`"excludes"`, `"exclude"`, "exclude isn't"),
    (`"sell", "gives"`, `"sell", "give"`, "give isn't"),
    (`"after_any"`, `"선행 임무"`, "선행 임무"),
    (`"quests"`, `"$schema": "", "quests"`, "$schema"),
  )
  with_server(() => {
    power_loss()
    write_file("quests.json", samples.demo_file.replace(was, misspelled))
    since = scenarios.checkpoint()
    start([each("STET_UNKNOWN_KEYS=warn", "UNRELATED=1")])
    expect since.exit_codes() == [2]
    expect since.log_lines().any(line => line.contains(field))
    expect not since.was_logged("STET_UNKNOWN_KEYS")
  })
}

test "definitions that are missing, or aren't JSON, stop the server" {
  with_server(() => {
    power_loss()
    scenarios.remove_file("quests.json")
    if each(true, false) { write_file("quests.json", samples.demo_file[..100]) }
    since = scenarios.checkpoint()
    start([])
    expect since.exit_codes() == [2] and since.was_logged("quests.json")
  })
}

test "a character survives a power failure" {
  with_server(() => {
    expect send("mina", "CREATE 홍길동") == "OK created 홍길동"
    power_loss()
    start([])
    sign_in("after", "mina")
    expect send("after", "characters") == "  홍길동\nOK 1 character"
  })
}

test "Hangul that's sent as separate letters names the same character" {
  with_server(() => {
    expect send("mina", "CREATE 한") == "OK created 한"
    expect send("mina", "CREATE \u{1112}\u{1161}\u{11ab}").starts_with("ERR exists")
  })
}

test "when two testers create the same character at once, one is refused" {
  with_server(() => {
    replies = simulate(only: [], () => tasks.map(["mina", "joon"], who => send(who, "CREATE hero")))
    expect replies.sorted() == ["ERR exists: there's already a character hero", "OK created hero"]
  })
}

test "nothing runs without a good token" {
  with_server(() => {
    first_line = each("CREATE hero", "LOGIN token-of-tester-nobody", "LOGIN", "")
    response = write_bytes("stranger", "{first_line}\nCREATE hero\n", 10s)
    expect response.bytes().starts_with("ERR denied") and response.is_closed()
    expect send("mina", "CHARACTERS") == "OK 0 characters"
  })
}

test "a tester's typing mistake doesn't end the session, and QUIT does" {
  with_server(() => {
    expect send("mina", each("CRAETE hero", "CREATE", "CREATE a:b")).starts_with("ERR usage")

    // This is 한 in code page 949, as Korean Windows sends it.
    expect write_bytes("mina", [0xc7, 0xd1, '\n'], 1s).bytes()
      == "ERR usage: set your terminal to UTF-8\n"
    expect send("mina", "\r\nhelp\r").starts_with("  QUESTS")
    expect write_bytes("mina", "QUIT\n", 1s).is_closed()
  })
}

test "quests are found by their name or their title" {
  with_server(() => {
    expect send("mina", "QUESTS").ends_with("OK 14 quests")
    expect send("mina", "QUESTS {each("옥새", "SEAL")}") == """
        lost-seal  사라진 옥새 (The lost seal)
        seal-fate:return|sell  옥새의 운명 (The seal's fate)
      OK 2 quests
      """
  })
}

test "a quest is found once by any of its options, in any case" {
  with_server(() => {
    expect send("mina", "QUESTS {each("spy:hand-over", "SPY:HAND", "spy:spare", "spy")}")
      == "  spy:spare|hand-over  붙잡힌 첩자 (The captured spy)\nOK 1 quest"
    expect send("mina", "QUESTS spy:sell") == "OK 0 quests"
  })
}

test "after a mistyped SELECT, nothing falls on the last character" {
  with_hero(() => {
    preview("mina", "herbs")
    (line, refusal) = each(
      (concat(["SELECT min ji"]), "HELP lists the commands and their arguments"),
      (concat(["select"]), "HELP lists the commands and their arguments"),
      (concat(["SELECT ", [0xc8, 0xab, 0xb1, 0xe6, 0xb5, 0xbf]]), "set your terminal to UTF-8"),
    )
    expect send("mina", line) == "ERR usage: {refusal}"
    expect send("mina", "CONFIRM") == no_preview
    expect send("mina", "JUMP herbs") == no_character
    expect send("mina", "SELECT hero") == "OK selected hero"
    expect send("mina", "SHOW") == untouched
  })
}

test "a SELECT with a full-width space in code page 949 leaves nothing selected" {
  with_hero(() => {
    preview("mina", "herbs")
    space: [u8; 2] = [0xa1, 0xa1]
    line = each(concat(["SELECT", space, "other"]), concat([space, "SELECT other"]))
    expect send("mina", line) == "ERR usage: set your terminal to UTF-8"
    expect send("mina", "CONFIRM") == no_preview
    expect send("mina", "JUMP herbs") == no_character
  })
}

test "a SELECT after a byte order mark, in full width or run into a name leaves nothing selected" {
  with_hero(() => {
    preview("mina", "herbs")
    line = each("\u{feff}SELECT minji", "ＳＥＬＥＣＴ\u{3000}ｍｉｎｊｉ", "SELECT민지")
    expect send("mina", line) == "ERR usage: HELP lists the commands and their arguments"
    expect send("mina", "CONFIRM") == no_preview
    expect send("mina", "JUMP herbs") == no_character
  })
}

test "after a bare JUMP, the preview from before it can't be confirmed" {
  with_hero(() => {
    preview("mina", "herbs")
    expect send("mina", "JUMP") == "ERR usage: HELP lists the commands and their arguments"
    expect send("mina", "CONFIRM") == no_preview
    expect send("mina", "SHOW") == untouched
  })
}

test "a preview outlasts a mistake in another command" {
  with_hero(() => {
    preview("mina", "herbs")
    expect send("mina", "SHOW me") == "ERR usage: HELP lists the commands and their arguments"
    expect send("mina", "CONFIRM") == "OK hero can play herbs; saved checkpoint 1"
    expect send("mina", "SHOW").contains("done arrival")
  })
}

test "a SELECT that's too long to read ends the connection before the next line runs" {
  with_hero(() => {
    preview("mina", "herbs")
    response = write_bytes("mina", "SELECT {"x".repeat(64 << 10)}\nCONFIRM\n", 10s)
    expect response.bytes() == "ERR usage: the line is too long\n" and response.is_closed()
    expect send("joon", "SHOW") == untouched
  })
}

// A line that begins with the word, in any case. What follows is mostly wrong.
fn random_line(edit rng: random.Rng, word: Str) -> List<u8> {
  spaces = [" ", " ", " ", "  ", "\t", "\u{a0}", "\u{3000}"]
  arguments = ["hero", "nobody", "herbs", "siege", "a:b:c", "7", "any", "홍길동", "\u{1b}"]
  var line = List<u8>()
  if rng.below(4) == 0 { line.extend(spaces[rng.below(spaces.size)]) }
  for byte in word.bytes {
    line.push(if rng.below(2) == 0 { byte } else { byte.lower_ascii() })
  }

  for _ in 0..rng.below(4) {
    line.extend(spaces[rng.below(spaces.size)])
    if rng.below(4) > 0 {
      line.extend(arguments[rng.below(arguments.size)])
    } else {
      line.push(u8(0x80 + rng.below(0x80)))
    }
  }

  line
}

test "a refused line drops just what its first word would have replaced" (seed: u32) {
  var rng = random.new(seed)
  others = "SHOW CREATE DELETE ANSWER CONFIRM CANCEL UNDO RESTORE FORGET HELP SELECTS JUMPS REBUILDS".words()
    .list()

  // Each opening leaves a preview or a question, and the command beside it only works while that
  // lasts.
  openings = [
    ("JUMP herbs", "CONFIRM"),
    ("JUMP siege", "ANSWER 1"),
    ("JUMP sick-child herb-market", "ANSWER 1"),
    ("REBUILD herbs", "CONFIRM"),
    ("REBUILD siege", "ANSWER 1"),
  ]

  with_hero(() => {
    for word in ["SELECT", "JUMP", "REBUILD", others[rng.below(others.size)]] {
      (opening, sequel) = openings[rng.below(openings.size)]
      for line in ["DELETE hero", "CREATE hero", "SELECT hero", opening] { _ = send("mina", line) }
      if not send("mina", random_line(edit rng, word)).starts_with("ERR") { continue }

      expect send("mina", "SHOW") == if word == "SELECT" { no_character } else { untouched }
      expect send("mina", sequel).starts_with("ERR usage")
        == (word is "SELECT" | "JUMP" | "REBUILD")
    }
  })
}

test "whatever two testers do in a drawn story, every character is what its previews said" (
  seed: u32,
) {
  var rng = random.new(seed)
  story = drawing.long_story(edit rng, 12).story
  with_server([], story.file(), () => {
    sign_in("auditor", "mina")
    console_model.compare(edit rng, story, turns: 48)
  })
}

test "through patches, characters are what their previews said, and checkpoints can be got back" (
  seed: u32,
) {
  var rng = random.new(seed)
  story = drawing.long_story(edit rng, 12).story
  with_server([], story.file(), () => {
    sign_in("auditor", "mina")
    console_model.compare(edit rng, story, turns: 16, patches: 2)
  })
}

const seller_history = "arrival rat-cellar herbs sick-child lost-seal seal-fate:sell"

test "UNDO takes out one quest, and a checkpoint holds what the character had" {
  with_prepared(seller, () => {
    expect send("mina", "HELP").contains("  UNDO quest")
    expect send("mina", "UNDO rat-cellar") == """
        item coin 80 (was 95)
        item ginseng 0
        item jade-seal 0
        reputation court -10
        reputation villagers 20 (was 25)
      OK undid rat-cellar for hero; saved checkpoint 2
      """

    restart()
    expect send("mina", "SHOW").ends_with("OK hero replays legally from checkpoint 1")
    expect history_seen_by("mina") == "arrival herbs sick-child lost-seal seal-fate:sell"
    expect send("mina", "CHECKPOINTS")
      .contains("\n  2  6 quests done, before mina undid rat-cellar at ")
    expect send("mina", "JUMP rat-cellar").contains("OK preview: after 0 quests")
    expect send("mina", "RESTORE 2") == "OK hero is back at checkpoint 2; saved checkpoint 3"
    expect history_seen_by("mina") == seller_history
    expect send("mina", "SHOW").contains("  item coin 95\n")
  })
}

test "a choice is undone by its quest or its option, and can then be made the other way" {
  with_prepared(seller, () => {
    expect send("mina", each("undo seal-fate", "UNDO seal-fate:sell")) == """
        item coin 35 (was 95)
        item ginseng 0
        item jade-seal 1 (was 0)
        reputation court 0 (was -10)
        reputation villagers 25
      OK undid seal-fate:sell for hero; saved checkpoint 2
      """
    expect send("mina", "CHECKPOINTS").contains("before mina undid seal-fate:sell at ")
    expect played(send("mina", "JUMP join-guard")) == "seal-fate:return"
  })
}

test "one quest can be undone after another, but not twice" {
  with_prepared(seller, () => {
    expect send("mina", "UNDO rat-cellar").ends_with("saved checkpoint 2")
    expect send("mina", "UNDO sick-child") == """
        item coin 80
        item ginseng 2 (was 0)
        item jade-seal 0
        reputation court -10
        reputation villagers 0 (was 20)
      OK undid sick-child for hero; saved checkpoint 3
      """
    expect send("mina", "UNDO sick-child") == "ERR missing: this character hasn't done sick-child"
  })
}

test "a refused UNDO saves nothing, and keeps the preview" {
  with_prepared(seller, () => {
    preview("mina", "ferry join-rebels")
    for quest in ["ferry", "seal-fate:return", "nowhere"] {
      expect send("mina", "UNDO {quest}") == "ERR missing: this character hasn't done {quest}"
    }

    for line in ["UNDO", "UNDO herbs arrival", "UNDO a:b:c"] {
      expect send("mina", line).starts_with("ERR usage")
    }

    expect send("mina", "UNDO herbs")
      == "ERR impossible: without herbs, sick-child couldn't have been played; try REBUILD"
    expect send("mina", "CHECKPOINTS").ends_with("OK 1 checkpoint")
    expect send("mina", "CONFIRM") == "OK hero can play ferry; saved checkpoint 2"

    sign_in("new", "mina")
    expect send("new", "UNDO rat-cellar") == no_character
  })
}

test "an UNDO drops its tester's preview or question, and another's can't be confirmed" {
  with_prepared(seller, () => {
    preview("joon", "ferry join-rebels")
    (goal, sequel, refusal) = each(
      ("ferry join-rebels", "CONFIRM", no_preview),
      ("siege", "ANSWER 1", "ERR usage: there's no question to answer"),
    )
    expect send("mina", "JUMP {goal}").contains(if sequel == "CONFIRM" { "OK" } else { "ASK" })
    expect send("mina", "UNDO rat-cellar").contains("OK undid")
    expect send("mina", sequel) == refusal
    expect send("joon", "CONFIRM").starts_with("ERR changed")
  })
}

test "an outdated character can't have a quest undone" {
  with_prepared(seller, () => {
    patch_story(`"coin": 20`, `"coin": 25`)
    refusal = send("mina", "UNDO {each("rat-cellar", "nowhere")}")
    expect refusal.starts_with("ERR outdated") and refusal.ends_with("; try REBUILD")
    expect history_seen_by("mina") == seller_history
    expect send("mina", "CHECKPOINTS").ends_with("OK 1 checkpoint")
  })
}

test "UNDO needs room for its checkpoint" {
  with_hero(() => {
    for _ in 0..99 { prepare("mina", "arrival") }
    prepare("mina", seller)
    expect send("mina", "UNDO ferry").starts_with("ERR missing")
    expect send("mina", "UNDO herbs").starts_with("ERR impossible")
    expect send("mina", "UNDO rat-cellar")
      == "ERR full: hero has too many checkpoints, so FORGET one"
    expect history_seen_by("mina") == seller_history
    expect send("mina", "FORGET 1") == "OK forgot checkpoint 1"
    expect send("mina", "UNDO rat-cellar").ends_with("for hero; saved checkpoint 101")
  })
}

test "a quest from before the character's checkpoint is undone, and it's replayed from an earlier one" {
  with_prepared(seller, () => {
    prepare("mina", "ferry join-rebels")
    expect send("mina", "UNDO rat-cellar").ends_with("for hero; saved checkpoint 3")
    expect send("mina", "SHOW").ends_with("OK hero replays legally from checkpoint 1")
    expect send("mina", "FORGET 1").starts_with("ERR usage")
    for number in [2, 3] { expect send("mina", "FORGET {number}").starts_with("OK") }
  })
}

test "if no checkpoint fits what's left, UNDO saves a blank one too, and needs room for both" {
  with_prepared(seller, () => {
    for _ in 0..99 { prepare("mina", "join-rebels") }
    expect send("mina", "FORGET 1") == "OK forgot checkpoint 1"
    expect send("mina", "UNDO rat-cellar")
      == "ERR full: hero needs room for two more checkpoints, so FORGET some"
    expect send("mina", "CHECKPOINTS").ends_with("OK 99 checkpoints")

    expect send("mina", "FORGET 2") == "OK forgot checkpoint 2"
    expect send("mina", "UNDO rat-cellar").ends_with("""
        also saved checkpoint 102, a blank one to replay hero from
      OK undid rat-cellar for hero; saved checkpoint 101
      """)

    restart()
    expect send("mina", "SHOW").ends_with("OK hero replays legally from checkpoint 102")
    listing = send("mina", "CHECKPOINTS").lines().map(line => "{line.cut_text(" at ").0}")
    expect listing.last_items(3) == [
      "  101  6 quests done, before mina undid rat-cellar",
      "  102  0 quests done, before mina replayed the history without rat-cellar",
      "OK 100 checkpoints",
    ]
  })
}

test "when two testers undo at once, the second is judged by what the first has left" {
  with_prepared(seller, () => {
    // The ferry can be paid for without either of these quests, but not without both.
    prepare("mina", "spy join-rebels")
    (other, refusal) = each(("seal-fate", "ERR impossible"), ("rat-cellar", "ERR missing"))
    turns = [("mina", "rat-cellar"), ("joon", other)]
    replies =
      simulate(only: [], () => tasks.map(turns, ((who, quest)) => send(who, "UNDO {quest}")))
    first = if replies[0].contains("OK undid") { 0 } else { 1 }
    expect replies[first].ends_with("saved checkpoint 3")
      and replies[1 - first].starts_with(refusal)

    left = history_seen_by("mina")
    expect left.words().count() == 7 and not left.contains(turns[first].1)
    expect send("mina", "CHECKPOINTS").ends_with("OK 3 checkpoints")
  })
}

test "when one tester undoes as another confirms, neither change is lost" {
  with_prepared(seller, () => {
    preview("joon", "ferry join-rebels")
    turns = [("mina", "UNDO rat-cellar"), ("joon", "CONFIRM")]
    replies = simulate(only: [], () => tasks.map(turns, ((who, line)) => send(who, line)))
    was_confirmed = replies[1] == "OK hero can play ferry; saved checkpoint 2"
    expect was_confirmed or replies[1].starts_with("ERR changed")
    expect replies[0].ends_with("saved checkpoint {if was_confirmed { 3 } else { 2 }}")
    expect history_seen_by("mina")
      == seller_history.replace(" rat-cellar", "") + if was_confirmed { " join-rebels" } else { "" }
  })
}

test "an UNDO that can't be saved changes nothing, and keeps the preview" {
  with_prepared(seller, () => {
    preview("mina", "ferry join-rebels")
    set_disk_fault(:full)
    expect send("mina", "UNDO rat-cellar") == "ERR down: nothing was saved, so try again later"
    set_disk_fault(:ok)
    expect send("mina", "CONFIRM") == "OK hero can play ferry; saved checkpoint 2"
  })
}

test "whatever fails, a quest is undone with all its checkpoints or not at all" {
  with_prepared(seller, () => {
    prepare("mina", "join-rebels")
    expect send("mina", "FORGET 1") == "OK forgot checkpoint 1"
    answer = send_despite_faults("UNDO rat-cellar")
    was_undone = history_seen_by("joon") != seller_history
    if answer.contains("OK undid") { expect was_undone }
    if answer.starts_with("ERR down") { expect not was_undone }
    expect send("joon", "SHOW")
      .ends_with("legally from checkpoint {if was_undone { 4 } else { 2 }}")
    expect send("joon", "CHECKPOINTS")
      .ends_with(if was_undone { "OK 3 checkpoints" } else { "OK 1 checkpoint" })
  })
}

test "UNDO says so if its step can't be played now" {
  with_prepared(forger, () => {
    expect send("mina", "UNDO forged-decree") == """
        item coin 65
        item ginseng 0
        item jade-seal 0
        reputation court -30
        reputation rebels 40
        reputation villagers 25
        forged-decree can't be played now; try JUMP or REBUILD
      OK undid forged-decree for hero; saved checkpoint 2
      """
    expect send("mina", "UNDO seal-fate")
      .ends_with("  reputation villagers 25\nOK undid seal-fate:sell for hero; saved checkpoint 3")
    expect send("mina", "JUMP forged-decree").contains("OK preview: after 0 quests")
  })
}

test "UNDO warns of an unplayable step just above its OK, even if it saved a blank checkpoint" {
  with_prepared(forger, () => {
    prepare("mina", "siege")
    expect send("mina", "FORGET 1") == "OK forgot checkpoint 1"
    expect send("mina", "UNDO forged-decree").ends_with("""
        also saved checkpoint 4, a blank one to replay hero from
        forged-decree can't be played now; try JUMP or REBUILD
      OK undid forged-decree for hero; saved checkpoint 3
      """)
  })
}

test "UNDO warns that the undone option can't be played, though another option could be" {
  quests = `
    {"id": "wages", "gives": {"coin": 1}}, {"id": "end"},
    {"id": "gate", "options": [{"id": "boast", "holds": {"coin": 1}}, {"id": "fight"}]},
    {"id": "feast", "spends": {"coin": 1}}
    `
  with_hero([], "\{\"quests\": [{quests}]}", () => {
    prepare("mina", "end gate:boast feast")
    expect send("mina", "UNDO gate") == """
        item coin 0
        gate:boast can't be played now; try JUMP or REBUILD
      OK undid gate:boast for hero; saved checkpoint 2
      """
    expect send("mina", "JUMP gate").contains("OK preview: after 0 quests")
  })
}

const outcome_unknown = "ERR unknown: the change may have been saved, and you can't tell until a later change succeeds or the server restarts"

// The next write reaches the disk, but its sync fails, and so does all that would take it back.
fn break_disk() {
  scenarios.main_host().edit_disk(disk => { disk.failing_changes = [1] + List.filled(1_000, 0) })
}

fn mend_disk() {
  scenarios.main_host().edit_disk(disk => disk.failing_changes.clear())
}

test "after ERR unknown, the tester is told when SHOW can be trusted again" {
  with_prepared(rebel, () => {
    break_disk()
    expect send("mina", "UNDO spy") == outcome_unknown
    mend_disk()
    expect send("mina", "CREATE minji") == "OK created minji"
    shown = send("mina", "SHOW")
    restart(by_kill: true)
    expect send("mina", "SHOW") == shown
  })
}

fn all_seen_by(tester: Str) -> Text {
  ["CHARACTERS", "SHOW", "CHECKPOINTS"].map(line => send(tester, line)).join("\n")
}

test "any change that got ERR unknown is settled by just what the advice says to wait for" {
  with_prepared(rebel, () => {
    for line in ["CREATE other", "RESTORE 1", "RESTORE 2"] {
      expect send("mina", line).starts_with("OK")
    }

    preview("mina", "siege lost-seal")
    break_disk()
    doubtful = each("CREATE more", "DELETE other", "CONFIRM", "UNDO spy", "RESTORE 1", "FORGET 1")
    answer = send("mina", doubtful)

    // A RESTORE to where the character is changes nothing, but a tester would count it.
    later = each("CREATE minji", "RESTORE 2", "a restart")
    if later == "a restart" {
      mend_disk()
      restart(by_kill: true)
    } else {
      expect send("joon", later).starts_with("ERR down")
      mend_disk()
      expect send("joon", later).starts_with("OK")
    }

    seen = all_seen_by("mina")
    restart(by_kill: each(true, false))
    expect all_seen_by("mina") == seen
    expect answer == outcome_unknown
  })
}
