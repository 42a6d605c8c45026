// These tests run the real main on a simulated network, disk and clock.
import random
import tasks
import server/scenarios { power_loss, start, write_bytes, write_file }
import ./console_model { send }
import ./drawing
import ./samples
import ./scenes/helpers {
  no_character, no_preview, preview, rebel, restart, sign_in, untouched, with_hero, with_prepared,
  with_server,
}

with scenarios

test "an unknown field stops the server and is named, whatever the environment holds" {
  (was, misspelled, field) = each(
    (`"excludes"`, `"exclude"`, "exclude isn't"),
    (`"sell", "gives"`, `"sell", "give"`, "give isn't"),
    (`"after_any"`, `"선행 임무"`, "선행 임무"),
    (`"quests"`, `"$schema": "", "quests"`, "$schema"),
  )
  with_server(() => {
    power_loss()
    write_file("quests.json", samples.demo_file.replace(was, misspelled))
    since = scenarios.checkpoint()
    start([each("STET_UNKNOWN_KEYS=warn", "UNRELATED=1")])
    expect since.exit_codes() == [2]
    expect since.log_lines().any(line => line.contains(field))
    expect not since.was_logged("STET_UNKNOWN_KEYS")
  })
}

test "definitions that are missing, or aren't JSON, stop the server" {
  with_server(() => {
    power_loss()
    scenarios.remove_file("quests.json")
    if each(true, false) { write_file("quests.json", samples.demo_file[..100]) }
    since = scenarios.checkpoint()
    start([])
    expect since.exit_codes() == [2] and since.was_logged("quests.json")
  })
}

test "a character survives a power failure" {
  with_server(() => {
    expect send("mina", "CREATE 홍길동") == "OK created 홍길동"
    power_loss()
    start([])
    sign_in("after", "mina")
    expect send("after", "characters") == "  홍길동\nOK 1 character"
  })
}

test "Hangul that's sent as separate letters names the same character" {
  with_server(() => {
    expect send("mina", "CREATE 한") == "OK created 한"
    expect send("mina", "CREATE \u{1112}\u{1161}\u{11ab}").starts_with("ERR exists")
  })
}

test "when two testers create the same character at once, one is refused" {
  with_server(() => {
    replies = simulate(only: [], () => tasks.map(["mina", "joon"], who => send(who, "CREATE hero")))
    expect replies.sorted() == ["ERR exists: there's already a character hero", "OK created hero"]
  })
}

test "nothing runs without a good token" {
  with_server(() => {
    first_line = each("CREATE hero", "LOGIN token-of-tester-nobody", "LOGIN", "")
    response = write_bytes("stranger", "{first_line}\nCREATE hero\n", 10s)
    expect response.bytes().starts_with("ERR denied") and response.is_closed()
    expect send("mina", "CHARACTERS") == "OK 0 characters"
  })
}

test "a tester's typing mistake doesn't end the session, and QUIT does" {
  with_server(() => {
    expect send("mina", each("CRAETE hero", "CREATE", "CREATE a:b")).starts_with("ERR usage")

    // This is 한 in code page 949, as Korean Windows sends it.
    expect write_bytes("mina", [0xc7, 0xd1, '\n'], 1s).bytes()
      == "ERR usage: set your terminal to UTF-8\n"
    expect send("mina", "\r\nhelp\r").starts_with("  QUESTS")
    expect write_bytes("mina", "QUIT\n", 1s).is_closed()
  })
}

test "quests are found by their name or their title" {
  with_server(() => {
    expect send("mina", "QUESTS").ends_with("OK 14 quests")
    expect send("mina", "QUESTS {each("옥새", "SEAL")}") == """
        lost-seal  사라진 옥새 (The lost seal)
        seal-fate:return|sell  옥새의 운명 (The seal's fate)
      OK 2 quests
      """
  })
}

test "a quest is found once by any of its options, in any case" {
  with_server(() => {
    expect send("mina", "QUESTS {each("spy:hand-over", "SPY:HAND", "spy:spare", "spy")}")
      == "  spy:spare|hand-over  붙잡힌 첩자 (The captured spy)\nOK 1 quest"
    expect send("mina", "QUESTS spy:sell") == "OK 0 quests"
  })
}

test "after a mistyped SELECT, nothing falls on the last character" {
  with_hero(() => {
    preview("mina", "herbs")
    (line, refusal) = each(
      (concat(["SELECT min ji"]), "HELP lists the commands and their arguments"),
      (concat(["select"]), "HELP lists the commands and their arguments"),
      (concat(["SELECT ", [0xc8, 0xab, 0xb1, 0xe6, 0xb5, 0xbf]]), "set your terminal to UTF-8"),
    )
    expect send("mina", line) == "ERR usage: {refusal}"
    expect send("mina", "CONFIRM") == no_preview
    expect send("mina", "JUMP herbs") == no_character
    expect send("mina", "SELECT hero") == "OK selected hero"
    expect send("mina", "SHOW") == untouched
  })
}

test "a SELECT with a full-width space in code page 949 leaves nothing selected" {
  with_hero(() => {
    preview("mina", "herbs")
    space: [u8; 2] = [0xa1, 0xa1]
    line = each(concat(["SELECT", space, "other"]), concat([space, "SELECT other"]))
    expect send("mina", line) == "ERR usage: set your terminal to UTF-8"
    expect send("mina", "CONFIRM") == no_preview
    expect send("mina", "JUMP herbs") == no_character
  })
}

test "a SELECT after a byte order mark, in full width or run into a name leaves nothing selected" {
  with_hero(() => {
    preview("mina", "herbs")
    line = each("\u{feff}SELECT minji", "ＳＥＬＥＣＴ\u{3000}ｍｉｎｊｉ", "SELECT민지")
    expect send("mina", line) == "ERR usage: HELP lists the commands and their arguments"
    expect send("mina", "CONFIRM") == no_preview
    expect send("mina", "JUMP herbs") == no_character
  })
}

test "after a bare JUMP, the preview from before it can't be confirmed" {
  with_hero(() => {
    preview("mina", "herbs")
    expect send("mina", "JUMP") == "ERR usage: HELP lists the commands and their arguments"
    expect send("mina", "CONFIRM") == no_preview
    expect send("mina", "SHOW") == untouched
  })
}

test "a preview outlasts a mistake in another command" {
  with_hero(() => {
    preview("mina", "herbs")
    expect send("mina", "SHOW me") == "ERR usage: HELP lists the commands and their arguments"
    expect send("mina", "CONFIRM") == "OK hero can play herbs; saved checkpoint 1"
    expect send("mina", "SHOW").contains("done arrival")
  })
}

test "a SELECT that's too long to read ends the connection before the next line runs" {
  with_hero(() => {
    preview("mina", "herbs")
    response = write_bytes("mina", "SELECT {"x".repeat(64 << 10)}\nCONFIRM\n", 10s)
    expect response.bytes() == "ERR usage: the line is too long\n" and response.is_closed()
    expect send("joon", "SHOW") == untouched
  })
}

// A line that begins with the word, in any case. What follows is mostly wrong.
fn random_line(edit rng: random.Rng, word: Str) -> List<u8> {
  spaces = [" ", " ", " ", "  ", "\t", "\u{a0}", "\u{3000}"]
  arguments = ["hero", "nobody", "herbs", "siege", "a:b:c", "7", "any", "홍길동", "\u{1b}"]
  var line = List<u8>()
  if rng.below(4) == 0 { line.extend(spaces[rng.below(spaces.size)]) }
  for byte in word.bytes {
    line.push(if rng.below(2) == 0 { byte } else { byte.lower_ascii() })
  }

  for _ in 0..rng.below(4) {
    line.extend(spaces[rng.below(spaces.size)])
    if rng.below(4) > 0 {
      line.extend(arguments[rng.below(arguments.size)])
    } else {
      line.push(u8(0x80 + rng.below(0x80)))
    }
  }

  line
}

test "a refused line drops just what its first word would have replaced" (seed: u32) {
  var rng = random.new(seed)
  others = "SHOW CREATE DELETE ANSWER CONFIRM CANCEL UNDO RESTORE FORGET HELP SELECTS JUMPS REBUILDS".words()
    .list()

  // Each opening leaves a preview or a question, and the command beside it only works while that
  // lasts.
  openings = [
    ("JUMP herbs", "CONFIRM"),
    ("JUMP siege", "ANSWER 1"),
    ("JUMP sick-child herb-market", "ANSWER 1"),
    ("REBUILD herbs", "CONFIRM"),
    ("REBUILD siege", "ANSWER 1"),
  ]

  with_hero(() => {
    for word in ["SELECT", "JUMP", "REBUILD", others[rng.below(others.size)]] {
      (opening, sequel) = openings[rng.below(openings.size)]
      for line in ["DELETE hero", "CREATE hero", "SELECT hero", opening] { _ = send("mina", line) }
      if not send("mina", random_line(edit rng, word)).starts_with("ERR") { continue }

      expect send("mina", "SHOW") == if word == "SELECT" { no_character } else { untouched }
      expect send("mina", sequel).starts_with("ERR usage")
        == (word is "SELECT" | "JUMP" | "REBUILD")
    }
  })
}

test "whatever two testers do in a drawn story, every character is what its previews said" (
  seed: u32,
) {
  var rng = random.new(seed)
  story = drawing.long_story(edit rng, 12).story
  with_server([], story.file(), () => {
    sign_in("auditor", "mina")
    console_model.compare(edit rng, story, turns: 48)
  })
}

test "through patches, characters are what their previews said, and checkpoints can be got back" (
  seed: u32,
) {
  var rng = random.new(seed)
  story = drawing.long_story(edit rng, 12).story
  with_server([], story.file(), () => {
    sign_in("auditor", "mina")
    console_model.compare(edit rng, story, turns: 16, patches: 2)
  })
}

const outcome_unknown = "ERR unknown: the change may have been saved, and you can't tell until a later change succeeds or the server restarts"

// The next write reaches the disk, but its sync fails, and so does all that would take it back.
fn break_disk() {
  scenarios.main_host().edit_disk(disk => { disk.failing_changes = [1] + List.filled(1_000, 0) })
}

fn mend_disk() {
  scenarios.main_host().edit_disk(disk => disk.failing_changes.clear())
}

test "after ERR unknown, the tester is told when SHOW can be trusted again" {
  with_prepared(rebel, () => {
    break_disk()
    expect send("mina", "UNDO spy") == outcome_unknown
    mend_disk()
    expect send("mina", "CREATE minji") == "OK created minji"
    shown = send("mina", "SHOW")
    restart(by_kill: true)
    expect send("mina", "SHOW") == shown
  })
}

fn all_seen_by(tester: Str) -> Text {
  ["CHARACTERS", "SHOW", "CHECKPOINTS"].map(line => send(tester, line)).join("\n")
}

test "any change that got ERR unknown is settled by just what the advice says to wait for" {
  with_prepared(rebel, () => {
    for line in ["CREATE other", "RESTORE 1", "RESTORE 2"] {
      expect send("mina", line).starts_with("OK")
    }

    preview("mina", "siege lost-seal")
    break_disk()
    doubtful = each("CREATE more", "DELETE other", "CONFIRM", "UNDO spy", "RESTORE 1", "FORGET 1")
    answer = send("mina", doubtful)

    // A RESTORE to where the character is changes nothing, but a tester would count it.
    later = each("CREATE minji", "RESTORE 2", "a restart")
    if later == "a restart" {
      mend_disk()
      restart(by_kill: true)
    } else {
      expect send("joon", later).starts_with("ERR down")
      mend_disk()
      expect send("joon", later).starts_with("OK")
    }

    seen = all_seen_by("mina")
    restart(by_kill: each(true, false))
    expect all_seen_by("mina") == seen
    expect answer == outcome_unknown
  })
}
