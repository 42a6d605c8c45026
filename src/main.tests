// Starting up, signing in, the commands that need no character, and the console against its model.
// The other commands' tests are in scenes/.
import random
import tasks
import server/scenarios { power_loss, start, write_bytes, write_file }
import ./console_model { send }
import ./drawing
import ./samples
import ./scenes/helpers { sign_in, with_server }

with scenarios

test "an unknown field stops the server and is named, whatever the environment holds" {
  (was, misspelled, field) = each(
    (`"excludes"`, `"exclude"`, "exclude isn't"),
    (`"sell", "gives"`, `"sell", "give"`, "give isn't"),
    (`"after_any"`, `"선행 임무"`, "선행 임무"),
    (`"quests"`, `"$schema": "", "quests"`, "$schema"),
  )
  with_server(() => {
    power_loss()
    write_file("quests.json", samples.demo_file.replace(was, misspelled))
    since = scenarios.checkpoint()
    start([each("STET_UNKNOWN_KEYS=warn", "UNRELATED=1")])
    expect since.exit_codes() == [2]
    expect since.log_lines().any(line => line.contains(field))
    expect not since.was_logged("STET_UNKNOWN_KEYS")
  })
}

test "definitions that are missing, or aren't JSON, stop the server" {
  with_server(() => {
    power_loss()
    scenarios.remove_file("quests.json")
    if each(true, false) { write_file("quests.json", samples.demo_file[..100]) }
    since = scenarios.checkpoint()
    start([])
    expect since.exit_codes() == [2] and since.was_logged("quests.json")
  })
}

test "a character survives a power failure" {
  with_server(() => {
    expect send("mina", "CREATE 홍길동") == "OK created 홍길동"
    power_loss()
    start([])
    sign_in("after", "mina")
    expect send("after", "characters") == "  홍길동\nOK 1 character"
  })
}

test "Hangul that's sent as separate letters names the same character" {
  with_server(() => {
    expect send("mina", "CREATE 한") == "OK created 한"
    expect send("mina", "CREATE \u{1112}\u{1161}\u{11ab}").starts_with("ERR exists")
  })
}

test "when two testers create the same character at once, one is refused" {
  with_server(() => {
    replies = simulate(only: [], () => tasks.map(["mina", "jun"], who => send(who, "CREATE hero")))
    expect replies.sorted() == ["ERR exists: there's already a character hero", "OK created hero"]
  })
}

test "nothing runs without a good token" {
  with_server(() => {
    first_line = each("CREATE hero", "LOGIN token-of-tester-nobody", "LOGIN", "")
    response = write_bytes("stranger", "{first_line}\nCREATE hero\n", 10s)
    expect response.bytes().starts_with("ERR denied") and response.is_closed()
    expect send("mina", "CHARACTERS") == "OK 0 characters"
  })
}

test "a tester's typing mistake doesn't end the session, and QUIT does" {
  with_server(() => {
    expect send("mina", each("CRAETE hero", "CREATE", "CREATE a:b")).starts_with("ERR usage")

    // This is 한 in code page 949, as Korean Windows sends it.
    expect write_bytes("mina", [0xc7, 0xd1, '\n'], 1s).bytes()
      == "ERR usage: set your terminal to UTF-8\n"
    expect send("mina", "\r\nhelp\r").starts_with("  QUESTS")
    expect write_bytes("mina", "QUIT\n", 1s).is_closed()
  })
}

test "quests are found by their name or their title" {
  with_server(() => {
    expect send("mina", "QUESTS").ends_with("OK 14 quests")
    expect send("mina", "QUESTS {each("옥새", "SEAL")}") == """
        lost-seal  사라진 옥새 (The lost seal)
        seal-fate:return|sell  옥새의 운명 (The seal's fate)
      OK 2 quests
      """
  })
}

test "a quest is found once by any of its options, in any case" {
  with_server(() => {
    expect send("mina", "QUESTS {each("spy:hand-over", "SPY:HAND", "spy:spare", "spy")}")
      == "  spy:spare|hand-over  붙잡힌 첩자 (The captured spy)\nOK 1 quest"
    expect send("mina", "QUESTS spy:sell") == "OK 0 quests"
  })
}

test "whatever two testers do in a drawn story, every character is what its previews said" (
  seed: u32,
) {
  var rng = random.new(seed)
  story = drawing.long_story(edit rng, 12).story
  with_server([], story.file(), () => {
    sign_in("auditor", "mina")
    console_model.compare(edit rng, story, turns: 48)
  })
}

test "through patches, characters are what their previews said, and checkpoints can be got back" (
  seed: u32,
) {
  var rng = random.new(seed)
  story = drawing.long_story(edit rng, 12).story
  with_server([], story.file(), () => {
    sign_in("auditor", "mina")
    console_model.compare(edit rng, story, turns: 16, patches: 2)
  })
}
