// These tests run the real main on a simulated network, disk and clock.
import tasks
import server/scenarios { power_loss, start, write_bytes }

with scenarios

fn with_server(scenario: fn()) {
  scenarios.run(main, settings: ["--listen", "127.0.0.1:8090"], scenario)
}

// Sends a line on the named connection, which stays open, and returns the reply.
fn send(connection: Str, line: Str) -> Text {
  write_bytes(connection, "{line}\n", 10s).bytes().utf8_lossy().trim_end()
}

test "a character survives a power failure" {
  with_server(() => {
    expect send("before", "CREATE 홍길동") == "OK created 홍길동"
    power_loss()
    start([])
    expect send("after", "characters") == "  홍길동\nOK 1 character"
  })
}

test "Hangul that's sent as separate letters names the same character" {
  with_server(() => {
    expect send("mina", "CREATE 한") == "OK created 한"
    expect send("mina", "CREATE \u{1112}\u{1161}\u{11ab}").starts_with("ERR exists")
  })
}

test "when two testers create the same character at once, one is refused" {
  with_server(() => {
    replies = simulate(only: [], () => tasks.map(["mina", "joon"], who => send(who, "CREATE hero")))
    expect replies.sorted() == ["ERR exists: there's already a character hero", "OK created hero"]
  })
}
