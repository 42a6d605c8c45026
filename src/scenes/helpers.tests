// What the scenes share. A scene runs the real main on a simulated network, disk and clock.
import server/scenarios { power_loss, start, write_file }
import ../console_model { send, which_can_go }
import ../main
import ../samples

const tokens = "TOKENS=mina:token-of-tester-mina,jun:token-of-tester-jun"

// Starts the server, with two testers signed in on connections that have their names.
pub fn with_server(flags: [Str] = [], quests: [u8] = samples.demo_file, scenario: fn()) {
  var arguments: List<Str> = ["--listen", "127.0.0.1:8090", "--quests", "quests.json", tokens]
  arguments.extend(flags)
  scenarios.run(main.main, settings: arguments, files: [("quests.json", quests)], () => {
    for tester in ["mina", "jun"] { sign_in(tester, tester) }
    scenario()
  })
}

// The same, and both testers have selected a new character.
pub fn with_hero(flags: [Str] = [], quests: [u8] = samples.demo_file, scenario: fn()) {
  with_server(flags, quests, () => {
    expect send("mina", "CREATE hero") == "OK created hero"
    for tester in ["mina", "jun"] { expect send(tester, "SELECT hero") == "OK selected hero" }
    scenario()
  })
}

// The same, and mina has confirmed a jump to the goal, which saved checkpoint 1.
pub fn with_prepared(goal: Str, scenario: fn()) {
  with_hero(() => {
    prepare("mina", goal)
    scenario()
  })
}

// Goals for `with_prepared`. The rebel and the veteran have done the same seven quests, but for how
// they treated the spy. The seller has done six, up to selling the seal. The forger has forged the
// decree, and then sold the seal that it needs.
pub const rebel = "siege join-rebels spy:spare"
pub const veteran = "siege join-rebels spy:hand-over"
pub const seller = "join-rebels rat-cellar sick-child seal-fate:sell"
pub const forger = "siege forged-decree seal-fate:sell join-rebels spy:spare"

// Even rewards never add up to the odd reputation that `exam` needs, but a search can't see that.
pub fn with_exam(scenario: fn()) {
  rewards = List.filled_by(30, i => "\{\"id\": \"q{i}\", \"reputation\": \{\"court\": {2 << i}}}")
  others = `
    {"id": "exam", "min_reputation": {"court": 999999999}, "max_reputation": {"court": 999999999}},
    {"id": "bribe", "excludes": ["exam"]}, {"id": "exile", "excludes": ["office"]}, {"id": "office"},
    {"id": "throne", "after_any": ["exam", "office"]},
    {"id": "gate", "options": [{"id": "east"}, {"id": "west"}]}
    `
  with_hero(["--effort", "100000"], "\{\"quests\": [{rewards.join(",")}, {others}]}", scenario)
}

pub const untouched = "OK hero has done nothing yet"
pub const no_preview = "ERR usage: there's no preview to confirm"
pub const no_character = "ERR usage: SELECT a character first"

pub fn sign_in(connection: Str, tester: Str) {
  expect send(connection, "LOGIN token-of-tester-{tester}") == "OK hello, {tester}"
}

// The new connection has the tester's name, as the old one did, and has hero selected.
fn reconnect(tester: Str) {
  scenarios.close(tester)
  sign_in(tester, tester)
  expect send(tester, "SELECT hero") == "OK selected hero"
}

pub fn preview(tester: Str, goal: Str) { expect send(tester, "JUMP {goal}").contains("OK preview") }

pub fn prepare(tester: Str, goal: Str) {
  preview(tester, goal)
  expect send(tester, "CONFIRM").starts_with("OK hero can play")
}

// Returns the reply that mina gets while anything may fail. Afterward, jun can look at hero.
pub fn send_despite_faults(line: Str) -> Text {
  answer = simulate(() => send("mina", line))

  // If the connection broke, a slow disk could still finish the change between two of jun's reads.
  scenarios.wait(30s)
  reconnect("jun")
  answer
}

pub fn restart(by_kill: Bool = false) {
  if by_kill { scenarios.kill() } else { power_loss() }
  start([])
  for tester in ["mina", "jun"] { reconnect(tester) }
}

// Restarts the server with one word of the demo story replaced. Both testers have hero selected.
pub fn patch_story(was: Str, now: Str) {
  write_file("quests.json", samples.demo_file.replace(was, now))
  restart()
}

// Like `patch_story`, but it removes a quest.
pub fn remove_rat_cellar() {
  (start, rest) = samples.demo_file.cut_bytes("\{\n      \"id\": \"rat-cellar\"")
  write_file("quests.json", concat([start, (rest else "").cut_bytes("\n    },").1 else ""]))
  restart()
}

// The steps in a reply, which has to be a preview.
pub fn played(shown: Str) -> Text {
  expect shown.contains("OK preview")
  shown.lines().filter_map(line => line.strip_prefix("  play ")?.cut(' ').0).join(" ")
}

// The choices in a reply, which has to ask which can go, with no doubt about any.
pub fn offered(shown: Str) -> List<Text> {
  expect shown.ends_with(which_can_go) and not shown.contains("gave up")
  shown.lines().filter_map(line => line.cut_text(" without ").1).map(rest => "{rest.cut(' ').0}")
}

// The reply without its quests' titles.
pub fn untitled(shown: Str) -> Text {
  shown.lines().map(line => "{line[..2]}{line[2..].cut_text("  ").0}").join("\n")
}

// The steps that SHOW lists.
pub fn history_seen_by(tester: Str) -> Text {
  send(tester, "SHOW")
    .lines()
    .filter_map(line => line.strip_prefix("  done ")?.cut(' ').0)
    .join(" ")
}
