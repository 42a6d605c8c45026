// JUMP and CONFIRM: what a preview has, and when it can be applied.
import tasks
import server/scenarios { set_disk_fault, write_file }
import ../console_model { send }
import ../samples
import ./helpers {
  no_preview, patch_story, played, prepare, preview, rebel, restart, send_despite_faults, untouched,
  veteran, with_hero, with_prepared,
}

with scenarios

// The demo story and a quest with two options, which the file lists in either order.
fn with_city_gate(scenario: fn()) {
  bribe = `{"id": "bribe", "spends": {"coin": 80}}`
  fight = `{"id": "fight"}`
  options = each("{bribe}, {fight}", "{fight}, {bribe}")
  gate = "\{\"id\": \"city-gate\", \"after\": [\"arrival\"], \"options\": [{options}]}"
  with_hero([], concat([samples.demo_file.cut_last(']').0, ", {gate}]}"]), scenario)
}

test "a preview lists the quests, and the items and reputation that they leave" {
  with_hero(() => {
    expect send("mina", "JUMP join-guard") == """
        play arrival  한양 도착 (Arrival in Hanyang)
        play lost-seal  사라진 옥새 (The lost seal)
        play seal-fate:return  옥새의 운명 (The seal's fate)
        item coin 20 (was 0)
        item jade-seal 0
        reputation court 20 (was 0)
      OK preview: after 3 quests, hero can play join-guard; CONFIRM or CANCEL
      """
  })
}

test "a second jump goes on from the first, and what that spent stays spent" {
  with_hero(() => {
    preview("mina", "lost-seal herb-market")
    expect send("jun", "SHOW") == untouched
    expect send("mina", "CONFIRM") == "OK hero can play lost-seal; saved checkpoint 1"
    expect send("mina", "CONFIRM").starts_with("ERR usage")
    expect send("jun", "JUMP sick-child").starts_with("ERR impossible")

    prepare("jun", "join-guard")
    expect send("mina", "SHOW") == """
        done arrival  한양 도착 (Arrival in Hanyang)
        done herbs  산삼 캐기 (Digging ginseng)
        done herb-market  약령시 (The herb market)
        checkpoint 2
        done lost-seal  사라진 옥새 (The lost seal)
        done seal-fate:return  옥새의 운명 (The seal's fate)
        item coin 60
        item ginseng 0
        item jade-seal 0
        reputation court 20
      OK hero replays legally from checkpoint 2
      """
  })
}

test "a quest with options is reached with no detour for another option" {
  with_city_gate(() => {
    expect send("mina", "JUMP city-gate") == """
        play arrival  한양 도착 (Arrival in Hanyang)
        item coin 20 (was 0)
      OK preview: after 1 quest, hero can play city-gate; CONFIRM or CANCEL
      """
    expect send("mina", "CONFIRM") == "OK hero can play city-gate; saved checkpoint 1"
    expect send("mina", "JUMP city-gate").contains("OK preview: after 0 quests")
    preview("mina", "forged-decree")
  })
}

test "an option that's named gets all that it needs" {
  with_city_gate(() => {
    shown = send("mina", "JUMP city-gate:bribe")
    expect played(shown) == "arrival lost-seal seal-fate:sell"
    expect shown.contains("item coin 80 (was 0)") and shown.contains("court -10 (was 0)")
  })
}

test "a stated choice is played on the way to a quest with options, and nothing more" {
  with_city_gate(() => {
    expect played(send("mina", "JUMP city-gate sick-child")) == "arrival herbs sick-child"
  })
}

test "a fork in a stated choice is asked about on the way to a quest with options" {
  with_city_gate(() => {
    [first, second, question] = send("mina", "JUMP city-gate seal-fate")
        .lines()
        .map(line => "{line}")
      else panic("there are two branches")
    branches = [first, second].map(line => "{line.words().list()[1]}")
    expect question.starts_with("ASK")
    expect branches.sorted() == ["seal-fate:return", "seal-fate:sell"]

    at = each(0, 1)
    expect played(send("mina", "ANSWER {at + 1}")) == "arrival lost-seal {branches[at]}"
  })
}

test "a jump that can't be made says why" {
  with_hero(() => {
    prepare("mina", "lost-seal herb-market")
    expect send("mina", "JUMP sick-child herb-market sick-child")
      == "ERR impossible: no legal history leads from here to sick-child with herb-market sick-child; try REBUILD"
    expect send("mina", "JUMP siege spy:flee") == "ERR missing: spy:flee isn't among the QUESTS"
    expect send("mina", "SELECT heor") == "ERR missing: there's no character heor"
    expect send("mina", "JUMP siege") == "ERR usage: SELECT a character first"
  })
}

test "a JUMP may state 1,000 choices, and no more" {
  with_hero(() => {
    expect send("mina", "JUMP herbs{" arrival".repeat(1_000)}").contains("preview: after 1 quest,")
    expect send("mina", "JUMP herbs{" arrival".repeat(1_001)}")
      == "ERR usage: state at most 1000 choices"
    expect send("mina", "CONFIRM") == no_preview
  })
}

test "a refused JUMP suggests REBUILD, if the character has done any quest" {
  with_prepared(veteran, () => {
    expect send("mina", "JUMP ferry")
      == "ERR impossible: no legal history leads from here to ferry; try REBUILD"

    patch_story(`"coin": 20`, `"coin": 25`)
    outdated = send("mina", "JUMP siege")
    expect outdated.starts_with("ERR outdated") and outdated.ends_with("; try REBUILD")
    expect not send("mina", "SHOW").contains("REBUILD")

    expect send("mina", "RESTORE 1").starts_with("OK")
    write_file("quests.json", samples.demo_file.replace(`"court": 50`, `"court": 51`))
    restart()
    expect send("mina", "JUMP audience")
      == "ERR impossible: no legal history leads from here to audience"
  })
}

test "a search that gives up says so, and leaves the character untouched" {
  with_hero(["--effort", "100"], () => {
    expect send("mina", "JUMP siege").starts_with("ERR gave_up")
    expect send("mina", "CONFIRM") == "ERR usage: there's no preview to confirm"
    expect send("mina", "SHOW") == untouched
  })
}

test "a preview can't be confirmed once the tester has moved on" {
  with_hero(() => {
    expect send("mina", "CREATE other") == "OK created other"
    preview("mina", "herbs")
    _ = send("mina", each("CANCEL", "SELECT other", "SELECT a:b", "JUMP a:b:c", "JUMP spy siege"))
    expect send("mina", "CONFIRM") == "ERR usage: there's no preview to confirm"
    expect send("jun", "SHOW") == untouched
  })
}

test "CANCEL drops a preview or a question, and says the same when there's neither" {
  with_prepared(rebel, () => {
    expect send("mina", "REBUILD siege spy:hand-over").contains("OK preview")
    expect send("mina", "CANCEL") == "OK nothing was changed"
    expect send("mina", "CONFIRM") == no_preview
    expect send("mina", "CANCEL") == "OK nothing was changed"

    expect send("mina", "JUMP siege spy:hand-over").contains("ASK")
    expect send("mina", "CANCEL") == "OK nothing was changed"
    expect send("mina", "ANSWER 1") == "ERR usage: there's no question to answer"
    expect send("mina", "CHECKPOINTS").ends_with("OK 1 checkpoint")
  })
}

test "a preview is refused after someone else restores or deletes the character" {
  with_hero(() => {
    prepare("mina", "herbs")
    preview("mina", "sick-child")
    (command, refusal) = each(("RESTORE 1", "ERR changed"), ("DELETE hero", "ERR missing"))
    expect send("jun", command).starts_with("OK")
    expect send("mina", "CONFIRM").starts_with(refusal)
  })
}

test "a preview can be confirmed once its character is back as it was" {
  with_prepared(rebel, () => {
    expect played(send("jun", "JUMP forged-decree")) == "lost-seal"
    expect send("mina", "UNDO spy").contains("OK undid")
    expect send("mina", "RESTORE 2").starts_with("OK")
    expect send("jun", "CONFIRM") == "OK hero can play forged-decree; saved checkpoint 4"
    expect send("jun", "CHECKPOINTS")
      .contains("\n  4  7 quests done, before jun jumped to forged-decree at 20")
  })
}

test "a preview for a deleted character can be confirmed for a new one of that name" {
  with_hero(() => {
    preview("mina", "herbs")
    expect send("jun", "DELETE hero") == "OK deleted hero"
    expect send("mina", "CONFIRM") == "ERR missing: there's no character hero"
    expect send("jun", "CREATE hero") == "OK created hero"
    expect send("mina", "CONFIRM") == "OK hero can play herbs; saved checkpoint 1"
  })
}

test "ERR changed names the command whose preview it was" {
  with_prepared(rebel, () => {
    (verb, goal) = each(("REBUILD", "siege spy:hand-over"), ("REBUILD", "siege"), ("JUMP", "siege"))
    expect send("jun", "{verb} {goal}").contains("OK preview")
    expect send("mina", "UNDO spy").contains("OK undid")
    expect send("jun", "CONFIRM")
      == "ERR changed: hero has changed since the preview, so {verb} again"
  })
}

test "when two testers confirm exclusive choices at once, only one is applied" {
  with_hero(() => {
    preview("mina", "herbs seal-fate:sell")
    preview("jun", "herbs seal-fate:return")
    replies = simulate(only: [], () => tasks.map(["mina", "jun"], who => send(who, "CONFIRM")))
    expect replies.sorted() == [
      "ERR changed: hero has changed since the preview, so JUMP again",
      "OK hero can play herbs; saved checkpoint 1",
    ]

    shown = send("mina", "SHOW")
    expect shown.contains("seal-fate:sell") == replies[0].starts_with("OK")
    expect shown.contains("seal-fate:return") == replies[1].starts_with("OK")
  })
}

test "a confirmation that can't be saved changes nothing, and can be tried again" {
  with_hero(() => {
    preview("mina", "herbs")
    set_disk_fault(:full)
    expect send("mina", "CONFIRM").starts_with("ERR down")
    expect send("jun", "SHOW") == untouched
    set_disk_fault(:ok)
    expect send("mina", "CONFIRM") == "OK hero can play herbs; saved checkpoint 1"
  })
}

test "whatever fails, a jump is applied with its checkpoint or not at all, and a confirmed one is kept" {
  with_hero(() => {
    preview("mina", "herbs")
    confirmation = send_despite_faults("CONFIRM")
    shown = send("jun", "SHOW")
    was_applied = shown == """
        checkpoint 1
        done arrival  한양 도착 (Arrival in Hanyang)
        item coin 20
      OK hero replays legally from checkpoint 1
      """
    if confirmation.starts_with("OK") { expect was_applied }
    expect was_applied or shown == untouched
  })
}
