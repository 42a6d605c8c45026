// Checkpoints: RESTORE, FORGET, and what a patch makes outdated.
import tasks
import server/scenarios { write_file }
import ../console_model { send }
import ../samples
import ./helpers {
  history_seen_by, no_preview, patch_story, prepare, preview, rebel, remove_rat_cellar, restart,
  send_despite_faults, untitled, with_hero, with_prepared,
}

with scenarios

const rebel_history = "arrival rat-cellar herbs sick-child join-rebels ferry spy:spare"
const outdated_line = "  hero is outdated; try REBUILD\n"

test "a checkpoint takes a character back, and a later one takes it forward again" {
  with_hero(() => {
    prepare("mina", "herb-market")
    prepare("mina", "lost-seal herb-market")
    prepare("jun", "join-guard")
    listing = send("mina", "CHECKPOINTS").lines().map(line => "{line.cut_text(" at ").0}")
    expect listing == [
      "  1  0 quests done, before mina jumped to herb-market",
      "  2  2 quests done, before mina jumped to lost-seal",
      "  3  3 quests done, before jun jumped to join-guard",
      "OK 3 checkpoints",
    ]

    expect send("mina", "RESTORE 2") == "OK hero is back at checkpoint 2; saved checkpoint 4"
    expect send("mina", "SHOW").contains("  checkpoint 2\n  item coin 20\n  item ginseng 2\nOK")
    prepare("mina", "lost-seal sick-child")

    expect send("mina", "RESTORE 3") == "OK hero is back at checkpoint 3; saved checkpoint 6"
    expect send("mina", "SHOW").contains("  checkpoint 3\n  item coin 60\n  item ginseng 0\nOK")
  })
}

test "RESTORE saves what it replaces, unless a checkpoint already holds that" {
  with_prepared(rebel, () => {
    expect send("mina", "RESTORE 9").starts_with("ERR missing")
    expect send("mina", "RESTORE 1") == "OK hero is back at checkpoint 1; saved checkpoint 2"
    listing = send("mina", "CHECKPOINTS")
    expect listing.lines()[1]
      .starts_with("  2  7 quests done, before mina restored checkpoint 1 at ")

    restart()
    expect send("mina", "RESTORE 2") == "OK hero is back at checkpoint 2"
    shown = send("mina", "SHOW")
    expect shown.count("  done ") == 7 and shown.contains("  checkpoint 2\n  item coin 5\n")
    expect send("mina", "RESTORE 1") == "OK hero is back at checkpoint 1"
    expect send("mina", "CHECKPOINTS") == listing and listing.ends_with("OK 2 checkpoints")
  })
}

test "RESTORE is refused if it needs a checkpoint, and there's no room for one" {
  with_hero(() => {
    for _ in 0..99 { prepare("mina", "arrival") }
    prepare("mina", "herbs")
    expect send("mina", "RESTORE 101").starts_with("ERR missing")
    expect send("mina", "RESTORE 1").starts_with("ERR full")
    expect send("mina", "SHOW").contains("done arrival")
    expect send("mina", "FORGET 2") == "OK forgot checkpoint 2"
    expect send("mina", "RESTORE 1") == "OK hero is back at checkpoint 1; saved checkpoint 101"

    // It's full again, but this needs no room.
    expect send("mina", "RESTORE 101") == "OK hero is back at checkpoint 101"
  })
}

test "a checkpoint can be forgotten unless it's in use, and goes with its character" {
  with_hero(() => {
    prepare("mina", "herbs")
    prepare("mina", "sick-child")
    expect send("mina", "FORGET 2").starts_with("ERR usage")
    expect send("mina", "FORGET 1") == "OK forgot checkpoint 1"
    expect send("mina", "RESTORE 1") == "ERR missing: hero has no checkpoint 1"

    expect send("mina", "DELETE hero") == "OK deleted hero"
    expect send("mina", "CREATE hero") == "OK created hero"
    expect send("mina", "CHECKPOINTS") == "OK 0 checkpoints"
  })
}

test "renaming an item that a character has used up doesn't make it outdated" {
  with_hero(() => {
    prepare("mina", "lost-seal sick-child")
    prepare("mina", "seal-fate")
    patch_story("\"ginseng\"", "\"wild-ginseng\"")
    expect send("mina", "SHOW").ends_with("OK hero replays legally from checkpoint 2")
    expect send("mina", "RESTORE 2") == "OK hero is back at checkpoint 2; saved checkpoint 3"

    // Nor has it changed, once a jump of no quests has saved it under the item's new name.
    preview("mina", "seal-fate")
    prepare("jun", "lost-seal")
    expect send("mina", "CONFIRM") == "OK hero can play seal-fate; saved checkpoint 5"
  })
}

test "renaming an item that a character still has makes it outdated" {
  with_hero(() => {
    prepare("mina", "sick-child")
    prepare("mina", "seal-fate")
    patch_story("\"ginseng\"", "\"wild-ginseng\"")
    expect send("mina", each("SHOW", "JUMP herb-market", "RESTORE 2")).contains("ERR outdated")
  })
}

test "if only a character's checkpoint is outdated, SHOW says so, and a jump gives it a good one" {
  with_prepared("sick-child", () => {
    prepare("mina", rebel)

    // Arrival gives 5 coins more and rat-cellar 5 fewer, and checkpoint 2 is between them.
    patched = samples.demo_file.replace(`"coin": 20`, `"coin": 25`)
    write_file("quests.json", patched.replace(`"coin": 15`, `"coin": 10`))
    restart()
    shown = send("mina", "SHOW")
    expect shown.contains("  item coin 5\n")
    expect shown.ends_with("\nERR outdated: the quests have changed, and hero no longer replays")

    expect send("mina", "JUMP siege").contains("OK preview: after 0 quests")
    expect send("mina", "CONFIRM") == "OK hero can play siege; saved checkpoint 3"
    expect send("mina", "SHOW").ends_with("OK hero replays legally from checkpoint 3")
  })
}

test "RESTORE saves an outdated character, which comes back when the patch is rolled back" {
  with_hero(() => {
    prepare("mina", "herbs")
    patch_story(`"coin": 20`, `"coin": 25`)
    expect send("mina", "RESTORE 1") == "OK hero is back at checkpoint 1; saved checkpoint 2"
    expect send("mina", "RESTORE 2").starts_with("ERR outdated")

    // A refusal saves nothing, and the same quests with other items are another character.
    prepare("mina", "herbs")
    expect send("mina", "RESTORE 2").starts_with("ERR outdated")
    expect send("mina", "RESTORE 1") == "OK hero is back at checkpoint 1; saved checkpoint 4"

    write_file("quests.json", samples.demo_file)
    restart()
    expect send("mina", "RESTORE 2") == "OK hero is back at checkpoint 2"
    expect send("mina", "SHOW") == """
        done arrival  한양 도착 (Arrival in Hanyang)
        checkpoint 2
        item coin 20
      OK hero replays legally from checkpoint 2
      """
  })
}

test "a checkpoint that a patch has outdated can be restored anyway, and then rebuilt" {
  with_prepared(rebel, () => {
    expect send("mina", "HELP").contains("  RESTORE number anyway")
    patch_story(`"coin": 20`, `"coin": 25`)
    expect send("mina", "RESTORE 1") == "OK hero is back at checkpoint 1; saved checkpoint 2"
    expect send("mina", "RESTORE 2")
      == "ERR outdated: the quests have changed, and checkpoint 2 no longer replays; try RESTORE 2 anyway"
    expect history_seen_by("mina") == ""
    expect send("mina", "RESTORE 2 anyway") == "{outdated_line}OK hero is back at checkpoint 2"

    restart()
    expect history_seen_by("mina") == rebel_history
    shown = send("mina", "SHOW")
    expect shown.contains("  item coin 5\n")
    expect shown.ends_with("\nERR outdated: the quests have changed, and hero no longer replays")
    for line in ["JUMP siege", "UNDO spy"] { expect send("mina", line).starts_with("ERR outdated") }

    rebuilt = send("mina", "REBUILD siege")
    expect rebuilt.starts_with("  item coin 10 (was 5)\n")
    expect rebuilt.contains("OK preview: keeping 7 quests and playing 0,")
    expect send("mina", "CONFIRM")
      == "OK hero can play siege; saved checkpoints 3 (before) and 4 (kept)"
    expect send("mina", "SHOW").ends_with("OK hero replays legally from checkpoint 4")
  })
}

test "RESTORE anyway saves the character, drops previews and is refused as a plain RESTORE is" {
  with_prepared(rebel, () => {
    patch_story(`"coin": 20`, `"coin": 25`)
    expect send("mina", "RESTORE 1").ends_with("saved checkpoint 2")
    preview("mina", "herbs")
    expect send("mina", "CONFIRM").ends_with("saved checkpoint 3")
    for tester in ["mina", "jun"] { preview(tester, "sick-child") }
    expect send("mina", "restore 2 ANYWAY")
      == "{outdated_line}OK hero is back at checkpoint 2; saved checkpoint 4"
    expect send("mina", "CONFIRM") == no_preview
    expect send("jun", "CONFIRM").starts_with("ERR changed")

    expect send("mina", "RESTORE 4 anyway") == "OK hero is back at checkpoint 4"
    expect untitled(send("mina", "SHOW"))
      == "  done arrival\n  checkpoint 4\n  item coin 25\nOK hero replays legally from checkpoint 4"
    expect send("mina", "RESTORE 9 anyway").starts_with("ERR missing")
    for line in ["RESTORE 2 please", "RESTORE anyway", "RESTORE anyway 2", "RESTORE 2 anyway 2"] {
      expect send("mina", line).starts_with("ERR usage")
    }
  })
}

test "RESTORE anyway needs room to save the character, and can bring back a removed quest" {
  with_prepared(rebel, () => {
    expect send("mina", "RESTORE 1").ends_with("saved checkpoint 2")
    for _ in 0..97 { prepare("mina", "arrival") }
    preview("mina", "herbs")
    expect send("mina", "CONFIRM").ends_with("saved checkpoint 100")

    remove_rat_cellar()
    expect send("mina", "RESTORE 2").starts_with("ERR outdated")
    expect send("mina", "RESTORE 2 anyway").starts_with("ERR full")
    expect history_seen_by("mina") == "arrival"
    expect send("mina", "FORGET 3") == "OK forgot checkpoint 3"
    expect send("mina", "RESTORE 2 anyway")
      == "{outdated_line}OK hero is back at checkpoint 2; saved checkpoint 101"
    expect history_seen_by("mina") == rebel_history

    rebuilt = send("mina", "REBUILD siege")
    expect rebuilt.starts_with("  undo rat-cellar\n") and rebuilt.contains("keeping 1 quest and")
  })
}

test "when two testers restore at once, what the character had is saved once" {
  with_hero(() => {
    prepare("mina", "herbs")
    testers = ["mina", "jun"]
    replies = simulate(only: [], () => tasks.map(testers, who => send(who, "RESTORE 1")))
    expect replies.sorted()
      == ["OK hero is back at checkpoint 1", "OK hero is back at checkpoint 1; saved checkpoint 2"]

    first = testers[if replies[0].contains("saved") { 0 } else { 1 }]
    expect send("mina", "CHECKPOINTS").contains("  2  1 quest done, before {first} restored")
  })
}

test "whatever fails, a character is restored with its checkpoint or not at all" {
  with_hero(() => {
    prepare("mina", "herbs")
    answer = send_despite_faults("RESTORE 1")
    was_restored = not send("jun", "SHOW").contains("done arrival")
    if answer.starts_with("OK") { expect was_restored }
    if answer.starts_with("ERR down") { expect not was_restored }
    expect send("jun", "CHECKPOINTS").contains("  2  1 quest done") == was_restored
  })
}
