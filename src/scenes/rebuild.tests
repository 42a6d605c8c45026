// REBUILD: what it keeps, swaps and saves.
import tasks
import server/scenarios { write_file }
import ../console_model { send }
import ../samples
import ./helpers {
  no_preview, offered, patch_story, prepare, remove_rat_cellar, restart, send_despite_faults,
  untitled, veteran, with_exam, with_prepared,
}

with scenarios

test "REBUILD takes a character back to an earlier quest, and a checkpoint holds what it had" {
  with_prepared(veteran, () => {
    expect send("mina", "HELP").contains("  REBUILD quest [choice ...]")
    expect send("mina", "REBUILD ferry") == """
        undo ferry
        undo spy:hand-over
        item coin 35 (was 5)
        item ginseng 0
        reputation court -20 (was -10)
        reputation rebels 30
        reputation villagers 25
      OK preview: keeping 5 quests and playing 0, hero can play ferry; CONFIRM or CANCEL
      """
    expect send("mina", "CONFIRM")
      == "OK hero can play ferry; saved checkpoints 2 (before) and 3 (kept)"

    restart()
    shown = send("mina", "SHOW")
    expect shown.count("  done ") == 5 and shown.ends_with("replays legally from checkpoint 3")
    expect send("mina", "CHECKPOINTS").lines().map(line => "{line.cut_text(" at ").0}") == [
      "  1  0 quests done, before mina jumped to siege",
      "  2  7 quests done, before mina rebuilt for ferry",
      "  3  5 quests done, before mina jumped to ferry",
      "OK 3 checkpoints",
    ]

    expect send("mina", "RESTORE 2") == "OK hero is back at checkpoint 2"
    expect send("mina", "SHOW").count("  done ") == 7
    expect send("mina", "REBUILD arrival") == """
        undo arrival
        undo rat-cellar
        undo herbs
        undo sick-child
        undo join-rebels
        undo ferry
        undo spy:hand-over
        item coin 0 (was 5)
        reputation court 0 (was -10)
        reputation rebels 0 (was 30)
        reputation villagers 0 (was 25)
      OK preview: keeping 0 quests and playing 0, hero can play arrival; CONFIRM or CANCEL
      """
  })
}

test "REBUILD takes a character through a patched reward, and a rollback finds the old one" {
  with_prepared(veteran, () => {
    patch_story(`"coin": 20`, `"coin": 25`)
    expect send("mina", "REBUILD siege") == """
        item coin 10 (was 5)
        item ginseng 0
        reputation court -10
        reputation rebels 30
        reputation villagers 25
      OK preview: keeping 7 quests and playing 0, hero can play siege; CONFIRM or CANCEL
      """
    expect send("mina", "CONFIRM").ends_with("checkpoints 2 (before) and 3 (kept)")
    expect send("mina", "SHOW").ends_with("OK hero replays legally from checkpoint 3")
    expect send("mina", "RESTORE 2").starts_with("ERR outdated")

    write_file("quests.json", samples.demo_file)
    restart()
    expect send("mina", "RESTORE 2") == "OK hero is back at checkpoint 2"
    expect send("mina", "SHOW").contains("  item coin 5\n")
  })
}

test "REBUILD makes up for a quest that was removed, and asks nothing that would mean a swap" {
  with_prepared(veteran, () => {
    remove_rat_cellar()
    expect untitled(send("mina", "REBUILD siege")) == """
        undo rat-cellar
        play herbs
        play sick-child
        play join-rebels
        play lost-seal
        play seal-fate:sell
        play ferry
        play spy:hand-over
        item coin 50 (was 5)
        item ginseng 0
        item jade-seal 0
        reputation court -20 (was -10)
        reputation rebels 30
        reputation villagers 20 (was 25)
      OK preview: keeping 1 quest and playing 7, hero can play siege; CONFIRM or CANCEL
      """
  })
}

test "REBUILD swaps what a stated choice or the quest needs swapped, and nothing else" {
  with_prepared(veteran, () => {
    expect untitled(send("mina", "REBUILD siege join-guard")) == """
        play lost-seal
        play seal-fate:return
        play join-guard
        play ferry
        play spy:hand-over
        swap join-rebels for join-guard
        item coin 5
        item ginseng 0
        item jade-seal 0
        reputation court 50 (was -10)
        reputation rebels -20 (was 30)
        reputation villagers 25
      OK preview: keeping 4 quests and playing 5, hero can play siege; CONFIRM or CANCEL
      """
    expect untitled(send("mina", "REBUILD forged-decree")) == """
        play spy:spare
        play lost-seal
        swap spy:hand-over for spy:spare
        item coin 5
        item ginseng 0
        item jade-seal 1 (was 0)
        reputation court -20 (was -10)
        reputation rebels 40 (was 30)
        reputation villagers 25
      OK preview: keeping 6 quests and playing 2, hero can play forged-decree; CONFIRM or CANCEL
      """
  })
}

test "REBUILD asks about a quest that has been given options, and no answer swaps a later one" {
  with_prepared(veteran, () => {
    patch_story(`"id": "ferry",`, `"id": "ferry", "options": [{"id": "boat"}, {"id": "raft"}],`)
    expect untitled(send("mina", "REBUILD siege"))
      .starts_with("  1 ferry:boat\n  2 ferry:raft\nASK")
    (answer, way) = each(("2", "ferry:raft"), ("1", "ferry:boat"), ("any", "ferry:boat"))
    shown = untitled(send("mina", "ANSWER {answer}"))
    expect shown.starts_with("  play {way}\n  play spy:hand-over\n  swap ferry for {way}\n  item")
    expect shown.contains("OK preview: keeping 5 quests and playing 2,")
    expect send("mina", "CONFIRM").ends_with("checkpoints 2 (before) and 3 (kept)")
  })
}

test "REBUILD asks about choices that no character could make, and then keeps what it can" {
  with_prepared(veteran, () => {
    expect offered(send("mina", "REBUILD siege join-guard join-rebels"))
      == ["join-guard", "join-rebels"]
    expect send("mina", "ANSWER 1").contains("OK preview: keeping 7 quests and playing 0,")
    expect send("mina", "CONFIRM") == "OK hero can play siege; saved checkpoint 2"
  })
}

test "a rebuild for a quest that no character could reach is impossible" {
  with_prepared(veteran, () => {
    patch_story(`"court": 50`, `"court": 51`)
    expect send("mina", "REBUILD audience herbs")
      == "ERR impossible: no legal history leads from here to audience with herbs"
  })
}

test "a rebuild that might have kept more, or swapped less, says so whatever is answered" {
  with_exam(() => {
    // With the exile kept, or just not swapped, the only way to the throne would be the exam.
    prepare("mina", "bribe gate:east exile")
    (request, counts) =
      each(("throne", "1 quest and playing 1"), ("throne gate:west", "0 quests and playing 2"))
    expect send("mina", "REBUILD {request}")
      .starts_with("  1 office\n  2 exile  [the search gave up on this one]\nASK")
    expect send("mina", "ANSWER 2").starts_with("ERR gave_up")
    expect send("mina", "ANSWER {each("1", "any")}").ends_with("""
        swap exile for office
        the search gave up on keeping more
      OK preview: keeping {counts}, hero can play throne; CONFIRM or CANCEL
      """)
  })
}

test "a rebuild that finds no way, and can't rule one out, gives up and changes nothing" {
  with_exam(() => {
    prepare("mina", "office q0 bribe")
    shown = send("mina", "SHOW")
    expect send("mina", "REBUILD exam").starts_with("ERR gave_up")
    expect send("mina", "CONFIRM") == no_preview and send("mina", "SHOW") == shown
  })
}

test "a rebuild can't be confirmed after a refused one, or once the character has changed" {
  with_prepared(veteran, () => {
    expect send("mina", "REBUILD ferry").contains("OK preview")
    expect send("mina", "REBUILD nowhere").starts_with("ERR missing")
    expect send("mina", "CONFIRM") == no_preview

    expect send("mina", "REBUILD ferry").contains("OK preview")
    expect send("jun", "RESTORE 1").starts_with("OK")
    expect send("mina", "CONFIRM").starts_with("ERR changed")
  })
}

test "a rebuild needs room for both of its checkpoints" {
  with_prepared(veteran, () => {
    for _ in 0..98 { prepare("mina", "siege") }
    expect send("mina", "REBUILD ferry").contains("OK preview")
    expect send("mina", "CONFIRM").starts_with("ERR full")
    expect send("mina", "SHOW").count("  done ") == 7
    expect send("mina", "CHECKPOINTS").ends_with("OK 99 checkpoints")

    expect send("mina", "FORGET 2") == "OK forgot checkpoint 2"
    expect send("mina", "REBUILD ferry").contains("OK preview")
    expect send("mina", "CONFIRM").ends_with("checkpoints 100 (before) and 101 (kept)")
  })
}

test "when two testers confirm rebuilds at once, only one is applied, with both its checkpoints" {
  with_prepared(veteran, () => {
    expect send("mina", "REBUILD ferry").contains("OK preview")
    expect send("jun", "REBUILD siege join-guard").contains("OK preview")
    replies = simulate(only: [], () => tasks.map(["mina", "jun"], who => send(who, "CONFIRM")))
    expect replies.sorted()[0].starts_with("ERR changed")
    expect replies.sorted()[1].ends_with("checkpoints 2 (before) and 3 (kept)")
    expect send("mina", "SHOW").contains("join-guard") == replies[1].starts_with("OK")
    expect send("mina", "CHECKPOINTS").ends_with("OK 3 checkpoints")
  })
}

test "whatever fails, a rebuild is applied with both its checkpoints or not at all" {
  with_prepared(veteran, () => {
    expect send("mina", "REBUILD ferry").contains("OK preview")
    answer = send_despite_faults("CONFIRM")
    was_applied = not send("jun", "SHOW").contains("done ferry")
    if answer.starts_with("OK") { expect was_applied }
    if answer.starts_with("ERR down") { expect not was_applied }
    expect send("jun", "CHECKPOINTS")
      .ends_with(if was_applied { "OK 3 checkpoints" } else { "OK 1 checkpoint" })
  })
}
