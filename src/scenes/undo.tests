// UNDO: what it takes out, refuses, saves and warns of.
import tasks
import server/scenarios { set_disk_fault }
import ../console_model { send }
import ./helpers {
  forger, history_seen_by, no_character, no_preview, patch_story, played, prepare, preview, restart,
  seller, send_despite_faults, sign_in, untouched, with_hero, with_prepared,
}

with scenarios

const seller_history = "arrival rat-cellar herbs sick-child lost-seal seal-fate:sell"

test "UNDO takes out one quest, and a checkpoint holds what the character had" {
  with_prepared(seller, () => {
    expect send("mina", "HELP").contains("  UNDO quest")
    expect send("mina", "UNDO rat-cellar") == """
        item coin 80 (was 95)
        item ginseng 0
        item jade-seal 0
        reputation court -10
        reputation villagers 20 (was 25)
      OK undid rat-cellar for hero; saved checkpoint 2
      """

    restart()
    expect send("mina", "SHOW").ends_with("OK hero replays legally from checkpoint 1")
    expect history_seen_by("mina") == "arrival herbs sick-child lost-seal seal-fate:sell"
    expect send("mina", "CHECKPOINTS")
      .contains("\n  2  6 quests done, before mina undid rat-cellar at ")
    expect send("mina", "JUMP rat-cellar").contains("OK preview: after 0 quests")
    expect send("mina", "RESTORE 2") == "OK hero is back at checkpoint 2; saved checkpoint 3"
    expect history_seen_by("mina") == seller_history
    expect send("mina", "SHOW").contains("  item coin 95\n")
  })
}

test "a choice is undone by its quest or its option, and can then be made the other way" {
  with_prepared(seller, () => {
    expect send("mina", each("undo seal-fate", "UNDO seal-fate:sell")) == """
        item coin 35 (was 95)
        item ginseng 0
        item jade-seal 1 (was 0)
        reputation court 0 (was -10)
        reputation villagers 25
      OK undid seal-fate:sell for hero; saved checkpoint 2
      """
    expect send("mina", "CHECKPOINTS").contains("before mina undid seal-fate:sell at ")
    expect played(send("mina", "JUMP join-guard")) == "seal-fate:return"
  })
}

test "one quest can be undone after another, but not twice" {
  with_prepared(seller, () => {
    expect send("mina", "UNDO rat-cellar").ends_with("saved checkpoint 2")
    expect send("mina", "UNDO sick-child") == """
        item coin 80
        item ginseng 2 (was 0)
        item jade-seal 0
        reputation court -10
        reputation villagers 0 (was 20)
      OK undid sick-child for hero; saved checkpoint 3
      """
    expect send("mina", "UNDO sick-child") == "ERR missing: this character hasn't done sick-child"
  })
}

test "an UNDO may leave the last jump's quest out of reach, and another jump mends that" {
  with_prepared(seller, () => {
    expect send("mina", "UNDO sick-child").ends_with("""
        reputation villagers 5 (was 25)
      OK undid sick-child for hero; saved checkpoint 2
      """)
    expect played(send("mina", "JUMP join-rebels")) == "sick-child"
  })
}

test "a refused UNDO saves nothing, and keeps the preview" {
  with_prepared(seller, () => {
    preview("mina", "ferry join-rebels")
    for quest in ["ferry", "seal-fate:return", "nowhere"] {
      expect send("mina", "UNDO {quest}") == "ERR missing: this character hasn't done {quest}"
    }

    for line in ["UNDO", "UNDO herbs arrival", "UNDO a:b:c"] {
      expect send("mina", line).starts_with("ERR usage")
    }

    expect send("mina", "UNDO herbs")
      == "ERR impossible: without herbs, sick-child couldn't have been played; try REBUILD"
    expect send("mina", "CHECKPOINTS").ends_with("OK 1 checkpoint")
    expect send("mina", "CONFIRM") == "OK hero can play ferry; saved checkpoint 2"

    sign_in("new", "mina")
    expect send("new", "UNDO rat-cellar") == no_character
  })
}

test "an UNDO drops its tester's preview or question, and another's can't be confirmed" {
  with_prepared(seller, () => {
    preview("jun", "ferry join-rebels")
    (goal, sequel, refusal) = each(
      ("ferry join-rebels", "CONFIRM", no_preview),
      ("siege", "ANSWER 1", "ERR usage: there's no question to answer"),
    )
    expect send("mina", "JUMP {goal}").contains(if sequel == "CONFIRM" { "OK" } else { "ASK" })
    expect send("mina", "UNDO rat-cellar").contains("OK undid")
    expect send("mina", sequel) == refusal
    expect send("jun", "CONFIRM").starts_with("ERR changed")
  })
}

test "an outdated character can't have a quest undone" {
  with_prepared(seller, () => {
    patch_story(`"coin": 20`, `"coin": 25`)
    refusal = send("mina", "UNDO {each("rat-cellar", "nowhere")}")
    expect refusal.starts_with("ERR outdated") and refusal.ends_with("; try REBUILD")
    expect history_seen_by("mina") == seller_history
    expect send("mina", "CHECKPOINTS").ends_with("OK 1 checkpoint")
  })
}

test "UNDO needs room for its checkpoint" {
  with_hero(() => {
    for _ in 0..99 { prepare("mina", "arrival") }
    prepare("mina", seller)
    expect send("mina", "UNDO ferry").starts_with("ERR missing")
    expect send("mina", "UNDO herbs").starts_with("ERR impossible")
    expect send("mina", "UNDO rat-cellar")
      == "ERR full: hero has too many checkpoints, so FORGET one"
    expect history_seen_by("mina") == seller_history
    expect send("mina", "FORGET 1") == "OK forgot checkpoint 1"
    expect send("mina", "UNDO rat-cellar").ends_with("for hero; saved checkpoint 101")
  })
}

test "a quest from before the character's checkpoint is undone, and it's replayed from an earlier one" {
  with_prepared(seller, () => {
    prepare("mina", "ferry join-rebels")
    expect send("mina", "UNDO rat-cellar").ends_with("for hero; saved checkpoint 3")
    expect send("mina", "SHOW").ends_with("OK hero replays legally from checkpoint 1")
    expect send("mina", "FORGET 1").starts_with("ERR usage")
    for number in [2, 3] { expect send("mina", "FORGET {number}").starts_with("OK") }
  })
}

test "if no checkpoint fits what's left, UNDO saves a blank one too, and needs room for both" {
  with_prepared(seller, () => {
    for _ in 0..99 { prepare("mina", "join-rebels") }
    expect send("mina", "FORGET 1") == "OK forgot checkpoint 1"
    expect send("mina", "UNDO rat-cellar")
      == "ERR full: hero needs room for two more checkpoints, so FORGET some"
    expect send("mina", "CHECKPOINTS").ends_with("OK 99 checkpoints")

    expect send("mina", "FORGET 2") == "OK forgot checkpoint 2"
    expect send("mina", "UNDO rat-cellar").ends_with("""
        also saved checkpoint 102, a blank one to replay hero from
      OK undid rat-cellar for hero; saved checkpoint 101
      """)

    restart()
    expect send("mina", "SHOW").ends_with("OK hero replays legally from checkpoint 102")
    listing = send("mina", "CHECKPOINTS").lines().map(line => "{line.cut_text(" at ").0}")
    expect listing.last_items(3) == [
      "  101  6 quests done, before mina undid rat-cellar",
      "  102  0 quests done, before mina replayed the history without rat-cellar",
      "OK 100 checkpoints",
    ]
  })
}

test "undoing a character's only quest saves no blank checkpoint, though no other fits" {
  with_prepared("herbs", () => {
    prepare("mina", "herbs")
    expect send("mina", "FORGET 1") == "OK forgot checkpoint 1"
    expect send("mina", "UNDO arrival")
      == "  item coin 0 (was 20)\nOK undid arrival for hero; saved checkpoint 3"
    expect send("mina", "SHOW") == untouched
    expect send("mina", "CHECKPOINTS").lines().map(line => "{line.cut(',').0}")
      == ["  2  1 quest done", "  3  1 quest done", "OK 2 checkpoints"]
  })
}

test "UNDO says so if its step can't be played now" {
  with_prepared(forger, () => {
    expect send("mina", "UNDO forged-decree") == """
        item coin 65
        item ginseng 0
        item jade-seal 0
        reputation court -30
        reputation rebels 40
        reputation villagers 25
        forged-decree can't be played now; try JUMP or REBUILD
      OK undid forged-decree for hero; saved checkpoint 2
      """
    expect send("mina", "UNDO seal-fate")
      .ends_with("  reputation villagers 25\nOK undid seal-fate:sell for hero; saved checkpoint 3")
    expect send("mina", "JUMP forged-decree").contains("OK preview: after 0 quests")
  })
}

test "UNDO warns of an unplayable step just above its OK, even if it saved a blank checkpoint" {
  with_prepared(forger, () => {
    prepare("mina", "siege")
    expect send("mina", "FORGET 1") == "OK forgot checkpoint 1"
    expect send("mina", "UNDO forged-decree").ends_with("""
        also saved checkpoint 4, a blank one to replay hero from
        forged-decree can't be played now; try JUMP or REBUILD
      OK undid forged-decree for hero; saved checkpoint 3
      """)
  })
}

test "UNDO warns that the undone option can't be played, though another option could be" {
  quests = `
    {"id": "wages", "gives": {"coin": 1}}, {"id": "end"},
    {"id": "gate", "options": [{"id": "boast", "holds": {"coin": 1}}, {"id": "fight"}]},
    {"id": "feast", "spends": {"coin": 1}}
    `
  with_hero([], "\{\"quests\": [{quests}]}", () => {
    prepare("mina", "end gate:boast feast")
    expect send("mina", "UNDO gate") == """
        item coin 0
        gate:boast can't be played now; try JUMP or REBUILD
      OK undid gate:boast for hero; saved checkpoint 2
      """
    expect send("mina", "JUMP gate").contains("OK preview: after 0 quests")
  })
}

test "when two testers undo at once, the second is judged by what the first has left" {
  with_prepared(seller, () => {
    // The ferry can be paid for without either of these quests, but not without both.
    prepare("mina", "spy join-rebels")
    (other, refusal) = each(("seal-fate", "ERR impossible"), ("rat-cellar", "ERR missing"))
    turns = [("mina", "rat-cellar"), ("jun", other)]
    replies =
      simulate(only: [], () => tasks.map(turns, ((who, quest)) => send(who, "UNDO {quest}")))
    first = if replies[0].contains("OK undid") { 0 } else { 1 }
    expect replies[first].ends_with("saved checkpoint 3")
      and replies[1 - first].starts_with(refusal)

    left = history_seen_by("mina")
    expect left.words().count() == 7 and not left.contains(turns[first].1)
    expect send("mina", "CHECKPOINTS").ends_with("OK 3 checkpoints")
  })
}

test "when one tester undoes as another confirms, neither change is lost" {
  with_prepared(seller, () => {
    preview("jun", "ferry join-rebels")
    turns = [("mina", "UNDO rat-cellar"), ("jun", "CONFIRM")]
    replies = simulate(only: [], () => tasks.map(turns, ((who, line)) => send(who, line)))
    was_confirmed = replies[1] == "OK hero can play ferry; saved checkpoint 2"
    expect was_confirmed or replies[1].starts_with("ERR changed")
    expect replies[0].ends_with("saved checkpoint {if was_confirmed { 3 } else { 2 }}")
    expect history_seen_by("mina")
      == seller_history.replace(" rat-cellar", "") + if was_confirmed { " join-rebels" } else { "" }
  })
}

test "an UNDO that can't be saved changes nothing, and keeps the preview" {
  with_prepared(seller, () => {
    preview("mina", "ferry join-rebels")
    set_disk_fault(:full)
    expect send("mina", "UNDO rat-cellar") == "ERR down: nothing was saved, so try again later"
    set_disk_fault(:ok)
    expect send("mina", "CONFIRM") == "OK hero can play ferry; saved checkpoint 2"
  })
}

test "whatever fails, a quest is undone with all its checkpoints or not at all" {
  with_prepared(seller, () => {
    prepare("mina", "join-rebels")
    expect send("mina", "FORGET 1") == "OK forgot checkpoint 1"
    answer = send_despite_faults("UNDO rat-cellar")
    was_undone = history_seen_by("jun") != seller_history
    if answer.contains("OK undid") { expect was_undone }
    if answer.starts_with("ERR down") { expect not was_undone }
    expect send("jun", "SHOW").ends_with("legally from checkpoint {if was_undone { 4 } else { 2 }}")
    expect send("jun", "CHECKPOINTS")
      .ends_with(if was_undone { "OK 3 checkpoints" } else { "OK 1 checkpoint" })
  })
}
