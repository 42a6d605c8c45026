// The questions that a jump asks, at a fork or when stated choices clash.
import server/scenarios
import ../console_model { send, which_can_go, which_can_go_from_here }
import ./helpers { offered, played, preview, rebel, untitled, with_exam, with_hero, with_prepared }

with scenarios

test "the tester is asked at each fork where either branch would do" {
  with_hero(() => {
    expect send("mina", "JUMP siege") == """
        1 seal-fate:return  옥새의 운명 (The seal's fate)
        2 seal-fate:sell  옥새의 운명 (The seal's fate)
      ASK which of these exclusive branches? ANSWER a number, or any
      """
    expect send("mina", "CONFIRM") == "ERR usage: there's no preview to confirm"
    expect send("mina", "ANSWER {each(0, 3)}") == "ERR usage: that isn't one of the answers"
    expect send("mina", "ANSWER 1").contains("  2 join-rebels")
    expect send("mina", "ANSWER 2").contains("  2 spy:hand-over")

    shown = send("mina", "ANSWER 2")
    expect ["seal-fate:return", "join-rebels", "spy:hand-over"].all(
      step => shown.contains("play {step}")
    )
    expect send("mina", "ANSWER 1") == "ERR usage: there's no question to answer"
    expect send("mina", "CONFIRM") == "OK hero can play siege; saved checkpoint 1"
  })
}

test "nothing is asked when the quest or the stated choices settle every fork" {
  with_hero(() => preview("mina", each("audience", "siege seal-fate:sell spy:spare")))
}

test "ANSWER any skips the rest of the questions" {
  with_hero(() => {
    expect send("mina", "JUMP siege").contains("ASK")
    expect send("mina", "ANSWER any").contains("OK preview")
  })
}

test "when stated choices exclude each other, the tester is asked which can go" {
  with_hero(() => {
    expect send("mina", "JUMP spy sick-child join-guard join-rebels") == """
        1 without join-guard  금군 입대 (Joining the royal guard)
        2 without join-rebels  활빈당 가입 (Joining the rebels)
      ASK no legal history has all those choices; which can go? ANSWER a number, or CANCEL
      """
    expect send("mina", each("CONFIRM", "ANSWER any", "ANSWER 3")).starts_with("ERR usage")
    shown = send("mina", "ANSWER 2")
    expect shown.contains("play join-guard") and shown.contains("play sick-child")
    expect not shown.contains("join-rebels") and shown.contains("OK preview")
  })
}

test "a choice that's stated twice is offered once" {
  with_hero(() => {
    expect send("mina", "JUMP spy join-guard join-rebels join-guard")
      == send("mina", "JUMP spy join-guard join-rebels")
  })
}

test "a choice that would spend what the quest needs is pointed out" {
  with_hero(() => {
    expect send("mina", "JUMP sick-child herb-market").starts_with("  1 without herb-market")
  })
}

// Any clash will do, so the order of the questions here is just the one that they come in today.
test "choices that clash twice are asked about one clash at a time" {
  with_hero(() => {
    line = "JUMP siege herbs join-guard join-rebels spy:spare spy:hand-over"
    first = send("mina", line)
    expect send("jun", line) == first
    expect offered(first) == ["spy:spare", "spy:hand-over"]
    expect offered(send("mina", "ANSWER 2")) == ["join-guard", "join-rebels"]

    shown = send("mina", "ANSWER 1")
    expect shown == send("jun", "JUMP siege herbs join-rebels spy:spare")
    expect shown.ends_with("""
        item coin 5 (was 0)
        item ginseng 0
        reputation court -20 (was 0)
        reputation rebels 40 (was 0)
        reputation villagers 25 (was 0)
      OK preview: after 7 quests, hero can play siege; CONFIRM or CANCEL
      """)
  })
}

test "a choice that clashes with the quest itself is asked about alone" {
  with_hero(() => {
    expect offered(send("mina", "JUMP forged-decree herbs join-guard seal-fate:sell"))
      == ["seal-fate:sell"]
    expect offered(send("mina", "ANSWER 1")) == ["join-guard"]
    shown = send("mina", "ANSWER 1")
    expect shown.contains("after 8 quests") and shown.contains("item jade-seal 1 (was 0)")

    expect offered(send("mina", "JUMP sick-child herb-market sick-child")) == ["sick-child"]
  })
}

test "nothing is asked about clashing choices if the quest can't be reached without them" {
  with_prepared(rebel, () => {
    expect send("mina", "JUMP join-guard seal-fate:sell seal-fate:return")
      .starts_with("ERR impossible")
    expect send("mina", "ANSWER 1") == "ERR usage: there's no question to answer"
  })
}

test "a JUMP's question about a clash only speaks of histories from here, and suggests REBUILD" {
  with_prepared(rebel, () => {
    expect untitled(send("mina", "JUMP siege spy:hand-over"))
      == "  1 without spy:hand-over\n{which_can_go_from_here}"

    expect untitled(send("mina", "JUMP siege join-guard spy:hand-over"))
      == "  1 without spy:hand-over\n{which_can_go_from_here}"
    expect untitled(send("mina", "ANSWER 1")) == "  1 without join-guard\n{which_can_go_from_here}"
  })
}

test "a question about a clash speaks of every history in a REBUILD, or for a new character" {
  with_prepared(rebel, () => {
    expect send("mina", "REBUILD siege join-guard join-rebels").ends_with(which_can_go)
    expect send("mina", "RESTORE 1").starts_with("OK")
    expect send("mina", "JUMP siege join-guard join-rebels").ends_with(which_can_go)
  })
}

test "when the search gives up on doing without a choice, the question says so" {
  with_exam(() => {
    expect send("mina", "JUMP office exam exile")
      == "  1 without exile  [the search gave up on this one]\n{which_can_go}"
    expect send("mina", "JUMP office exam bribe")
      == "  1 without exam\n  2 without bribe  [the search gave up on this one]\n{which_can_go}"

    // The question stays open.
    expect send("mina", "ANSWER 2").starts_with("ERR gave_up")
    expect played(send("mina", "ANSWER 1")) == "bribe"
  })
}

test "a choice is listed and marked if the search gives up on whether it belongs in a clash" {
  with_exam(() => {
    // Doing without the bribe leaves the exam, which may be a clash by itself.
    expect send("mina", "JUMP q0 exile office exam bribe")
      == "  1 without exam\n  2 without bribe  [the search gave up on this one]\n{which_can_go}"
    expect offered(send("mina", "ANSWER 1")) == ["exile", "office"]

    // These two surely clash, but it can't tell whether it's enough to drop one.
    expect send("mina", "JUMP q0 exam exile office") == """
        1 without exile  [the search gave up on this one]
        2 without office  [the search gave up on this one]
      {which_can_go}
      """

    // It can't tell whether the quest can be reached at all, so it doesn't call that impossible.
    expect send("mina", "JUMP exam exile office bribe")
      == "  1 without bribe  [the search gave up on this one]\n{which_can_go}"
  })
}
