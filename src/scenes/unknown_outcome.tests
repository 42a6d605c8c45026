// ERR unknown: a change that may or may not have been saved.
import server/scenarios
import ../console_model { send }
import ./helpers { preview, rebel, restart, with_prepared }

with scenarios

const outcome_unknown = "ERR unknown: the change may have been saved, and you can't tell until a later change succeeds or the server restarts"

// The next write reaches the disk, but its sync fails, and so does all that would take it back.
fn break_disk() {
  scenarios.main_host().edit_disk(disk => { disk.failing_changes = [1] + List.filled(1_000, 0) })
}

fn mend_disk() {
  scenarios.main_host().edit_disk(disk => disk.failing_changes.clear())
}

fn all_seen_by(tester: Str) -> Text {
  ["CHARACTERS", "SHOW", "CHECKPOINTS"].map(line => send(tester, line)).join("\n")
}

test "after ERR unknown, the tester is told when SHOW can be trusted again" {
  with_prepared(rebel, () => {
    break_disk()
    expect send("mina", "UNDO spy") == outcome_unknown
    mend_disk()
    expect send("mina", "CREATE minji") == "OK created minji"
    shown = send("mina", "SHOW")
    restart(by_kill: true)
    expect send("mina", "SHOW") == shown
  })
}

test "any change that got ERR unknown is settled by just what the advice says to wait for" {
  with_prepared(rebel, () => {
    for line in ["CREATE other", "RESTORE 1", "RESTORE 2"] {
      expect send("mina", line).starts_with("OK")
    }

    preview("mina", "siege lost-seal")
    break_disk()
    doubtful = each("CREATE more", "DELETE other", "CONFIRM", "UNDO spy", "RESTORE 1", "FORGET 1")
    answer = send("mina", doubtful)

    // A RESTORE to where the character is changes nothing, but a tester would count it.
    later = each("CREATE minji", "RESTORE 2", "a restart")
    if later == "a restart" {
      mend_disk()
      restart(by_kill: true)
    } else {
      expect send("jun", later).starts_with("ERR down")
      mend_disk()
      expect send("jun", later).starts_with("OK")
    }

    seen = all_seen_by("mina")
    restart(by_kill: each(true, false))
    expect all_seen_by("mina") == seen
    expect answer == outcome_unknown
  })
}
