import ./origins { Origin }
import ./quests { Goal }
import ./samples { demo, mark, marks }

const now = Moment.epoch()

fn jump(edit state: State, quest: Str, steps: Str) -> CheckpointNumber {
  origin = Origin.of_jump(state.character("hero").sheet)
  plan =
    Plan.checked(demo(), origin, Goal { quest: mark(quest) }, marks(steps)) else panic("no plan")
  state.confirm("hero", plan, "mina", now).backup
}

// Checkpoint 1 is blank, and checkpoint 2 is after "arrival".
fn prepared_twice() -> State {
  var state = State {}
  state.create("hero", now)
  _ = jump(edit state, "herbs", "arrival")
  _ = jump(edit state, "sick-child", "herbs")
  state
}

fn is_allowed<E>(make_edit: fn(edit State) fails E) -> Bool {
  before = prepared_twice()
  var after = copy before, tx = saved_state.fake_tx("", now)
  make_edit(edit after)
  saved_state.run_rules(before, after, edit tx)
  tx.broken_rule is none
}

test "the store refuses a change that would part a character from its checkpoint" {
  expect is_allowed(state => { _ = jump(edit state, "join-rebels", "sick-child") })
  expect not is_allowed(state => state.checkpoints.remove(("hero", 2)))
  expect not is_allowed(state => state.characters.remove("hero"))
  expect not is_allowed(state => {
    _ = state.characters.update("hero", hero => { hero.sheet = Sheet.blank() })
  })

  expect not is_allowed(state => {
    _ = state.checkpoints.update(("hero", 2), checkpoint => { checkpoint.sheet = Sheet.blank() })
  })
}

test "a checkpoint that the new definitions don't allow can only be restored anyway" {
  var state = prepared_twice()
  changed = samples.book_of(`{"id": "arrival", "gives": {"coin": 21}}`)
  expect state.restore(changed, "hero", 2, "mina", now) fails Refusal { code: :outdated, .. }
  expect state.restore(changed, "hero", 1, "mina", now) == Restored { added: 3, is_outdated: false }
  expect state.character("hero").sheet == Sheet.blank()
  expect state.restore(changed, "hero", 2, "mina", now, anyway: true)
    == Restored { added: none, is_outdated: true }
  expect state.character("hero").sheet == state.checkpoint("hero", 2).sheet
}

test "forgetting a checkpoint makes room for another, under a new number" {
  var state = prepared_twice()
  for _ in 2..max_checkpoints { _ = jump(edit state, "sick-child", "") }
  expect jump(edit state, "sick-child", "") fails Refusal { code: :full, .. }
  state.forget("hero", 7)
  expect jump(edit state, "sick-child", "") == 101
}

// Takes the character back to its arrival, and plays on from there.
fn rebuild(edit state: State) -> Saved {
  kept = sheets.replay(demo(), marks("arrival")).sheet
  origin = Origin.of_rebuild(state.character("hero").sheet, kept, is_certain: true)
  plan = Plan.checked(demo(), origin, Goal { quest: mark("seal-fate") }, marks("lost-seal"))
    else panic("no plan")
  state.confirm("hero", plan, "mina", now)
}

test "a rebuild saves what the character had, and then what it's replayed from" {
  expect is_allowed(state => { _ = rebuild(edit state) })
  var state = prepared_twice()
  had = state.character("hero").sheet
  expect rebuild(edit state) == Saved { backup: 3, start: 4 }
  expect state.checkpoint("hero", 3).sheet == had
  expect state.checkpoint("hero", 4).sheet.history == marks("arrival")
  expect state.character("hero").checkpoint == 4

  // There's nothing to undo here, so it's saved as a jump is.
  _ = state.restore(demo(), "hero", 4, "mina", now)
  expect rebuild(edit state) == Saved { backup: 6 }
  expect state.checkpoint("hero", 6).occasion == :jump(mark("seal-fate"))
}

fn undo(edit state: State, quest: Str) -> Undone {
  state.undo(demo(), "hero", mark(quest), "mina", now)
}

// Checkpoint 1 is blank, 2 is after "arrival", and 3, which is in use, is after "herbs" too.
fn prepared_thrice() -> State {
  var state = prepared_twice()
  _ = jump(edit state, "sick-child", "rat-cellar lost-seal")
  state
}

test "an undo saves what the character had, and leaves it at its checkpoint if it can" {
  var state = prepared_thrice()
  had = state.character("hero").sheet
  expect undo(edit state, "rat-cellar").saved == Saved { backup: 4, start: none }
  expect state.checkpoint("hero", 4).sheet == had
  expect state.character("hero").sheet.history == marks("arrival herbs lost-seal")
  expect state.character("hero").checkpoint == 3
}

test "if its checkpoint has the undone step, a character is replayed from the latest that fits" {
  expect is_allowed(state => {
    _ = jump(edit state, "sick-child", "rat-cellar")
    _ = undo(edit state, "herbs")
  })

  var state = prepared_thrice()
  expect undo(edit state, "herbs").saved == Saved { backup: 4, start: none }
  expect state.character("hero").checkpoint == 2
}

test "an undo doesn't leave a character at a checkpoint that's outdated" {
  var state = prepared_thrice()

  // The character has the same amounts as before, but checkpoints 2 and 3 don't.
  patched = samples.book_of(`
    {"id": "arrival", "gives": {"coin": 15}}, {"id": "herbs", "gives": {"ginseng": 2}},
    {"id": "rat-cellar", "gives": {"coin": 20}, "reputation": {"villagers": 5}},
    {"id": "lost-seal", "gives": {"jade-seal": 1}}
    `)
  _ = state.undo(patched, "hero", mark("lost-seal"), "mina", now)
  expect state.character("hero").checkpoint == 1
}

test "if no checkpoint fits, an undo saves a blank one too, which does for later undos" {
  var state = prepared_thrice()
  for number in [1, 2] { state.forget("hero", number) }
  expect undo(edit state, "herbs").saved == Saved { backup: 4, start: 5 }
  expect state.checkpoint("hero", 5).sheet == Sheet.blank()
  expect state.character("hero").checkpoint == 5
  expect undo(edit state, "rat-cellar").saved == Saved { backup: 6, start: none }
}

test "a character that an undo leaves with nothing needs no checkpoint" {
  var state = prepared_twice()
  state.forget("hero", 1)
  _ = undo(edit state, "herbs")
  expect undo(edit state, "arrival").saved == Saved { backup: 4, start: none }
  expect state.character("hero").checkpoint is none and state.is_anchored("hero")
}
