// The stored characters and their checkpoints.
import server/rules
import server/saved_state
import server/store
import ./names { Name }
import ./plans { Plan }
import ./quests { Book, Mark, Step }
import ./reply { Refusal }
import ./sheets { Sheet }
import ./undoing { Undo }

const max_characters = 10_000
const max_checkpoints = 100  // For each character.

// Each character's checkpoints count from 1, and a number is never used again.
pub type CheckpointNumber = Int

pub data Character {
  created: Moment,
  sheet: Sheet,
  checkpoint: CheckpointNumber? = none,  // Where its latest quests were played from.
  checkpoints_made: Int = 0,
}

// A character as it was just before a tester changed it, or as a rebuild or an undo had taken it
// back to.
pub data Checkpoint { sheet: Sheet, occasion: Occasion, tester: Text, saved: Moment }

pub type Occasion =
  | jump(quest: Mark)
  | restore(CheckpointNumber)
  | rebuild(quest: Mark)
  | undo(Step)
  | replay(without: Step)  // An undo had no other checkpoint to replay the character from.

pub Checkpoint is store.Row {
  version = 2
  fn upgrade(take old: CheckpointV1) -> Checkpoint {
    Checkpoint {
      sheet: old.sheet,
      occasion: :jump(old.quest),
      tester: old.tester,
      saved: old.saved,
    }
  }
}

data CheckpointV1 { sheet: Sheet, quest: Mark, tester: Text, saved: Moment }

pub CheckpointV1 is store.Row

pub type State {
  characters: store.Table<Name, Character> = store.Table(max_rows: max_characters),
  checkpoints: store.Table<(Name, CheckpointNumber), Checkpoint> = store.Table(),
}

pub State is store.Tables

pub const database = saved_state.Database<State>.new()

pub State is saved_state.Stored {
  // This runs after every change, and nothing is saved if a rule is broken. It's also proved that
  // no command breaks one, including any that's added later.
  fn rules(before: State, after: State, edit tx: saved_state.Tx) {
    checkpoints_are_fixed = after.checkpoints.all_changes(
      before.checkpoints,
      (_, was, now) => was is none or now is none or was == now,
    )
    kept_fixed = tx.keeps_rule("a checkpoint is never edited", checkpoints_are_fixed)
    proved require kept_fixed

    are_anchored = after.characters.all_changes(
      before.characters,
      (name, _, _) => after.is_anchored(name),
    )
      and after.checkpoints.all_changes(
        before.checkpoints,
        ((name, _), _, _) => after.is_anchored(name),
      )
    tx.guard_rule("a character's history continues its checkpoint's", are_anchored)
    if not tx.skips_proof {
      proved require if before.is_valid() { after.is_valid() }
      proved require if before.is_valid() { are_anchored }
    }
  }
}

// **Every character can be replayed from its checkpoint,** which is there, and holds the start of
// its history. No checkpoint outlives its character.
spec fn State.is_valid(self) -> Bool {
  (every name: Name {
    if @characters.row(name) is some(character) {
      if character.checkpoint is some(number) {
        @checkpoints.row((name, number)) is some(checkpoint)
          and checkpoint.sheet.history.is_prefix_of(character.sheet.history)
      } else {
        character.sheet.history.is_empty()
      }
    }
  })
    and every key: (Name, CheckpointNumber) {
      if @checkpoints.row(key) is not none { @characters.row(key.0) is not none }
    }
}

pub proof fn new_state_is_valid() { claim State {}.is_valid() }

fn State.is_anchored(self, name: Name) -> Bool {
  character = @characters.get(name) else return @checkpoints.count_under(name) == 0
  number = character.checkpoint else return character.sheet.history.is_empty()
  @checkpoints.get((name, number)) is some(checkpoint)
    and character.sheet.continues(checkpoint.sheet)
}

type Outcome<T: Copy + Owned> = saved(T) | refused(Refusal)

// Runs `apply` on a draft of the State, and returns once its edits are on disk.
pub fn change<T: Copy + Owned>(
  apply: pure fn(edit State, Moment) -> T fails Refusal uses nothing,
) -> T {
  outcome = database.change(rules.no_caller(), (state, tx) => {
    Outcome<T>.saved(apply(edit state, tx.now)) catch refusal {
      tx.rollback()
      Outcome<T>.refused(refusal)
    }
  }) catch e {
    Log.line("can't save a change: {e}")
    if not e.had_no_effect() {
      fail Refusal(
        :unknown,
        "the change may have been saved, and you can't tell until a later change succeeds or the server restarts",
      )
    }

    if e.cause is :no_memory {
      fail Refusal(:full, "the server's memory is full, so FORGET checkpoints or DELETE characters")
    }

    fail Refusal(:down, "nothing was saved, so try again later")
  }

  match outcome {
    :saved(value) => value
    :refused(refusal) => fail refusal
  }
}

pub fn State.character_names(self) -> List<Name> { @characters.all().keys() }

pub fn State.character(self, name: Name) -> Character {
  @characters.get(name) else fail Refusal(:missing, "there's no character {name}")
}

pub fn State.create(edit self, name: Name, now: Moment) {
  // A new character has nothing, and never takes the place of another.
  claim succeeds
    == ((old @characters).row(name) is none and old @characters.size() < max_characters)
  claim if succeeds {
    @characters.row(name) is some(created)
      and created.sheet.history.is_empty()
      and created.sheet.items.is_empty()
      and created.sheet.reputation.is_empty()
      and created.checkpoint is none
  }

  // No other character changes, and no checkpoint does.
  claim @characters.differs_only_at(old @characters, name)
  claim identical(@checkpoints, old @checkpoints)

  if @characters.has(name) { fail Refusal(:exists, "there's already a character {name}") }
  if @characters.size() >= max_characters { fail Refusal(:full, "there are too many characters") }
  @characters.insert(name, Character { created: now, sheet: Sheet.blank() })
}

pub fn State.checkpoint(self, name: Name, number: CheckpointNumber) -> Checkpoint {
  @checkpoints.get((name, number)) else fail Refusal(:missing, "{name} has no checkpoint {number}")
}

// The checkpoints that one change saved. `backup` holds what the character had. `start` is only
// saved if its new history needs another checkpoint to be replayed from.
pub data Saved { backup: CheckpointNumber, start: CheckpointNumber? = none }

// Saves the character as a new checkpoint, and applies the plan.
pub fn State.confirm(edit self, name: Name, plan: Plan, tester: Str, now: Moment) -> Saved {
  // **What was previewed.** The character gets exactly the plan's result, and only if it's still as
  // the plan found it. The first checkpoint holds what it had, even if that's outdated.
  claim if succeeds {
    (old @characters).row(name) is some(was)
      and was.sheet.is_like(plan.origin.before)
      and @characters.row(name) is some(prepared)
      and identical(prepared.sheet, plan.after)
      and prepared.checkpoint == (result.start else result.backup)
      and @checkpoints.row((name, result.backup)) is some(checkpoint)
      and identical(checkpoint.sheet, was.sheet)
  }

  // It's replayed from the plan's start, which only gets a checkpoint of its own if it differs.
  claim if succeeds {
    (result.start is none) == plan.origin.before.is_like(plan.start())
  }

  claim if succeeds and result.start is some(kept) {
    @checkpoints.row((name, kept)) is some(checkpoint) and identical(checkpoint.sheet, plan.start())
  }

  // It's only refused for a character that has changed, or has no room for the checkpoints.
  claim if (old @characters).row(name) is some(was) and was.sheet.is_like(plan.origin.before) {
    needed = if plan.origin.before.is_like(plan.start()) { 1 } else { 2 }
    succeeds == ((old @checkpoints).count_in(:under(name)) + needed <= max_checkpoints)
  }

  claim if fails { identical(self, old self) }

  // No other character changes, and no earlier checkpoint does.
  claim @characters.differs_only_at(old @characters, name)
  claim if succeeds {
    every key: (Name, CheckpointNumber) {
      if key.0 == name and (key.1 == result.backup or result.start == key.1) {
        (old @checkpoints).row(key) is none
      } else {
        identical(@checkpoints.row(key), (old @checkpoints).row(key))
      }
    }
  }

  var character = @character(name)
  if not character.sheet.matches(plan.origin.before) {
    command = if plan.origin.is_rebuild() { "REBUILD" } else { "JUMP" }
    fail Refusal(:changed, "{name} has changed since the preview, so {command} again")
  }

  quest = plan.goal.quest
  saved = if plan.origin.before.matches(plan.start()) {
    @save_checkpoints(name, edit character, :jump(quest), tester, now)
  } else {
    kept = Checkpoint { sheet: plan.start(), occasion: :jump(quest), tester, saved: now }
    @save_checkpoints(name, edit character, :rebuild(quest), tester, now, start: kept)
  }

  checkpoint = saved.start else saved.backup
  @characters.put(name, Character { ..character, sheet: plan.after, checkpoint })
  saved
}

// Saves the character as it is, and then any `start`, or neither if there isn't room for both.
fn State.save_checkpoints(
  edit self,
  name: Name,
  edit character: Character,
  occasion: Occasion,
  tester: Str,
  now: Moment,
  take start: Checkpoint? = none,
) -> Saved {
  room = max_checkpoints - @checkpoints.count_under(name)
  if start is not none and room < 2 {
    fail Refusal(:full, "{name} needs room for two more checkpoints, so FORGET some")
  }

  if room < 1 {
    fail Refusal(:full, "{name} has too many checkpoints, so FORGET one")
  }

  had = Checkpoint { sheet: character.sheet, occasion, tester, saved: now }
  backup = @add_checkpoint(name, edit character, had)
  second = take start else return Saved { backup }
  Saved { backup, start: @add_checkpoint(name, edit character, second) }
}

fn State.add_checkpoint(
  edit self,
  name: Name,
  edit character: Character,
  take checkpoint: Checkpoint,
) -> CheckpointNumber {
  character.checkpoints_made += 1
  @checkpoints.insert((name, character.checkpoints_made), checkpoint)
  character.checkpoints_made
}

pub fn State.checkpoints_of(self, name: Name) -> store.Iter<(Name, CheckpointNumber), Checkpoint> {
  @checkpoints.all().under(name)
}

// One of the character's checkpoints has this history, and these items and reputation.
spec fn State.holds(self, name: Name, sheet: Sheet) -> Bool {
  any number: CheckpointNumber {
    @checkpoints.row((name, number)) is some(checkpoint) and checkpoint.sheet.is_like(sheet)
  }
}

fn State.has_checkpoint_like(self, name: Name, sheet: Sheet) -> Bool {
  claim result == @holds(name, sheet)

  for row in @checkpoints_of(name) {
    prove @checkpoints.row((name, row.key().1)) is some(found) and identical(found, row.value())
    if row.value().sheet.matches(sheet) { return true }
  }

  false
}

// `added` is the checkpoint that the character was saved as first, if it needed one.
pub data Restored { added: CheckpointNumber?, is_outdated: Bool }

// Every checkpoint is kept, so the tester can go forward to a later one afterward. With `anyway`,
// this one may be outdated.
pub fn State.restore(
  edit self,
  book: Book,
  name: Name,
  number: CheckpointNumber,
  tester: Str,
  now: Moment,
  anyway: Bool = false,
) -> Restored {
  // **Returning.** The character becomes exactly what the checkpoint holds.
  claim if succeeds {
    (old @checkpoints).row((name, number)) is some(checkpoint)
      and @characters.row(name) is some(restored)
      and identical(restored.sheet, checkpoint.sheet)
      and restored.checkpoint == number
  }

  // **It's only left outdated** by `anyway`, and the result says whether it is.
  claim if succeeds and @characters.row(name) is some(restored) {
    if restored.sheet.is_earned(book) {
      not result.is_outdated
    } else {
      anyway and result.is_outdated
    }
  }

  // **Nothing is lost.** A checkpoint holds what the character had, even if that's outdated.
  claim if succeeds {
    (old @characters).row(name) is some(was) and @holds(name, was.sheet)
  }

  // It saves one only if none held that already, and no earlier one changes.
  claim if succeeds and (old @characters).row(name) is some(was) {
    if result.added is some(added) {
      not (old self).holds(name, was.sheet)
        and (old @checkpoints).row((name, added)) is none
        and @checkpoints.row((name, added)) is some(checkpoint)
        and identical(checkpoint.sheet, was.sheet)
        and @checkpoints.differs_only_at(old @checkpoints, (name, added))
    } else {
      identical(@checkpoints, old @checkpoints)
    }
  }

  // **No checkpoint is stranded.** One that still replays can be restored, and with `anyway` so can
  // any other, unless there's no room to save the character.
  claim if (old @characters).row(name) is some(was)
      and (old @checkpoints).row((name, number)) is some(checkpoint) {
    if not (anyway or checkpoint.sheet.replays(book)) {
      fails Refusal { code: :outdated, .. }
    } else if (old self).holds(name, was.sheet)
        or (old @checkpoints).count_in(:under(name)) < max_checkpoints {
      succeeds
    } else {
      fails Refusal { code: :full, .. }
    }
  }

  claim if fails { identical(self, old self) }
  claim @characters.differs_only_at(old @characters, name)

  var character = @character(name)
  sheet = @checkpoint(name, number).sheet
  is_outdated = not sheet.replays(book)
  if is_outdated and not anyway {
    reason = "the quests have changed, and checkpoint {number} no longer replays"
    fail Refusal(:outdated, "{reason}; try RESTORE {number} anyway")
  }

  added: CheckpointNumber? = if @has_checkpoint_like(name, character.sheet) {
    none
  } else {
    @save_checkpoints(name, edit character, :restore(number), tester, now).backup
  }

  @characters.put(name, Character { ..character, sheet, checkpoint: number })
  Restored { added, is_outdated }
}

// `saved.start` is a blank checkpoint, if the quests that are left had no other to be replayed
// from.
pub data Undone { undo: Undo, saved: Saved }

// Saves the character as a new checkpoint, and takes one step out of its history.
pub fn State.undo(
  edit self,
  book: Book,
  name: Name,
  named: Mark,
  tester: Str,
  now: Moment,
) -> Undone {
  // **One step comes out,** and a new checkpoint holds exactly what the character had.
  claim if succeeds {
    (old @characters).row(name) is some(was)
      and result.undo.is_of(book, was.sheet, named)
      and @characters.row(name) is some(changed)
      and identical(changed.sheet, result.undo.after)
      and @checkpoints.row((name, result.saved.backup)) is some(checkpoint)
      and identical(checkpoint.sheet, was.sheet)
  }

  // Any quests that are left can be replayed from its checkpoint, which isn't outdated.
  claim if succeeds and @characters.row(name) is some(changed) {
    if changed.checkpoint is some(number) {
      @is_start(book, name, number, changed.sheet)
    } else {
      changed.sheet.history.is_empty()
    }
  }

  // It only saves a second checkpoint if they have no other.
  claim if succeeds and result.saved.start is not none {
    not result.undo.after.history.is_empty() and every number: CheckpointNumber {
      not (old self).is_start(book, name, number, result.undo.after)
    }
  }

  // A step that can go is only refused for lack of room, and one checkpoint's room is enough for a
  // character that has a blank one.
  claim if (old @characters).row(name) is some(was)
      and was.sheet.is_earned(book)
      and undoing.can_go(book, was.sheet.history, named) {
    needed = if (old self).holds(name, Sheet.blank()) { 1 } else { 2 }
    succeeds
      or (fails Refusal { code: :full, .. }
        and (old @checkpoints).count_in(:under(name)) + needed > max_checkpoints)
  }

  claim if fails { identical(self, old self) }

  // No other character changes, and no earlier checkpoint does.
  claim @characters.differs_only_at(old @characters, name)
  claim if succeeds {
    every key: (Name, CheckpointNumber) {
      if key.0 == name and (key.1 == result.saved.backup or result.saved.start == key.1) {
        (old @checkpoints).row(key) is none
      } else {
        identical(@checkpoints.row(key), (old @checkpoints).row(key))
      }
    }
  }

  var character = @character(name)
  undo = undoing.take_out(book, character.sheet, named)
  earlier = @find_start(book, name, undo.after)
  blank: Checkpoint? = if earlier is none and not undo.after.history.is_empty() {
    Checkpoint { sheet: Sheet.blank(), occasion: :replay(undo.step), tester, saved: now }
  } else {
    none
  }

  saved = @save_checkpoints(name, edit character, :undo(undo.step), tester, now, start: blank)
  checkpoint = earlier else saved.start
  @characters.put(name, Character { ..character, sheet: undo.after, checkpoint })
  Undone { undo, saved }
}

// The checkpoint holds a beginning of the sheet's history, and isn't outdated.
spec fn State.is_start(
  self,
  book: Book,
  name: Name,
  number: CheckpointNumber,
  sheet: Sheet,
) -> Bool {
  @checkpoints.row((name, number)) is some(checkpoint)
    and checkpoint.sheet.history.is_prefix_of(sheet.history)
    and checkpoint.sheet.is_earned(book)
}

// The character's latest checkpoint that the sheet can be replayed from.
fn State.find_start(self, book: Book, name: Name, sheet: Sheet) -> CheckpointNumber? {
  claim if result is some(number) {
    @is_start(book, name, number, sheet)
  } else {
    every number: CheckpointNumber { not @is_start(book, name, number, sheet) }
  }

  for row in @checkpoints_of(name).reversed() {
    invariant every number: CheckpointNumber {
      if @is_start(book, name, number, sheet) { _rest.rows_left().has((name, number)) }
    }

    prove @checkpoints.row((name, row.key().1)) is some(found) and identical(found, row.value())
    earlier = row.value().sheet
    if sheet.continues(earlier) and earlier.replays(book) { return row.key().1 }
  }

  none
}

pub fn State.forget(edit self, name: Name, number: CheckpointNumber) {
  // Any checkpoint can go, except for the one that the character's quests are replayed from.
  claim succeeds
    == (@characters.row(name) is some(character)
      and character.checkpoint != number
      and (old @checkpoints).row((name, number)) is not none)
  claim if succeeds { @checkpoints.row((name, number)) is none }

  // No character changes, and no other checkpoint does.
  claim identical(@characters, old @characters)
  claim @checkpoints.differs_only_at(old @checkpoints, (name, number))

  if @character(name).checkpoint == number {
    fail Refusal(:usage, "{name} was prepared from checkpoint {number}, so it has to stay")
  }

  _ = @checkpoint(name, number)
  @checkpoints.remove((name, number))
}

pub fn State.delete(edit self, name: Name) {
  // The character goes with all of its checkpoints, so a later one of that name inherits none.
  claim succeeds == ((old @characters).row(name) is not none)
  claim if succeeds {
    @characters.row(name) is none
      and every number: CheckpointNumber { @checkpoints.row((name, number)) is none }
  }

  // No other character changes, and none of their checkpoints does.
  claim @characters.differs_only_at(old @characters, name)
  claim every key: (Name, CheckpointNumber) {
    key.0 == name or identical(@checkpoints.row(key), (old @checkpoints).row(key))
  }

  _ = @character(name)
  for key in @checkpoints_of(name).keys() { @checkpoints.remove(key) }
  @characters.remove(name)
}
