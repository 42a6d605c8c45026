// The stored characters.
import server/rules
import server/saved_state
import server/store
import ./names { Name }
import ./reply { Refusal }
import ./sheets { Sheet }

const max_characters = 10_000

pub data Character { created: Moment, sheet: Sheet }

pub type State { characters: store.Table<Name, Character> = store.Table(max_rows: max_characters) }

pub State is store.Tables

pub const database = saved_state.Database<State>.new()

pub State is saved_state.Stored {
  fn rules(_before: State, _after: State, edit _tx: saved_state.Tx) {}
}

type Outcome<T: Copy + Owned> = saved(T) | refused(Refusal)

// Runs `apply` on a draft of the State, and returns once its edits are on disk.
pub fn change<T: Copy + Owned>(
  apply: pure fn(edit State, Moment) -> T fails Refusal uses nothing,
) -> T {
  outcome = database.change(rules.no_caller(), (state, tx) => {
    Outcome<T>.saved(apply(edit state, tx.now)) catch refusal {
      tx.rollback()
      Outcome<T>.refused(refusal)
    }
  }) catch e {
    Log.line("can't save a change: {e}")
    if e.had_no_effect() { fail Refusal(:down, "nothing was saved, so try again later") }
    fail Refusal(:unknown, "the change may have been saved, so look before you try again")
  }

  match outcome {
    :saved(value) => value
    :refused(refusal) => fail refusal
  }
}

pub fn State.character_names(self) -> List<Name> { @characters.all().keys() }

pub fn State.character(self, name: Name) -> Character {
  @characters.get(name) else fail Refusal(:missing, "there's no character {name}")
}

pub fn State.create(edit self, name: Name, now: Moment) {
  if @characters.has(name) { fail Refusal(:exists, "there's already a character {name}") }
  if @characters.size() >= max_characters { fail Refusal(:full, "there are too many characters") }
  @characters.insert(name, Character { created: now, sheet: Sheet.blank() })
}
