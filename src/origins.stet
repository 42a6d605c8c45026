// Where a plan or a question starts from, which is all that tells a rebuild from a jump.
import ./sheets { Sheet }

pub type Origin {
  // The character as the request found it. It may be large, and each plan that's tried shares it.
  pub readonly before: Frozen<Sheet>,
  pub readonly rebuild: Rebuild? = none,  // This is none for a jump.
}
  claim if @rebuild is some(rebuild) { rebuild.kept.history.is_prefix_of(@before.history) }

// `kept` has today's amounts. `is_certain` is false if a search gave up before it knew whether more
// could be kept, or a swap avoided.
pub data Rebuild { kept: Sheet, is_certain: Bool }

pub fn Origin.of_jump(take before: Sheet) -> Origin { Origin { before: Frozen.of(before) } }

pub fn Origin.of_rebuild(take before: Sheet, take kept: Sheet, is_certain: Bool) -> Origin {
  require before.continues(kept)

  Origin { before: Frozen.of(before), rebuild: Rebuild { kept, is_certain } }
}

pub fn Origin.is_rebuild(self) -> Bool { @rebuild is not none }

// What new steps are played from.
pub fn Origin.start(self) -> read Sheet {
  if @rebuild is some(rebuild) { rebuild.kept } else { @before }
}
