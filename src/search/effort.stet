// Limits a search by its work and not by the clock, so that it ends the same way on any machine.

pub data GaveUp {}

// A unit is roughly one look at one quest's rule.
pub type Effort { pub readonly left: Int }

pub fn Effort.new(units: Int) -> Effort { Effort { left: units } }

pub fn Effort.spend(edit self, units: Int) fails GaveUp {
  if units > @left { fail GaveUp {} }
  @left -= units
}
