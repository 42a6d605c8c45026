// Limits a search by its work and not by the clock, so that it ends the same way on any machine.

pub data GaveUp {}

// A unit is roughly one look at one quest's rule.
pub type Effort { pub readonly left: Int }

pub fn Effort.new(units: Int) -> Effort { Effort { left: units } }

pub fn Effort.spend(edit self, units: Int) fails GaveUp {
  if units > @left { fail GaveUp {} }
  @left -= units
}

// Finds the first item that's wanted, and pays for those that it passes over. A story can make any
// of its lists long, so use this to look through one at each move.
pub fn Effort.find_where<T>(edit self, items: [T], is_wanted: fn(T) -> Bool) -> Int? fails GaveUp {
  claim if succeeds { Effort.spend never failed }

  at = items.find_where(is_wanted)
  @spend(at else items.size)
  at
}

// Runs `work` on an even share of what's left, so that one hard search can't starve the others.
pub fn Effort.share<T: Owned>(edit self, parts: Int, work: fn(edit Effort) -> T) -> T {
  units = @left / parts
  var share = Effort(units)
  result = work(edit share)
  @left -= units - share.left
  result
}
