// What a pixel's mask can say, and how a pixel is estimated from its neighbors.

import ./recording { on_line }

// Where a pixel's value came from. Stations write the cases' numbers to files, so a new case has to
// go last.
pub type Quality =
  // Nothing is known, and the value is 0.
  | missing
  // It was interpolated across dead columns, lost rows or both.
  | estimated
  // A live detector saw it.
  | measured
  // A live detector saw it, but its sample or its value hit the top, so the ground may be brighter.
  | saturated

// Where sensors overlap, only the pixels with the highest priority are used.
pub fn Quality.priority(self) -> u8 {
  match self {
    :missing => 0
    :estimated => 1
    :saturated => 2
    :measured => 3
  }
}

// The two good rows or columns on either side of some bad ones.
pub data Gap { before: u32, after: u32 } where before < after

pub fn Gap.size(self) -> Int { Int(@after) - @before - 1 }

// Returns the value at position `at` on the straight line between the gap's two sides, rounded to
// the nearest, with halves going up.
pub fn Gap.interpolate(self, at: Int, first: u16, last: u16) -> u16 {
  require @before <= at <= @after
  claim min(first, last) <= result <= max(first, last)
  claim result == on_line(@before, @after, at, first, last)

  span = Int(@after) - @before
  u16((first * (@after - at) + last * (at - @before) + span / 2) / span)
}
