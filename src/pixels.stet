// What a pixel's mask can say, and how a pixel is estimated from its neighbors.

import ./recording { on_line }

// Where a pixel's value came from. The cases go from worst to best, and blending relies on that.
pub type Quality =
  // Nothing is known, and the value is 0.
  | missing
  // It was interpolated across dead columns, lost rows or both.
  | estimated
  // A live detector saw it.
  | measured

// The two good rows or columns on either side of some bad ones.
pub data Gap { before: u32, after: u32 } where before < after

pub fn Gap.size(self) -> Int { Int(@after) - @before - 1 }

// Returns the value at position `at` on the straight line between the gap's two sides, rounded to
// the nearest, with halves going up.
pub fn Gap.interpolate(self, at: Int, first: u16, last: u16) -> u16 {
  require @before <= at <= @after
  claim min(first, last) <= result <= max(first, last)
  claim result == on_line(@before, @after, at, first, last)

  span = Int(@after) - @before
  u16((first * (@after - at) + last * (at - @before) + span / 2) / span)
}
