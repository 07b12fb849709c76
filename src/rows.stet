// Holds one line's corrected rows until the tiles have used them, and decides which lost rows can
// be estimated. A row is only ever found by its `y`, so a lost one can't shift another. That counts
// the line's own rows, which line.stet turns into ground rows.

import ./pixels { Gap }
import ./saturation { Saturation }
import ./shelf { Row, Shelf }

// What a row's pixels are made from.
pub type Origin = received([u16], read Saturation) | between(Gap, [u16], [u16]) | lost

pub type Rows {
  pub readonly width: Size,
  // The longest run of lost rows that's filled in.
  pub readonly max_gap: u32,
  pub readonly held: Shelf = Shelf(),
  // Each row before this one has either arrived or been given up on.
  pub readonly awaited: Size = 0,
  // Only rows before this one have been freed.
  pub readonly kept_from: ProofOnly<Int> = proof_only(0),
}
  claim every row in @held.rows() { row.pixels.size == @width and row.y != @awaited }

  // No gap reaches back to a freed row.
  claim @kept_from == 0
    or (@kept_from < @awaited and any row in @held.rows() { row.y == @kept_from })
  claim every row in @held.rows() { row.y >= @kept_from }

pub fn Rows.new(width: Size, max_gap: u32) -> Rows { Rows { width, max_gap } }

// Returns the first row from `start` on that isn't held.
fn first_absent(held: Shelf, start: Size) -> Size {
  claim result >= start and every row in held.rows() { row.y != result }
  claim every y in start..result {
    any row in held.rows() { row.y == y }
  }

  var y: Size = start
  while held.has(y) {
    decreases (1 << 32) - y

    y += 1
  }

  y
}

pub fn Rows.is_awaiting(self, y: u32) -> Bool {
  claim result == (y >= @awaited and every row in @held.rows() { row.y != y })

  y >= @awaited and not @held.has(y)
}

pub fn Rows.add(edit self, take row: Row) {
  proved require row.pixels.size == @width and @is_awaiting(row.y)

  // The row goes in its own place, and every other row stays in its.
  claim @held.rows().size == old @held.rows().size + 1 and @held.rows().has(old row)
  claim every other in old @held.rows() { @held.rows().has(other) }
  claim @awaited >= old @awaited and @kept_from == old @kept_from
  claim every passed in old @awaited..@awaited {
    any kept in @held.rows() { kept.y == passed }
  }

  claim every kept in @held.rows() { kept.y == (old row).y or (old @held).rows().has(kept) }

  @held.add(row)
  @awaited = first_absent(@held, @awaited)
}

// Counts each row before `y` that hasn't arrived as lost.
pub fn Rows.give_up_before(edit self, y: Size) {
  claim @awaited >= max(y, old @awaited)

  // It goes on waiting for every later row.
  claim every passed in max(y, old @awaited)..@awaited {
    any row in @held.rows() { row.y == passed }
  }

  if y > @awaited { @awaited = first_absent(@held, y) }
}

pub fn Rows.origin(self, y: Int) -> Origin {
  // A row that arrived is read from its own number, and from no other.
  claim (result is :received(_, _)) == any row in @held.rows() { row.y == y }
  claim if result is :received(pixels, saturation) {
    any row in @held.rows() {
      row.y == y and row.pixels == pixels and row.saturation == saturation
    }
  }

  // A row is only estimated from the nearest two that arrived, across a gap within the limit.
  claim if result is :between(gap, first, last) {
    gap.before < y < gap.after
      and gap.after - gap.before - 1 <= @max_gap
      and (any row in @held.rows() { row.y == gap.before and row.pixels == first })
      and (any row in @held.rows() { row.y == gap.after and row.pixels == last })
      and (every row in @held.rows() { not gap.before < row.y < gap.after })
  }

  // And it's only lost if there's no such gap.
  claim if result is :lost {
    every above in @held.rows() {
      every below in @held.rows() {
        if above.y < y < below.y { below.y - above.y - 1 > @max_gap }
      }
    }
  }

  below = @held.first_from(y) else return :lost
  if below.y == y { return :received(below.pixels, below.saturation) }

  above = @held.last_before(y) else return :lost
  gap = Gap { before: above.y, after: below.y }
  if gap.size() <= @max_gap { :between(gap, above.pixels, below.pixels) } else { :lost }
}

// The very next row would be too near, since a line with a `delay_fraction` reads that one at once.
const prefetch_rows_ahead = 2

// The processor loads 64 bytes at a time, and a pixel takes 2.
const pixels_per_cache_line = 32

// Starts to load these detectors' part of a row that's a little below row `y`. A tile takes a short
// part of each row, and would otherwise wait on memory for every one.
pub fn Rows.prefetch_below(self, y: Int, from: u32, to: u32) {
  row = u32.of(y) else return
  ahead = @held.first_from(Int(row) + prefetch_rows_ahead) else return
  for at in Int(from)..to by pixels_per_cache_line { ahead.pixels.prefetch(at) }
  ahead.saturation.prefetch(from)
}

// Returns how many rows, from the top, are final: no row that's still to come can change them.
pub fn Rows.settled(self) -> Size {
  claim result <= @awaited

  // It only holds back lost rows that the awaited one would let it fill.
  claim if result < @awaited {
    @awaited - result <= @max_gap
      and (any row in @held.rows() { row.y == result - 1 })
      and (every row in @held.rows() { not result <= row.y < @awaited })
  }

  latest = @held.last_before(@awaited) else return @awaited
  if @awaited - latest.y - 1 <= @max_gap { Int(latest.y) + 1 } else { @awaited }
}

// Whether the rows from `top` to `bottom` are final. They can be while an earlier row is still
// awaited, if they've all arrived.
pub spec fn Rows.are_final(self, top: Int, bottom: Int) -> Bool {
  bottom <= @settled() or every y in top..bottom {
    any row in @held.rows() { row.y == y }
  }
}

pub fn Rows.has_final(self, top: Size, bottom: Size) -> Bool {
  require top <= bottom
  claim result == @are_final(top, bottom)

  bottom <= @settled() or @held.has_all(top, bottom)
}

// Frees the rows that only those before `y` are made from.
pub fn Rows.forget_before(edit self, y: Int) {
  claim @settled() == old @settled() and @awaited == old @awaited
  claim every row in @held.rows() { (old @held).rows().has(row) }
  claim every row in old @held.rows() { row.y < @kept_from or @held.rows().has(row) }
  claim old @kept_from <= @kept_from <= max(old @kept_from, y)

  // Freeing rows changes nothing about the ones that are still needed.
  claim every later: Int { later < y or @origin(later) == (old self).origin(later) }

  // The last one before y stays, since it may be the top of a gap.
  kept = (@held.last_before(min(y, @awaited)) else return).y
  @held.remove_before(kept)
  @kept_from = proof_only(Int(kept))
}
