// Holds one line's corrected rows until the tiles have used them, and decides which lost rows can
// be estimated. A row is only ever found by its ground row, `y`, so a lost one can't shift another.

import ./pixels { Gap }
import ./saturation { Saturation }

pub data Row { y: u32, pixels: List<u16>, saturation: Saturation }

// What a ground row's pixels are made from.
pub type Source = received([u16], read Saturation) | between(Gap, [u16], [u16]) | lost

pub type Rows {
  pub readonly width: Size,
  // The longest run of lost rows that's filled in.
  pub readonly max_gap: u32,
  // A lost row has no entry, so a long outage takes no memory. There may be a whole pass of rows
  // here, so adding or freeing one at either end mustn't move the others.
  pub readonly held: Deque<Row> = Deque(),
  // Each row before this one has either arrived or been given up on.
  pub readonly awaited: Size = 0,
  // Only rows before this one have been freed.
  pub readonly kept_from: ProofOnly<Int> = proof_only(0),
}
  claim is_in_order(@held.items())
  claim every row in @held { row.pixels.size == @width and row.y != @awaited }

  // No gap reaches back to a freed row.
  claim @kept_from == 0 or (@kept_from < @awaited and any row in @held { row.y == @kept_from })
  claim every row in @held { row.y >= @kept_from }

spec fn is_in_order(held: [Row]) -> Bool {
  every j in 0..held.size {
    every i in 0..j { held[i].y < held[j].y }
  }
}

pub fn Rows.new(width: Size, max_gap: u32) -> Rows { Rows { width, max_gap } }

// Returns how many of the rows come before ground row `y`.
fn count_before(held: Deque<Row>, y: Int) -> Size {
  proved require is_in_order(held.items())

  claim result <= held.size
  claim every at, row in held { (at < result) == (row.y < y) }

  var low: Size = 0, high: Size = held.size
  while low < high {
    decreases high - low

    middle = (low + high) / 2
    if held[middle].y < y { low = middle + 1 } else { high = middle }
  }

  low
}

// Returns the first ground row from `start` on that isn't held.
fn first_absent(held: Deque<Row>, start: Size) -> Size {
  proved require is_in_order(held.items())

  claim result >= start and every row in held { row.y != result }
  claim every y in start..result {
    any row in held { row.y == y }
  }

  var y: Size = start, at = count_before(held, start)
  while at < held.size and held[at].y == y {
    y += 1
    at += 1
  }

  y
}

// Whether every ground row from `top` to `bottom` is held.
fn has_all(held: Deque<Row>, top: Size, bottom: Size) -> Bool {
  require top <= bottom
  proved require is_in_order(held.items())

  claim result == every y in top..bottom {
    any row in held { row.y == y }
  }

  (from, to) = (count_before(held, top), count_before(held, bottom))
  proof full_runs_are_long(held.items(), top, bottom, from, to)
  proof long_runs_are_full(held.items(), top, bottom, from, to)
  to - from >= bottom - top
}

// `held[from..to]` are the rows from `top` to `bottom`, in order.
spec fn is_run(held: [Row], top: Int, bottom: Int, from: Int, to: Int) -> Bool {
  0 <= from <= held.size
    and 0 <= to <= held.size
    and is_in_order(held)
    and (every at, row in held {
      (at < from) == (row.y < top) and (at < to) == (row.y < bottom)
    })
}

proof fn full_runs_are_long(held: [Row], top: Int, bottom: Int, from: Int, to: Int) {
  require is_run(held, top, bottom, from, to)
  claim if top < bottom and every y in top..bottom {
    any row in held { row.y == y }
  } {
    to - from >= bottom - top
  }

  decreases bottom - top

  if top < bottom and from < held.size and held[from].y == top {
    full_runs_are_long(held, top + 1, bottom, from + 1, to)
  }
}

proof fn long_runs_are_full(held: [Row], top: Int, bottom: Int, from: Int, to: Int) {
  require is_run(held, top, bottom, from, to)
  claim if top <= bottom { to - from <= bottom - top }
  claim if to - from >= bottom - top {
    every y in top..bottom {
      any row in held { row.y == y }
    }
  }

  decreases bottom - top

  if top < bottom {
    long_runs_are_full(
      held,
      top + 1,
      bottom,
      if from < held.size and held[from].y == top { from + 1 } else { from },
      to,
    )
  }
}

pub fn Rows.is_awaiting(self, y: u32) -> Bool {
  claim result == (y >= @awaited and every row in @held { row.y != y })

  y >= @awaited and @source(y) is not :received(_, _)
}

pub fn Rows.add(edit self, take row: Row) {
  proved require row.pixels.size == @width and @is_awaiting(row.y)

  // The row goes in its own place, and every other row stays in its.
  claim @held.size == old @held.size + 1 and @held.has(old row)
  claim every other in old @held { @held.has(other) }
  claim @awaited >= old @awaited and @kept_from == old @kept_from
  claim every passed in old @awaited..@awaited {
    any kept in @held { kept.y == passed }
  }

  claim every kept in @held { kept.y == (old row).y or (old @held).has(kept) }

  @held.insert(count_before(@held, row.y), row)
  @awaited = first_absent(@held, @awaited)
}

// Counts each row before `y` that hasn't arrived as lost.
pub fn Rows.give_up_before(edit self, y: Size) {
  claim @awaited >= max(y, old @awaited)

  // It goes on waiting for every later row.
  claim every passed in max(y, old @awaited)..@awaited {
    any row in @held { row.y == passed }
  }

  if y > @awaited { @awaited = first_absent(@held, y) }
}

pub fn Rows.source(self, y: Int) -> Source {
  // A row that arrived is read from its own number, and from no other.
  claim (result is :received(_, _)) == any row in @held { row.y == y }
  claim if result is :received(pixels, saturation) {
    any row in @held {
      row.y == y and row.pixels == pixels and row.saturation == saturation
    }
  }

  // A row is only estimated from the nearest two that arrived, across a gap within the limit.
  claim if result is :between(gap, first, last) {
    gap.before < y < gap.after
      and gap.after - gap.before - 1 <= @max_gap
      and (any row in @held { row.y == gap.before and row.pixels == first })
      and (any row in @held { row.y == gap.after and row.pixels == last })
      and (every row in @held { not gap.before < row.y < gap.after })
  }

  // And it's only lost if there's no such gap.
  claim if result is :lost {
    every above in @held {
      every below in @held {
        if above.y < y < below.y { below.y - above.y - 1 > @max_gap }
      }
    }
  }

  at = count_before(@held, y)
  below = @held.get(at) else return :lost
  if below.y == y { return :received(below.pixels, below.saturation) }

  above = @held.get(at - 1) else return :lost
  gap = Gap { before: above.y, after: below.y }
  if gap.size() <= @max_gap { :between(gap, above.pixels, below.pixels) } else { :lost }
}

// Starts to load these detectors' part of a row that's a little below ground row `y`. A tile takes
// a short part of each row, and would otherwise wait on memory for every one. This is only a hint,
// so it doesn't matter that lost rows make it look further ahead.
pub fn Rows.prefetch_below(self, y: Int, from: u32, to: u32) {
  first = @held.first() else return
  row = u32.of(y) else return
  ahead = @held.get(Int(row) + 2 - first.y) else return
  for at in Int(from)..to by 32 { ahead.pixels.prefetch(at) }
  ahead.saturation.prefetch(from)
}

// Returns how many ground rows, from the top, are past being changed by a row that's still to come.
pub fn Rows.settled(self) -> Size {
  claim result <= @awaited

  // It only holds back lost rows that the awaited one would let it fill.
  claim if result < @awaited {
    @awaited - result <= @max_gap
      and (any row in @held { row.y == result - 1 })
      and (every row in @held { not result <= row.y < @awaited })
  }

  latest = @held.get(count_before(@held, @awaited) - 1) else return @awaited
  if @awaited - latest.y - 1 <= @max_gap { Int(latest.y) + 1 } else { @awaited }
}

// Whether the ground rows from `top` to `bottom` are past changing. They can be while an earlier
// row is still awaited, if they've all arrived.
pub spec fn Rows.are_final(self, top: Int, bottom: Int) -> Bool {
  bottom <= @settled() or every y in top..bottom {
    any row in @held { row.y == y }
  }
}

pub fn Rows.covers(self, top: Size, bottom: Size) -> Bool {
  require top <= bottom
  claim result == @are_final(top, bottom)

  bottom <= @settled() or has_all(@held, top, bottom)
}

// Frees the rows that only ground rows before `y` need.
pub fn Rows.forget_before(edit self, y: Int) {
  claim @settled() == old @settled() and @awaited == old @awaited
  claim every row in @held { (old @held).has(row) }
  claim every row in old @held { row.y < @kept_from or @held.has(row) }
  claim old @kept_from <= @kept_from <= max(old @kept_from, y)

  // The last one before y stays, since it may be the top of a gap.
  freed = max(count_before(@held, min(y, @awaited)) - 1, 0)
  @kept_from = proof_only(if freed > 0 { Int(@held[freed].y) } else { @kept_from })
  for _ in 0..freed { @held.pop_front() }
}
