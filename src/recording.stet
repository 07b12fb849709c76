// What each pixel should be, worked out from the raw samples. Only claims use this, and it shares
// no function with the code that they judge, so one slip can't change both. The rules for one line
// come first, and then those for the lines together.

import ./camera { Detector }
import ./line { GapLimits, Line }
import ./mosaic { Plane }
import ./pixels { Quality }

// Everything that one line has been told, none of which is ever forgotten.
pub spec data Recording {
  first_column: u32,
  column_offset: u16,
  delay_fraction: u8,
  detectors: List<Detector>,
  max_gap: GapLimits,
  saturation_level: u16,
  // The samples that were accepted for each of the line's own rows, which count from the strip's
  // top.
  rows: SpecMap<Int, List<u16>>,
}

pub spec fn Recording.with_row(self, y: u32, samples: [u16]) -> Recording {
  Recording { ..self, rows: @rows.with_entry(y, samples) }
}

// Returns where detector `at` looks, in 256ths of a ground column.
pub spec fn Recording.position(self, at: Int) -> Int { 256 * (@first_column + at) + @column_offset }

// The line covers the whole ground columns from its first detector's position to its last one's.
pub spec fn Recording.first_covered(self) -> Int { @position(0).ceil_div(256) }
pub spec fn Recording.last_covered(self) -> Int { @position(@detectors.size - 1).floor_div(256) }

// The detectors or rows on either side of a spot, which are the same one if it's right on the spot.
// `past` is how far the spot is past the first, in 256ths.
pub spec data Around { before: Int, after: Int, past: Int }

spec fn around(spot: Int) -> Around {
  Around { before: spot.floor_div(256), after: spot.ceil_div(256), past: spot.floor_mod(256) }
}

pub spec fn Recording.detectors_around(self, x: Int) -> Around { around(256 * x - @position(0)) }

// The line's own row `y` looks `delay_fraction` before ground row `y`.
pub spec fn Recording.rows_around(self, y: Int) -> Around { around(256 * y + @delay_fraction) }

// A ground pixel's kind is the worst of its sources' kinds.
pub spec fn Recording.quality(self, x: Int, y: Int) -> Quality {
  opaque

  claim @first_covered() <= x <= @last_covered() or result == :missing

  (across, down) = (@detectors_around(x), @rows_around(y))
  worse(
    worse(@source_quality(across.before, down.before), @source_quality(across.after, down.before)),
    worse(@source_quality(across.before, down.after), @source_quality(across.after, down.after)),
  )
}

pub spec fn Recording.pixel(self, x: Int, y: Int) -> Int {
  opaque
  if @quality(x, y) == :missing { return 0 }

  (across, down) = (@detectors_around(x), @rows_around(y))
  mean_of(
    @source_pixel(across.before, down.before),
    @source_pixel(across.after, down.before),
    @source_pixel(across.before, down.after),
    @source_pixel(across.after, down.after),
    across.past,
    down.past,
  )
}

pub spec fn worse(a: Quality, b: Quality) -> Quality {
  if rank(a) < rank(b) { a } else { b }
}

// Weights each source by one minus its distance from the spot, in both directions, and rounds the
// sum with halves going up.
pub spec fn mean_of(
  top_left: Int,
  top_right: Int,
  bottom_left: Int,
  bottom_right: Int,
  across: Int,
  down: Int,
) -> Int {
  opaque
  total = top_left * (256 - across) * (256 - down)
    + top_right * across * (256 - down)
    + bottom_left * (256 - across) * down
    + bottom_right * across * down
  (total + 32_768) / 65_536
}

// A source is only measured or saturated if its row arrived and its detector is alive.
pub spec fn Recording.source_quality(self, at: Int, y: Int) -> Quality {
  opaque

  claim 0 <= at < @detectors.size or result == :missing

  column = quality_in_row(@detectors, @max_gap.columns, at)
  if column == :measured and @reads_saturated(at, y) { return :saturated }
  if column == :missing or @rows.has(y) { return column }
  if neighbors_of(y, @rows.keys(), @max_gap.rows) is none { :missing } else { :estimated }
}

pub spec fn Recording.source_pixel(self, at: Int, y: Int) -> Int {
  opaque

  claim result >= 0
  claim result == 0 or @source_quality(at, y) != :missing

  if @rows.has(y) { return @received_pixel(at, y) }

  near = neighbors_of(y, @rows.keys(), @max_gap.rows) else return 0
  (first, last) = (@received_pixel(at, near.before), @received_pixel(at, near.after))
  on_line(near.before, near.after, y, first, last)
}

// Whether the line's row `y` is past changing, when only rows from `cutoff` on can still be
// accepted. A lost row isn't while its gap is still open, and would be filled if the next row came.
pub spec fn Recording.is_final(self, y: Int, cutoff: Int) -> Bool {
  opaque
  if @rows.has(y) { return true }
  if y >= cutoff { return false }

  (any after in y..=cutoff { @rows.has(after) })
    or every before in cutoff - 1 - @max_gap.rows..y { not @rows.has(before) }
}

// Any reading is better than an estimate, and one that isn't saturated is best.
pub spec fn rank(quality: Quality) -> Int {
  match quality {
    :missing => 0
    :estimated => 1
    :saturated => 2
    :measured => 3
  }
}

// Returns how much this line counts toward a ground pixel of this quality. A worse pixel counts for
// nothing, and any other by its distance from the nearer end of the columns that the line covers.
pub spec fn Recording.weight(self, quality: Quality, x: Int, y: Int) -> Int {
  opaque

  claim result >= 0

  if quality == :missing or @quality(x, y) != quality { return 0 }
  min(x - @first_covered(), @last_covered() - x) + 1
}

spec fn Recording.reads_saturated(self, at: Int, y: Int) -> Bool {
  samples = @rows.get(y) else return false
  is_saturated(samples.get(at) else 0, @received_pixel(at, y), @saturation_level)
}

spec fn Recording.received_pixel(self, at: Int, y: Int) -> Int {
  samples = @rows.get(y) else return 0
  pixel_in_row(samples, @detectors, @max_gap.columns, at)
}

// The nearest good columns, or rows, on either side of a bad one.
pub spec data Neighbors { before: Int, after: Int }

// Returns the neighbors that the position `at` is estimated from. There are none if the run of bad
// positions is longer than `limit`, or has nothing good on one side.
pub spec fn neighbors_of(at: Int, good: [Int], limit: Int) -> Neighbors? {
  opaque

  claim if result is some(near) {
    near.before < at < near.after
      and near.after - near.before - 1 <= limit
      and good.has(near.before)
      and good.has(near.after)
      and every other in good { other == at or not near.before < other < near.after }
  }

  claim if result is none {
    every before in good {
      every after in good {
        if before < at < after { after - before - 1 > limit }
      }
    }
  }

  before = try last_good(good, at - limit, at)
  after = try first_good(good, at + 1, at + 1 + limit)
  if after - before - 1 <= limit { Neighbors { before, after } } else { none }
}

spec fn first_good(good: [Int], from: Int, to: Int) -> Int? {
  claim if result is some(first) { from <= first < to and good.has(first) }
  claim every other in good {
    if from <= other < to { result is some(first) and first <= other }
  }

  decreases to - from

  if from >= to { none } else if good.has(from) { from } else { first_good(good, from + 1, to) }
}

spec fn last_good(good: [Int], from: Int, to: Int) -> Int? {
  claim if result is some(last) { from <= last < to and good.has(last) }
  claim every other in good {
    if from <= other < to { result is some(last) and other <= last }
  }

  decreases to - from

  if from >= to { none } else if good.has(to - 1) { to - 1 } else { last_good(good, from, to - 1) }
}

// Returns the value at `at` on the straight line from `first` to `last`, with halves rounded up.
pub spec fn on_line(before: Int, after: Int, at: Int, first: Int, last: Int) -> Int {
  opaque
  if before >= after { return 0 }
  (2 * (first * (after - at) + last * (at - before)) + after - before) / (2 * (after - before))
}

// Applies a live detector's calibration. proved.stet says how close this is to the exact product.
pub spec fn corrected(sample: u16, gain: F32, dark: F32) -> Int {
  ((F32(sample) - dark) * gain + 0.5).to_int_clamped(0, 65_535)
}

// Whether a live detector's pixel is saturated, given its raw sample and its corrected value.
pub spec fn is_saturated(sample: Int, value: Int, level: Int) -> Bool {
  (level != 0 and sample >= level) or value == 65_535
}

pub spec fn live_columns(detectors: [Detector]) -> [Int] {
  opaque

  claim every at in result { 0 <= at < detectors.size and not detectors[at].is_dead }
  claim every at, detector in detectors { detector.is_dead or result.has(at) }

  range_list(0, detectors.size).filter(at => not detectors[at].is_dead)
}

spec fn measurement(samples: [u16], detectors: [Detector], at: Int) -> Int {
  detector = detectors.get(at) else return 0
  corrected(samples.get(at) else 0, detector.gain, detector.dark)
}

// Returns the quality of detector `at`'s pixel, in a row that arrived, leaving saturation aside.
pub spec fn quality_in_row(detectors: [Detector], max_gap: Int, at: Int) -> Quality {
  detector = detectors.get(at) else return :missing
  if not detector.is_dead { return :measured }
  if neighbors_of(at, live_columns(detectors), max_gap) is none { :missing } else { :estimated }
}

// Returns detector `at`'s pixel, in a row that arrived with these samples.
pub spec fn pixel_in_row(samples: [u16], detectors: [Detector], max_gap: Int, at: Int) -> Int {
  opaque
  detector = detectors.get(at) else return 0
  if not detector.is_dead { return measurement(samples, detectors, at) }

  near = neighbors_of(at, live_columns(detectors), max_gap) else return 0
  first = measurement(samples, detectors, near.before)
  last = measurement(samples, detectors, near.after)
  on_line(near.before, near.after, at, first, last)
}

// ---- The lines together. Nothing is read of a line but its recording. ----

// Whether `quality` is the best that any line has for this ground pixel.
pub spec fn is_best(quality: Quality, lines: [Line], x: Int, y: Int) -> Bool {
  opaque
  (every line in lines { rank(line.recording.quality(x, y)) <= rank(quality) })
    and (quality == :missing or any line in lines { line.recording.quality(x, y) == quality })
}

pub spec fn total_weight(lines: [Line], quality: Quality, x: Int, y: Int) -> Int {
  lines.sum(line => line.recording.weight(quality, x, y))
}

pub spec fn weighted_sum(lines: [Line], quality: Quality, x: Int, y: Int) -> Int {
  lines.sum(line => line.recording.pixel(x, y) * line.recording.weight(quality, x, y))
}

// A blend's floats are exact up to this total weight. To pass it, the lines that overlap would need
// 8 billion detectors between them.
pub const max_exact_weight = 1 << 32

// Whether `pixel` is a nearest whole number to the weighted mean of the lines that have this
// quality there. No other line has any part in it, and if there's just one, it's that line's pixel
// exactly.
pub spec fn is_mean(pixel: Int, quality: Quality, lines: [Line], x: Int, y: Int) -> Bool {
  opaque
  if quality == :missing { return pixel == 0 }

  weight = total_weight(lines, quality, x, y)
  weight > max_exact_weight
    or (weight > 0 and 2 * (pixel * weight - weighted_sum(lines, quality, x, y)).abs() <= weight)
}

// Whether no line with this quality has a greater weight than line `index`, and none that's listed
// before it has as great a one.
spec fn wins(index: Int, quality: Quality, lines: [Line], x: Int, y: Int) -> Bool {
  lines.get(index) is some(winner)
    and winner.recording.quality(x, y) == quality
    and every i, line in lines {
      lead = winner.recording.weight(quality, x, y) - line.recording.weight(quality, x, y)
      lead > 0 or (lead == 0 and index <= i)
    }
}

// Whether `pixel` is exactly that of the line that wins, among those that have this quality there.
pub spec fn is_cut(pixel: Int, quality: Quality, lines: [Line], x: Int, y: Int) -> Bool {
  opaque
  if quality == :missing { return pixel == 0 }

  any index, line in lines {
    wins(index, quality, lines, x, y) and line.recording.pixel(x, y) == pixel
  }
}

pub spec fn is_true_pixel(
  pixel: Int,
  quality: Quality,
  lines: [Line],
  x: Int,
  y: Int,
  cut_overlaps: Bool,
) -> Bool {
  if cut_overlaps {
    is_cut(pixel, quality, lines, x, y)
  } else {
    is_mean(pixel, quality, lines, x, y)
  }
}

// Whether the plane is the square at (`left`, `top`), with the best mark for each pixel.
pub spec fn has_true_mask(plane: Plane, lines: [Line], left: Int, top: Int, size: Int) -> Bool {
  plane.pixels.size == size * size and plane.mask.size == size * size and every row in 0..size {
    every column in 0..size {
      plane.mask.get(row * size + column) is some(quality)
        and is_best(quality, lines, left + column, top + row)
    }
  }
}

// Whether each of its pixels has the value that its mark calls for.
pub spec fn has_true_pixels(
  plane: Plane,
  lines: [Line],
  left: Int,
  top: Int,
  size: Int,
  cut_overlaps: Bool,
) -> Bool {
  every row in 0..size {
    every column in 0..size {
      plane.pixels.get(row * size + column) is some(pixel)
        and plane.mask.get(row * size + column) is some(quality)
        and is_true_pixel(pixel, quality, lines, left + column, top + row, cut_overlaps)
    }
  }
}
