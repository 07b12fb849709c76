// Rules that aren't about any one call. Nothing runs these functions: they're here for their
// claims.

import ./src/grid { Cell, Grid }
import ./src/line { Line }
import ./src/pixels { Quality }
import ./src/recording {
  Recording, corrected, is_best, is_cut, is_mean, max_exact_weight, mean_of, rank, total_weight,
  weighted_sum,
}
import ./src/rows { Rows }
import ./src/shelf { Row }

// Nothing that arrives later changes a row that's final, so no tile is released too early. This is
// about the rows that the code holds and calls final, of which the next claim says nothing.
pub fn final_rows_keep_their_origin(
  take rows: Rows,
  take row: Row,
  top: Size,
  bottom: Size,
  y: Int,
) -> ProofOnly<Bool> {
  require row.pixels.size == rows.width and rows.is_awaiting(row.y)
  require top <= y < bottom and rows.has_final(top, bottom)
  claim result

  before = copy rows
  rows.add(row)
  proof_only(rows.origin(y) == before.origin(y))
}

// The same, for the rules in src/recording.stet. No row that can still be accepted changes a pixel
// whose rows are final, and they stay final as the window moves on.
pub proof fn final_rows_never_change(
  recording: Recording,
  cutoff: Int,
  x: Int,
  y: Int,
  late: u32,
  samples: [u16],
) {
  require draws_on_final_rows(recording, y, cutoff)
  require late >= cutoff and not recording.rows.has(late)

  after = recording.with_row(late, samples)
  claim after.pixel(x, y) == recording.pixel(x, y)
    and after.quality(x, y) == recording.quality(x, y)
  claim draws_on_final_rows(after, y, cutoff)
  claim every later: Int { later < cutoff or draws_on_final_rows(recording, y, later) }

  (across, down) = (recording.detectors_around(x), recording.rows_around(y))
  final_sources_never_change(recording, cutoff, across.before, down.before, late, samples)
  final_sources_never_change(recording, cutoff, across.after, down.before, late, samples)
  final_sources_never_change(recording, cutoff, across.before, down.after, late, samples)
  final_sources_never_change(recording, cutoff, across.after, down.after, late, samples)
}

proof fn final_sources_never_change(
  recording: Recording,
  cutoff: Int,
  at: Int,
  row: Int,
  late: u32,
  samples: [u16],
) {
  require recording.is_final(row, cutoff)
  require late >= cutoff and not recording.rows.has(late)

  after = recording.with_row(late, samples)
  claim after.source_pixel(at, row) == recording.source_pixel(at, row)
    and after.source_quality(at, row) == recording.source_quality(at, row)
}

spec fn draws_on_final_rows(recording: Recording, y: Int, cutoff: Int) -> Bool {
  recording.is_final(y, cutoff)
    and (recording.delay_fraction == 0 or recording.is_final(y + 1, cutoff))
}

// The tiler's claims say that each cell is released once, and this that each pixel is in one cell.
pub proof fn each_pixel_is_in_one_cell(grid: Grid, x: u32, y: u32, cell: Cell) {
  (left, top) = (grid.corner_of(cell).0, grid.corner_of(cell).1)
  claim (left <= x < left + grid.size and top <= y < top + grid.size)
    == (cell.column == x / grid.size and cell.row == y / grid.size)
}

// One detector, in one of its line's own rows.
spec data Spot { at: Int, row: Int }

// Whether that detector and row look less than a pixel from this ground pixel, in both directions.
spec fn is_source(recording: Recording, spot: Spot, x: Int, y: Int) -> Bool {
  -256 < recording.position(spot.at) - 256 * x < 256
    and -256 < 256 * spot.row - recording.delay_fraction - 256 * y < 256
}

proof fn sources_are_the_corners(recording: Recording, x: Int, y: Int) {
  (across, down) = (recording.detectors_around(x), recording.rows_around(y))
  claim every spot: Spot {
    is_source(recording, spot, x, y)
      == ((spot.at == across.before or spot.at == across.after)
        and (spot.row == down.before or spot.row == down.after))
  }

  claim is_source(recording, Spot { at: across.before, row: down.before }, x, y)
    and is_source(recording, Spot { at: across.after, row: down.before }, x, y)
    and is_source(recording, Spot { at: across.before, row: down.after }, x, y)
    and is_source(recording, Spot { at: across.after, row: down.after }, x, y)
}

// A shift makes up no brightness. A missing source is 0, so this holds of a missing pixel too.
pub proof fn pixels_lie_among_their_sources(
  recording: Recording,
  x: Int,
  y: Int,
  least: Int,
  greatest: Int,
) {
  require every spot: Spot {
    if is_source(recording, spot, x, y) {
      least <= recording.source_pixel(spot.at, spot.row) <= greatest
    }
  }

  claim least <= recording.pixel(x, y) <= greatest

  (across, down) = (recording.detectors_around(x), recording.rows_around(y))
  means_lie_between(
    recording.source_pixel(across.before, down.before),
    recording.source_pixel(across.after, down.before),
    recording.source_pixel(across.before, down.after),
    recording.source_pixel(across.after, down.after),
    across.past,
    down.past,
    least,
    greatest,
  )
}

proof fn means_lie_between(
  a: Int,
  b: Int,
  c: Int,
  d: Int,
  across: Int,
  down: Int,
  least: Int,
  greatest: Int,
) {
  require 0 <= across < 256, 0 <= down < 256
  require max(least, 0) <= min(min(a, b), min(c, d)), max(max(a, b), max(c, d)) <= greatest
  claim least <= mean_of(a, b, c, d, across, down) <= greatest

  // The top row's two sources are weighed across.
  weighing_lies_between(a, b, across, least, greatest)

  // So are the bottom row's.
  weighing_lies_between(c, d, across, least, greatest)

  // Then the two rows are weighed down.
  (top, bottom) = (a * (256 - across) + b * across, c * (256 - across) + d * across)
  weighing_lies_between(top, bottom, down, 256 * least, 256 * greatest)
}

proof fn weighing_lies_between(first: Int, last: Int, past: Int, least: Int, greatest: Int) {
  require 0 <= past < 256, least <= first <= greatest, least <= last <= greatest
  claim 256 * least <= first * (256 - past) + last * past <= 256 * greatest
}

// A pixel is never marked better than one of its sources, nor worse than all of them.
pub proof fn marks_are_the_worst_of_their_sources(recording: Recording, x: Int, y: Int) {
  mark = recording.quality(x, y)
  claim every spot: Spot {
    if is_source(recording, spot, x, y) {
      rank(mark) <= rank(recording.source_quality(spot.at, spot.row))
    }
  }

  claim any spot: Spot {
    is_source(recording, spot, x, y) and recording.source_quality(spot.at, spot.row) == mark
  }
}

// With both numbers 0, each pixel is its own source, weighted by its detector's place in the line.
pub proof fn unshifted_lines_are_untouched(recording: Recording, x: Int, y: Int) {
  require recording.delay_fraction == 0, recording.column_offset == 0

  (at, mark) = (x - recording.first_column, recording.quality(x, y))
  claim mark == recording.source_quality(at, y)
  claim recording.pixel(x, y) == recording.source_pixel(at, y)
  claim mark == :missing
    or recording.weight(mark, x, y) == min(at + 1, recording.detectors.size - at)
}

// The tiler's claims on the strip's width use `right`, and those on timing use `overlaps`. This
// ties both to where the detectors look.
pub proof fn lines_cover_just_their_columns(line: Line, left: Size, right: Size) {
  require left < right

  claim line.right() == line.recording.position(line.recording.detectors.size - 1) / 256 + 1
  claim line.overlaps(left, right) == any x in left..right { covers(line.recording, x) }

  prove if line.overlaps(left, right) { covers(line.recording, max(left, line.left)) }
}

spec fn covers(recording: Recording, x: Int) -> Bool {
  opaque
  recording.position(0) <= 256 * x <= recording.position(recording.detectors.size - 1)
}

// The raw sample that a live detector gave in one row, and its corrected value.
spec data Reading { sample: Int, value: Int }

spec fn reading_at(recording: Recording, at: Int, y: Int) -> Reading? {
  samples = try recording.rows.get(y)
  detector = try recording.detectors.get(at)
  if detector.is_dead { return none }

  sample = samples.get(at) else 0
  Reading { sample, value: corrected(sample, detector.gain, detector.dark) }
}

// This checks `is_saturated` from the other side, so it mustn't call it.
spec fn has_good_reading(recording: Recording, at: Int, y: Int) -> Bool {
  reading_at(recording, at, y) is some(reading)
    and reading.value < 65_535
    and (recording.saturation_level == 0 or reading.sample < recording.saturation_level)
}

spec fn is_all_readings(recording: Recording, x: Int, y: Int) -> Bool {
  every spot: Spot {
    if is_source(recording, spot, x, y) { reading_at(recording, spot.at, spot.row) is not none }
  }
}

spec fn is_all_good_readings(recording: Recording, x: Int, y: Int) -> Bool {
  every spot: Spot {
    if is_source(recording, spot, x, y) { has_good_reading(recording, spot.at, spot.row) }
  }
}

proof fn marks_follow_one_line(recording: Recording, x: Int, y: Int) {
  claim (recording.quality(x, y) is :measured | :saturated) == is_all_readings(recording, x, y)
  claim (recording.quality(x, y) == :measured) == is_all_good_readings(recording, x, y)

  sources_are_the_corners(recording, x, y)
}

proof fn marks_follow_every_line(lines: [Line], x: Int, y: Int) {
  claim every line in lines {
    kind = line.recording.quality(x, y)
    (kind is :measured | :saturated) == is_all_readings(line.recording, x, y)
      and (kind == :measured) == is_all_good_readings(line.recording, x, y)
  } by {
    marks_follow_one_line(line.recording, x, y)
  }
}

// The tiler's claims say that a blend is the mean of the lines that have weight for its mark. So a
// measured pixel owes nothing to a saturated sample, and neither kind owes anything to an estimate.
// Both are corrected alike, so `gains_are_accurate` covers both.
pub proof fn only_readings_count_as_readings(recording: Recording, mark: Quality, x: Int, y: Int) {
  require mark is :measured | :saturated, recording.weight(mark, x, y) > 0
  claim every spot: Spot {
    if is_source(recording, spot, x, y) {
      reading_at(recording, spot.at, spot.row) is some(reading)
        and recording.source_pixel(spot.at, spot.row) == reading.value
    }
  }

  claim (mark == :measured) == is_all_good_readings(recording, x, y)
}

// No estimate replaces a reading or passes for one, and no saturated reading replaces a good one.
pub proof fn marks_follow_the_readings(mark: Quality, lines: [Line], x: Int, y: Int) {
  require is_best(mark, lines, x, y)
  claim (mark is :measured | :saturated)
    == any line in lines { is_all_readings(line.recording, x, y) }
  claim (mark == :measured) == any line in lines { is_all_good_readings(line.recording, x, y) }

  marks_follow_every_line(lines, x, y)
}

// A cut makes nothing up and loses nothing. The pixel is one line's own, and that line has real
// readings there if any line has, and unsaturated ones if any line has those.
pub proof fn cuts_keep_one_lines_pixel(pixel: Int, mark: Quality, lines: [Line], x: Int, y: Int) {
  require is_best(mark, lines, x, y), is_cut(pixel, mark, lines, x, y)
  claim (mark == :missing) == every line in lines { line.recording.quality(x, y) == :missing }
  claim mark == :missing or any chosen in lines {
    chosen.recording.pixel(x, y) == pixel
      and chosen.recording.quality(x, y) == mark
      and every other in lines {
        (is_all_readings(chosen.recording, x, y) or not is_all_readings(other.recording, x, y))
          and (is_all_good_readings(chosen.recording, x, y)
            or not is_all_good_readings(other.recording, x, y))
      }
  }

  marks_follow_every_line(lines, x, y)
}

// Tile borders leave no seam. No rule for a pixel depends on its tile, and with a blend they allow
// just one mark and one value, unless it's exactly on a half, or too heavy to be exact.
pub proof fn pixels_have_one_answer(
  lines: [Line],
  x: Int,
  y: Int,
  first: (Int, Quality),
  second: (Int, Quality),
) {
  require is_best(first.1, lines, x, y), is_mean(first.0, first.1, lines, x, y)
  require is_best(second.1, lines, x, y), is_mean(second.0, second.1, lines, x, y)

  (total, weight) = (weighted_sum(lines, first.1, x, y), total_weight(lines, first.1, x, y))
  claim first.1 == second.1
  claim first.0 == second.0
    or weight > max_exact_weight
    or 2 * (first.0 * weight - total).abs() == weight
}

// With a cut, they allow just one with no exception.
pub proof fn cut_pixels_have_one_answer(
  lines: [Line],
  x: Int,
  y: Int,
  first: (Int, Quality),
  second: (Int, Quality),
) {
  require is_best(first.1, lines, x, y), is_cut(first.0, first.1, lines, x, y)
  require is_best(second.1, lines, x, y), is_cut(second.0, second.1, lines, x, y)
  claim first == second
}

// The tiler's 32-bit floats add at most 0.02 to the 0.5 that rounding to a whole number costs.
pub proof fn gains_are_accurate(sample: u16, gain: F32, dark: F32) {
  require 0.0 < gain <= 1e6, dark.abs() <= 1e6

  // An F32 holds any 16-bit sample exactly.
  exact = (F64(F32(sample)) - F64(dark)) * F64(gain)
  claim (F64(corrected(sample, gain, dark)) - exact.clamp(0.0, 65_535.0)).abs() <= 0.52

  level = F32(sample) - dark
  prove if level >= 0.0 { (F64(level * gain) - exact).abs() <= exact * 2e-7 + 2e-3 }
  prove if level < 0.0 { exact <= 1e-3 and level * gain <= 0.0 }
}
