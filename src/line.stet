// One color of one sensor: its calibration and its rows, read together as pixels and a mask.
// Its own rows are counted from the strip's top, by its whole delay alone. Ground row `y` is its
// own row `y`, or with a `delay_fraction`, lies between that one and the next.

import ./calibration { Calibration }
import ./camera { Band }
import ./grid { beyond_any_cell }
import ./pixels { Quality }
import ./recording { Recording, is_saturated, pixel_in_row }
import ./rows { Rows }
import ./saturation { Saturation }
import ./shelf { Row }
import ./shift { Shift, Sources }

// The largest gaps that are filled in. A larger one is left missing, all of it.
pub data GapLimits {
  // Dead detectors side by side.
  columns: u32,
  // Lost rows one after another.
  rows: u32,
}

pub type Line {
  // The first ground column that isn't to the left of the first detector.
  pub readonly left: u32,
  pub readonly delay: u32,
  pub readonly shift: Shift,
  calibration: Calibration,
  saturation_level: u16,
  pub readonly rows: Rows,
  pub readonly recording: ProofOnly<Recording>,
}
  claim @calibration.mask.size == @rows.width
  claim @rows.width >= 1 and 1 <= @right() <= u32.max_value()

  // It lies where the recording says.
  claim 256 * @left == @recording.position(0) + @shift.across
  claim @shift.down == @recording.delay_fraction

  // The line works from the recording's detectors and limits.
  claim identical(@calibration.detectors, @recording.detectors)
  claim @calibration.max_gap == @recording.max_gap.columns
    and @rows.max_gap == @recording.max_gap.rows
  claim @saturation_level == @recording.saturation_level

  // It holds the recording's rows, corrected and each in its place, apart from those it has freed.
  claim every row in @rows.held.rows() { is_made_from(row, @recording) }
  claim every y: Int {
    if @recording.rows.has(y) {
      0 <= y < @rows.kept_from or any row in @rows.held.rows() { row.y == y }
    }
  }

spec fn is_made_from(row: Row, recording: Recording) -> Bool {
  recording.rows.get(row.y) is some(samples) and every at, pixel in row.pixels {
    pixel == pixel_in_row(samples, recording.detectors, recording.max_gap.columns, at)
      and row.saturation.has(at)
        == is_saturated(samples.get(at) else 0, pixel, recording.saturation_level)
  }
}

// Whether the line is made from just these, and has been given no row.
pub spec fn Line.is_new(
  self,
  first_column: u32,
  band: Band,
  max_gap: GapLimits,
  saturation_level: u16,
) -> Bool {
  @delay == band.delay
    and @recording.first_column == first_column
    and @recording.column_offset == band.column_offset
    and @recording.delay_fraction == band.delay_fraction
    and identical(@recording.detectors, band.detectors)
    and @recording.max_gap == max_gap
    and @recording.saturation_level == saturation_level
    and @recording.rows.is_empty()
}

pub fn Line.new(first_column: u32, band: Band, max_gap: GapLimits, saturation_level: u16) -> Line {
  proved require band.detectors.size >= 1
  proved require first_column + band.detectors.size + band.column_offset / 256 <= u32.max_value()
  claim result.is_new(first_column, band, max_gap, saturation_level)

  columns = Int(band.column_offset).ceil_div(256)
  Line {
    left: u32(first_column + columns),
    delay: band.delay,
    shift: Shift { across: u8(256 * columns - band.column_offset), down: band.delay_fraction },
    calibration: Calibration(band.detectors, max_gap.columns),
    saturation_level,
    rows: Rows(band.detectors.size, max_gap.rows),
    recording: proof_only(
      Recording {
        first_column,
        column_offset: band.column_offset,
        delay_fraction: band.delay_fraction,
        detectors: band.detectors,
        max_gap,
        saturation_level,
        rows: SpecMap(),
      }
    ),
  }
}

// Returns the first ground column past the last detector.
pub fn Line.right(self) -> Int { @left + @rows.width - @shift.extra_columns() }

// A lone detector that's between two ground columns covers neither.
pub fn Line.covers_nothing(self) -> Bool { @left == @right() }

pub fn Line.overlaps(self, left: Int, right: Int) -> Bool {
  @left < right and left < @right() and not @covers_nothing()
}

// A line counts for less toward its ends, so that one sensor fades into the next with no seam.
pub fn Line.weight_at(self, x: Int) -> u32 {
  require @left <= x < @right()

  u32(min(x - @left + 1, @right() - x))
}

// Whether the line waits for just its own rows, from `cutoff` on, that it hasn't been given.
pub spec fn Line.awaits_from(self, cutoff: Int) -> Bool {
  @rows.awaited >= cutoff and every y in max(cutoff, 0)..@rows.awaited { @recording.rows.has(y) }
}

// Whether the line is `before`, except that it has given up on just the rows before `y`.
pub spec fn Line.has_given_up(self, before: Line, y: Int) -> Bool {
  identical(@recording, before.recording)
    and identical(@rows.held, before.rows.held)
    and @rows.width == before.rows.width
    and identical(@calibration, before.calibration)
    and @delay == before.delay
    and @rows.awaited >= max(y, before.rows.awaited)
    and every passed in max(y, before.rows.awaited)..@rows.awaited { @recording.rows.has(passed) }
}

// Corrects the samples, and keeps them as the line's own row `y`.
pub fn Line.add(edit self, y: u32, samples: [u16]) {
  proved require samples.size == @rows.width and @rows.is_awaiting(y)
  claim identical(@recording, (old @recording).with_row(y, samples))
  claim @rows.awaited >= old @rows.awaited
  claim every passed in old @rows.awaited..@rows.awaited { @recording.rows.has(passed) }

  pixels = @calibration.correct(samples)
  saturation = Saturation(samples, pixels, @saturation_level)
  @rows.add(Row { y, pixels, saturation })
  @recording = proof_only(@recording.with_row(y, samples))
}

// Whether each row that the ground rows from `top` to `bottom` draw on is final.
pub fn Line.has_final_rows(self, top: Size, bottom: Size) -> Bool {
  require top <= bottom <= beyond_any_cell
  claim result == @rows.are_final(top, bottom + @shift.extra_rows())

  @rows.has_final(top, bottom + @shift.extra_rows())
}

// Returns how many ground rows, from the top, draw only on rows that are settled.
pub fn Line.settled(self) -> Size { max(@rows.settled() - @shift.extra_rows(), 0) }

pub fn Line.give_up_before(edit self, y: Size) { @rows.give_up_before(y) }

pub fn Line.forget_before(edit self, y: Int) { @rows.forget_before(y) }

// Whether none of the rows that ground row `y` or a later one is made from has been freed.
pub spec fn Line.keeps(self, y: Int) -> Bool { @rows.kept_from <= y }

// The line, which only has the rows that it hasn't freed, agrees with its whole recording.
pub proof fn finality_matches_the_recording(line: Line, cutoff: Int, top: Size, bottom: Int) {
  require line.awaits_from(cutoff), line.keeps(top), top < bottom
  claim line.rows.are_final(top, bottom)
    == every y in top..bottom { line.recording.is_final(y, cutoff) }

  // The settled rows are final.
  prove every y in top..line.rows.settled() { line.recording.is_final(y, cutoff) }

  // The awaited row isn't, and nor is the open gap just above it.
  prove every y in line.rows.settled()..=line.rows.awaited {
    not line.recording.is_final(y, cutoff)
  }
}

// Reads a part of ground row `y`, starting at ground column `x`.
pub fn Line.read(self, x: Size, y: Size, edit pixels: [u16], edit mask: [Quality]) {
  require mask.size == pixels.size, @left <= x, x + pixels.size <= @right()
  proved require @keeps(y)
  claim every at, quality in mask { quality == @recording.quality(x + at, y) }
  claim every at, pixel in pixels { pixel == @recording.pixel(x + at, y) }

  from = x - @left
  if @shift.is_zero() {
    @read_sources(from, y, edit pixels, edit mask)
    return
  }

  count = pixels.size + @shift.extra_columns()
  above = @sources(from, count, y)
  if @shift.down == 0 {
    @shift.mix(above, above, edit pixels, edit mask)
  } else {
    @shift.mix(above, @sources(from, count, y + 1), edit pixels, edit mask)
  }
}

fn Line.sources(self, from: Size, count: Size, y: Int) -> Sources {
  require from + count <= @rows.width
  proved require @keeps(y)
  claim result.pixels.size == count and result.mask.size == count
  claim every at, quality in result.mask { quality == @recording.source_quality(from + at, y) }
  claim every at, pixel in result.pixels { pixel == @recording.source_pixel(from + at, y) }

  var pixels = List.filled(count, u16(0)), mask = List.filled(count, Quality.missing)
  @read_sources(from, y, edit pixels, edit mask)
  Sources { pixels, mask }
}

// Reads a part of the line's own row `y`, starting at detector `from`.
fn Line.read_sources(self, from: Size, y: Int, edit pixels: [u16], edit mask: [Quality]) {
  require mask.size == pixels.size, from + pixels.size <= @rows.width
  proved require @keeps(y)
  claim every at, quality in mask { quality == @recording.source_quality(from + at, y) }
  claim every at, pixel in pixels { pixel == @recording.source_pixel(from + at, y) }

  to = from + pixels.size
  @rows.prefetch_below(y, u32(from), u32(to))
  match @rows.origin(y) {
    :received(row, saturation) => {
      pixels.copy_from(row[from..to])
      mask.copy_from(@calibration.mask[from..to])
      saturation.mark(u32(from), edit mask)
    }
    :between(gap, first, last) => for at in from..to {
      pixels[at - from] = gap.interpolate(y, first[at], last[at])
      mask[at - from] = if @calibration.mask[at] == :missing { :missing } else { :estimated }
    }
    :lost => {
      pixels.fill(0)
      mask.fill(:missing)
    }
  }
}
