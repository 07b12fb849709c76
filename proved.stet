// Rules that aren't about any one call. Nothing runs these functions: they're here for their
// claims.

import ./src/grid { Cell, Grid }
import ./src/recording { Recording, corrected }
import ./src/rows { Row, Rows }

// Nothing that arrives later changes a row that's covered, so no tile is released too early.
pub fn covered_rows_are_final(
  take rows: Rows,
  take row: Row,
  top: Size,
  bottom: Size,
  y: Int,
) -> ProofOnly<Bool> {
  require row.pixels.size == rows.width and rows.is_awaiting(row.y)
  require top <= y < bottom and rows.covers(top, bottom)
  claim result

  before = copy rows
  rows.add(row)
  proof_only(rows.source(y) == before.source(y))
}

// The same, as the station sees it. No row that can still be accepted changes a pixel of a final
// row, which stays final as the window moves on.
pub proof fn final_rows_never_change(
  recording: Recording,
  cutoff: Int,
  x: Int,
  y: Int,
  late: u32,
  samples: [u16],
) {
  require recording.is_final(y, cutoff)
  require late >= cutoff and not recording.rows.has(late)

  after = recording.with_row(late, samples)
  claim after.pixel(x, y) == recording.pixel(x, y)
    and after.quality(x, y) == recording.quality(x, y)
  claim after.is_final(y, cutoff)
  claim every later: Int { later < cutoff or recording.is_final(y, later) }
}

// Freeing rows changes nothing about the ones that are still needed.
pub fn forgetting_is_harmless(take rows: Rows, floor: Int, y: Int) -> ProofOnly<Bool> {
  require floor <= y
  claim result

  before = copy rows
  rows.forget_before(floor)
  proof_only(rows.source(y) == before.source(y))
}

// The tiler's claims say that each cell is released once, and this that each pixel is in one cell.
pub proof fn each_pixel_is_in_one_cell(grid: Grid, x: u32, y: u32, cell: Cell) {
  (left, top) = (grid.corner_of(cell).0, grid.corner_of(cell).1)
  claim (left <= x < left + grid.size and top <= y < top + grid.size)
    == (cell.column == x / grid.size and cell.row == y / grid.size)
}

// The tiler's 32-bit floats add at most 0.02 to the 0.5 that rounding to a whole number costs.
pub proof fn gains_are_accurate(sample: u16, gain: F32, dark: F32) {
  require 0.0 < gain <= 1e6, dark.abs() <= 1e6

  // An F32 holds any 16-bit sample exactly.
  exact = (F64(F32(sample)) - F64(dark)) * F64(gain)
  claim (F64(corrected(sample, gain, dark)) - exact.clamp(0.0, 65_535.0)).abs() <= 0.52

  level = F32(sample) - dark
  prove if level >= 0.0 { (F64(level * gain) - exact).abs() <= exact * 2e-7 + 2e-3 }
  prove if level < 0.0 { exact <= 1e-3 and level * gain <= 0.0 }
}
