// When a cell is ready, and the changes to a line that bear on it. A row is final once no row
// that's still to come can change it, and a cell is final once all the rows that it draws on are.

import ./grid { Cell, Grid, TileSize }
import ./line { Line, finality_matches_the_recording }
import ./search { Search }

// Whether the line sees the cell, and the rows that the cell draws on aren't all final.
pub spec fn holds_up(line: Line, size: Int, cell: Cell) -> Bool {
  opaque
  line.left < (cell.column + 1) * size
    and cell.column * size < line.right()
    and not line.covers_nothing()
    and not line.rows.are_final(cell.row * size, (cell.row + 1) * size + line.shift.extra_rows())
}

pub spec fn is_held_up(bands: [List<Line>], size: Int, cell: Cell) -> Bool {
  any lines in bands {
    any line in lines { holds_up(line, size, cell) }
  }
}

pub spec fn is_ready(bands: [List<Line>], grid: Grid, height: Int, cell: Cell) -> Bool {
  cell.column < grid.columns()
    and cell.row * grid.size < height
    and not grid.is_released(cell)
    and not is_held_up(bands, grid.size, cell)
}

// Whether the line still has the rows for each cell that it sees, and that's yet to be released.
pub spec fn has_needed_rows(line: Line, grid: Grid) -> Bool {
  every cell: Cell {
    if line.overlaps(cell.column * grid.size, (cell.column + 1) * grid.size) {
      grid.is_released(cell) or line.keeps(cell.row * grid.size)
    }
  }
}

// Whether the line sees the cell, and a row from `cutoff` on could still change one of the rows
// that the cell draws on.
pub spec fn may_change(line: Line, cutoff: Int, size: Int, cell: Cell) -> Bool {
  opaque
  last = line.recording.rows_around((cell.row + 1) * size - 1).after
  line.overlaps(cell.column * size, (cell.column + 1) * size)
    and any y in cell.row * size..=last { not line.recording.is_final(y, cutoff) }
}

pub proof fn only_changes_hold_up(line: Line, cutoff: Int, grid: Grid, cell: Cell) {
  require line.awaits_from(cutoff), has_needed_rows(line, grid), not grid.is_released(cell)
  claim holds_up(line, grid.size, cell) == may_change(line, cutoff, grid.size, cell)

  if line.overlaps(cell.column * grid.size, (cell.column + 1) * grid.size) {
    top = Int(cell.row) * grid.size
    finality_matches_the_recording(line, cutoff, top, top + grid.size + line.shift.extra_rows())
  }
}

// A tile only waits for the lines that see it.
pub fn is_final(bands: [List<Line>], grid: Grid, cell: Cell) -> Bool {
  claim result == not is_held_up(bands, grid.size, cell)

  size = grid.size
  (left, top) = grid.corner_of(cell)
  bands.all(lines => {
    lines.all(line => not line.overlaps(left, left + size) or line.has_final_rows(top, top + size))
  })
}

// Gives the line a row, and has the search look at each cell that this lets go.
pub fn add_row(edit line: Line, y: u32, samples: [u16], size: TileSize, edit search: Search) {
  proved require samples.size == line.rows.width and line.rows.is_awaiting(y)
  claim identical(line.recording, (old line).recording.with_row(y, samples))
  claim line.rows.awaited >= old line.rows.awaited
  claim every passed in old line.rows.awaited..line.rows.awaited { line.recording.rows.has(passed) }
  claim line.right() == old line.right()
  claim every cell: Cell {
    if (old search).has(cell) { search.has(cell) }
  }

  claim every cell: Cell {
    if holds_up(old line, size, cell) { holds_up(line, size, cell) or search.has(cell) }
  }

  settled = line.settled()
  line.add(y, samples)

  // A row can settle the rows around it, or complete the cells that draw on it.
  search.add_rows(settled / size, line.settled() / size)
  add_completed_cells(line, y, size, edit search)

  prove every cell: Cell {
    if holds_up(old line, size, cell) and not holds_up(line, size, cell) {
      settled / size <= cell.row < line.settled() / size or completes(line, y, size, cell)
    }
  }
}

// Whether the cell draws on the line's row `y`, and all the rows that it draws on are final.
spec fn completes(line: Line, y: Int, size: Int, cell: Cell) -> Bool {
  bottom = (cell.row + 1) * size + line.shift.extra_rows()
  cell.row * size <= y < bottom and line.rows.are_final(cell.row * size, bottom)
}

// With a shift, the first row of one cell is also the last that the cell above draws on.
fn add_completed_cells(line: Line, y: u32, size: TileSize, edit search: Search) {
  claim every cell: Cell {
    if completes(line, y, size, cell) or (old search).has(cell) { search.has(cell) }
  }

  row = Int(y) / size
  top = row * size
  if line.has_final_rows(top, top + size) { search.add_rows(row, row + 1) }
  if row > 0 and y < top + line.shift.extra_rows() and line.has_final_rows(top - size, top) {
    search.add_rows(row - 1, row)
  }
}

// The first row that isn't too late, counted in the own rows of a line with no delay. That's the
// window's cutoff, which is a Size, less the strip's `first_row`, which has 32 bits.
type Cutoff = Int where -(1 << 32) <= it <= Size.largest()

// Has each line give up on the rows that are too late.
pub fn give_up_late_rows(
  edit bands: [List<Line>],
  cutoff: Cutoff,
  size: TileSize,
  edit search: Search,
) {
  claim every band, lines in bands { have_given_up(lines, (old bands)[band], cutoff) }

  for edit lines in bands { give_up_in_band(edit lines, cutoff, size, edit search) }
}

spec fn have_given_up(lines: [Line], before: [Line], cutoff: Int) -> Bool {
  lines.size == before.size
    and every sensor, line in lines { line.has_given_up(before[sensor], cutoff - line.delay) }
}

fn give_up_in_band(edit lines: [Line], cutoff: Cutoff, size: TileSize, edit search: Search) {
  claim have_given_up(lines, old lines, cutoff)

  for edit line in lines {
    give_up_before(edit line, cutoff - line.delay, size, edit search)
  }
}

// Gives up on the line's rows before `y`, and has the search look at each cell that this lets go.
fn give_up_before(edit line: Line, y: Int, size: TileSize, edit search: Search) {
  require y <= Size.largest()
  claim line.right() == old line.right() and line.rows.awaited >= y
  claim line.has_given_up(old line, y)
  claim every cell: Cell {
    if (old search).has(cell) { search.has(cell) }
  }

  claim every cell: Cell {
    if holds_up(old line, size, cell) { holds_up(line, size, cell) or search.has(cell) }
  }

  if y <= line.rows.awaited { return }

  settled = line.settled()
  line.give_up_before(y)
  search.add_rows(settled / size, line.settled() / size)
}

// Frees the line's rows that no tile still needs.
pub fn forget_used_rows(edit line: Line, grid: Grid) {
  proved require line.right() <= grid.columns() * grid.size
  claim line.right() == old line.right()
  claim every cell: Cell {
    if not grid.is_released(cell) {
      holds_up(line, grid.size, cell) == holds_up(old line, grid.size, cell)
    }
  }

  // No pixel that's still to be released loses a row that it's made from.
  claim if has_needed_rows(old line, grid) { has_needed_rows(line, grid) }
  claim every cell: Cell {
    if line.overlaps(grid.corner_of(cell).0, grid.corner_of(cell).0 + grid.size)
        and not grid.is_released(cell) {
      every y in cell.row * grid.size..(cell.row + 1) * grid.size + line.shift.extra_rows() {
        line.rows.origin(y) == (old line).rows.origin(y)
      }
    }
  }

  if line.covers_nothing() {
    line.forget_before(line.rows.awaited)
  } else {
    needed = grid.first_needed_row(line.left, line.right())
    prove every cell: Cell {
      if line.overlaps(grid.corner_of(cell).0, grid.corner_of(cell).0 + grid.size) {
        grid.is_released(cell) or needed <= cell.row * grid.size
      }
    }

    line.forget_before(needed)
  }
}
