// The cells that may have become ready since they were last looked at. Most pushes make no tile
// ready, and this lets the caller's next poll find that out without looking at any cell.

import ./grid { Cell }

// The cells from `next` on, in reading order, up to the row `end`.
pub type Search { next: Cell = Cell { column: 0, row: 0 }, end: Size = 0 }

pub fn Search.new() -> Search { Search {} }

pub spec fn Search.has(self, cell: Cell) -> Bool {
  cell.row < @end
    and (cell.row > @next.row or (cell.row == @next.row and cell.column >= @next.column))
}

// Adds the rows of cells from `first` up to `end`.
pub fn Search.add_rows(edit self, first: Size, end: Size) {
  claim every cell: Cell {
    if first <= cell.row < end or (old self).has(cell) { @has(cell) }
  }

  if first >= end { return }
  if @next.row >= @end {
    self = Search { next: Cell { column: 0, row: first }, end }
  } else {
    self = Search { next: Cell { column: 0, row: min(first, @next.row) }, end: max(end, @end) }
  }
}

// Removes and returns the first cell that's inside a grid of this many columns and rows.
pub fn Search.pop(edit self, columns: Size, rows: Size) -> Cell? {
  claim if result is some(cell) { cell.column < columns and cell.row < rows }
  claim every cell: Cell {
    if cell.column < columns and cell.row < rows and (old self).has(cell) {
      result is some(first) and (first == cell or @has(cell))
    }
  }

  @end = min(@end, rows)
  if @next.row < @end and @next.column >= columns { @next = Cell { column: 0, row: @next.row + 1 } }
  if @next.row >= @end or @next.column >= columns { return none }

  cell = @next
  @next.column += 1
  cell
}
