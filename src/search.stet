// The cells that may have become ready since they were last looked at. Most pushes make no tile
// ready, and this lets the caller's next poll find that out without looking at any cell.

import ./grid { Cell, CellCount }

// The rows of cells from `first` up to `end`.
data Run { first: Size, end: Size }

fn starts_before(a: Run, b: Run) -> Bool { a.first < b.first }

// The cells from `column` and `row` on, in reading order, up to the row `end`. Runs that begin
// further down wait in `later`, since a new row and one that's given up on can be far apart.
pub type Search { column: Size = 0, row: Size = 0, end: Size = 0, later: Heap<Run> = Heap() }

pub fn Search.new() -> Search { Search {} }

pub spec fn Search.has(self, cell: Cell) -> Bool {
  opaque
  @has_row(cell.row) and (cell.row != @row or cell.column >= @column or @has_later(cell.row))
}

spec fn Search.has_row(self, row: Int) -> Bool { @row <= row < @end or @has_later(row) }

spec fn Search.has_later(self, row: Int) -> Bool {
  any run in @later.items() { run.first <= row < run.end }
}

// Returns a number that each `pop` lowers, which shows that a search ends in a grid of any width.
// It has three digits: the runs that wait, the rows left in this run, and the columns that may be
// left in this row. Each digit's base is above its largest value, so a fall in one outweighs any
// rise in those after it.
pub spec fn Search.most_left(self) -> Int {
  rows = max(@end - @row, 0)             // A Size is at most 2^56.
  columns = max((1 << 32) - @column, 0)  // A CellCount is at most 2^32.
  (@later.size * (1 << 57) + rows) * (1 << 33) + columns
}

// Adds the rows of cells from `first` up to `end`.
pub fn Search.add_rows(edit self, first: Size, end: Size) {
  claim every cell: Cell {
    if first <= cell.row < end or (old self).has(cell) { @has(cell) }
  }

  // Looking at a row takes time, so none is added that wasn't asked for.
  claim every row: Int {
    if @has_row(row) { first <= row < end or (old self).has_row(row) }
  }

  if first >= end { return }
  if @row >= @end {
    (@column, @row, @end) = (0, first, end)
  } else if @end < first {
    @later.push(Run { first, end }, starts_before)
  } else if end < @row {
    @later.push(Run { first: @row, end: @end }, starts_before)
    (@column, @row, @end) = (0, first, end)
  } else {
    (@column, @row, @end) = (0, min(first, @row), max(end, @end))
  }
}

// Removes and returns the first cell that's inside a grid of this many columns and rows.
pub fn Search.pop(edit self, columns: CellCount, rows: CellCount) -> Cell? {
  claim if result is some(cell) { cell.column < columns and cell.row < rows }
  claim result is none or @most_left() < (old self).most_left()
  claim every cell: Cell {
    if cell.column < columns and cell.row < rows and (old self).has(cell) {
      result is some(first) and (first == cell or @has(cell))
    }
  }

  @end = min(@end, rows)
  if @row < @end and @column >= columns { (@column, @row) = (0, @row + 1) }

  // A run that begins at this row is joined to it, so that the row is only looked at once.
  while @later.peek() is some(next) and (@row >= @end or next.first == @row) {
    decreases @later.size
    invariant every cell: Cell {
      if cell.column < columns and cell.row < rows and (old self).has(cell) {
        @has(cell) and (@row >= @end or @column < columns)
      }
    }

    end = if @row < @end { max(@end, next.end) } else { next.end }
    (@column, @row, @end) = (0, next.first, min(end, rows))
    @later.pop(starts_before)
  }

  if @row >= @end or @column >= columns { return none }

  cell = Cell { column: u32(@column), row: u32(@row) }
  @column += 1
  cell
}
