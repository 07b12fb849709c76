// Cuts the strip into square cells, one for each tile, and remembers which have been released. They
// don't go in order, since the sensors are staggered and a row may be late.

// Running out of memory aborts the station, so a mistyped setup mustn't ask for much. With these,
// one band of a tile takes at most 192 MiB, and a Grid's `done` 8 MiB.
const max_tile_size = 8_192
pub const max_tiles_across = 1_048_576

pub type TileSize = u16 where 1 <= it <= max_tile_size

pub type CellCount = Int where 0 <= it <= 1 << 32

// No cell reaches this ground column or row, since cells are counted in 32 bits and are at most
// 2^13 pixels wide. It's also far enough below the largest Size that a tile's side can be added to
// it.
pub const beyond_any_cell = 1 << 50

// A tile's place, counted in tiles from the strip's top left.
pub data Cell { column: u32, row: u32 }

pub type Grid {
  pub readonly size: TileSize,
  // For each column of cells, how many have been released from the top with none left out.
  done: List<CellCount>,
  // The cells that were released while one above them was still waiting.
  early: Set<Cell> = Set(),
}
  claim @done.size <= max_tiles_across

pub fn Grid.new(size: TileSize, width: u32) -> Grid {
  proved require width <= max_tiles_across * size
  claim result.size == size and width <= result.columns() * size < width + size
  claim every cell: Cell { not result.is_released(cell) }

  Grid { size, done: List.filled(Int(width).ceil_div(size), 0) }
}

pub fn Grid.columns(self) -> CellCount { @done.size }

// Returns the ground column and row of the cell's top left pixel.
pub fn Grid.corner_of(self, cell: Cell) -> (Size, Size) {
  (Int(cell.column) * @size, Int(cell.row) * @size)
}

pub fn Grid.is_released(self, cell: Cell) -> Bool {
  (cell.column < @done.size and cell.row < @done[cell.column]) or @early.has(cell)
}

pub fn Grid.release(edit self, cell: Cell) {
  require cell.column < @columns()
  claim @size == old @size and @columns() == old @columns()
  claim every other: Cell {
    @is_released(other) == (other == cell or (old self).is_released(other))
  }

  @early.add(cell)
  while u32.of(@done[cell.column]) is some(row) and @early.has(Cell { ..cell, row }) {
    decreases (1 << 32) - @done[cell.column]

    _ = @early.swap_remove(Cell { ..cell, row })
    @done[cell.column] += 1
  }
}

// Returns a ground row above which every pixel from ground column `left` to `right` is released.
pub fn Grid.first_needed_row(self, left: Size, right: Size) -> Int {
  require left < right <= @columns() * @size
  claim every cell: Cell {
    if left / @size <= cell.column <= (right - 1) / @size and cell.row * @size < result {
      @is_released(cell)
    }
  }

  (@done[left / @size..=(right - 1) / @size].min() else never) * @size
}
