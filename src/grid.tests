test "the last column of cells may hang over the swath's edge" {
  expect [u32(8), 9, 12].map(width => Grid(4, width).columns()) == [2, 3, 3]
}

test "each column goes at its own pace" {
  var grid = Grid(4, 10)
  for (column, row) in [(2, 0), (1, 0), (2, 1)] {
    grid.release(Cell { column: u32(column), row: u32(row) })
  }

  expect [3, 4, 8].map(left => grid.first_needed_row(left, 10)) == [0, 4, 8]
}

test "a cell that goes early is only remembered until the ones above it have gone" {
  var grid = Grid(4, 4)
  for row in [u32(2), 1] { grid.release(Cell { column: 0, row }) }
  expect [u32(0), 1, 2, 3].map(row => grid.is_released(Cell { column: 0, row }))
    == [false, true, true, false]
  expect grid.first_needed_row(0, 4) == 0

  grid.release(Cell { column: 0, row: 0 })
  expect grid.first_needed_row(0, 4) == 12 and grid.early.is_empty()
}
