test "the last column of squares may hang over the swath's edge" {
  expect [8, 9, 12].map(width => Grid(4, width).tops.size) == [2, 3, 3]
}

test "each column goes at its own pace" {
  var grid = Grid(4, 10)
  for column in [2, 1, 2] { grid.release(column) }

  expect grid.next_in(0) == Corner { left: 0, top: 0 }
  expect grid.next_in(2) == Corner { left: 8, top: 8 }
  expect [3, 4, 8].map(left => grid.first_needed_row(left, 10)) == [0, 4, 8]
}
