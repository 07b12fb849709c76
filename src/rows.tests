import ./shelf { ys_on }

const unsaturated = Saturation([0], [0], 0)

// Returns rows that are one pixel wide, where each pixel is 100 more than its row's `y`.
fn rows_of(ys: [u32], max_gap: u32) -> Rows {
  require Set.of(ys).size == ys.size

  var rows = Rows(1, max_gap)
  for y in ys {
    rows.add(Row { y, pixels: [u16(100 + y)], saturation: unsaturated })
  }

  rows
}

test "rows keep their places, whatever order they come in and whichever are lost" {
  rows = rows_of([5, 0, 4, 1], 0)
  for y in [0, 1, 4, 5] {
    expect rows.origin(y) == :received([u16(100 + y)], unsaturated)
  }

  for y in [2, 3, 6] { expect rows.origin(y) == :lost }
}

test "a gap is filled up to the limit, and a longer one isn't filled at all" {
  rows = rows_of([1, 4, 8], 2)
  expect rows.origin(each(2, 3)) == :between(Gap { before: 1, after: 4 }, [101], [104])
  for y in [0, 5, 6, 7, 9] { expect rows.origin(y) == :lost }
}

test "a row is awaited until it comes or is given up on" {
  var rows = rows_of([0, 3], 0)
  expect [u32(0), 1, 2, 3, 4].map(y => rows.is_awaiting(y)) == [false, true, true, false, true]
  expect rows.settled() == 1

  rows.give_up_before(2)
  expect not rows.is_awaiting(1) and rows.settled() == 2

  rows.add(Row { y: 2, pixels: [0], saturation: unsaturated })
  expect rows.settled() == 4
}

test "lost rows aren't settled while their gap could still be filled" {
  var rows = rows_of([0], 2)
  rows.give_up_before(3)
  expect rows.settled() == 1

  rows.give_up_before(4)
  expect rows.settled() == 4
}

test "forgetting keeps the row that a gap needs" {
  var rows = rows_of([0, 1, 2, 5], 2)
  rows.forget_before(4)
  expect ys_on(rows.held) == [2, 5]
}
