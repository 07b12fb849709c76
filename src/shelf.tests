import random

fn shelf_of(ys: [Int]) -> Shelf {
  var shelf = Shelf()
  for y in ys {
    shelf.add(Row { y: u32(y), pixels: [], saturation: Saturation([], [], 0) })
  }

  shelf
}

test "a row's neighbor may be many pages away" {
  last = Int(u32.max_value())
  shelf = shelf_of([last, 0, 5 * page_size])
  expect shelf.first_from(1)?.y == 5 * page_size and shelf.last_before(last)?.y == 5 * page_size
  expect shelf.last_before(Int.max_value())?.y == u32.max_value()
  expect shelf.first_from(Int.min_value())?.y == 0
  expect shelf.first_from(last + 1) is none and shelf.last_before(0) is none
  expect shelf.pages.size == 3
}

test "the shelf answers as a sorted list would, in any order and across pages" (seed: u32) {
  var rng = random.new(seed), ys = List<Int>()
  for _ in 0..rng.below(4) {
    start = max(page_size * rng.below(6) + rng.below(5) - 2, 0)
    lost_per_thousand = [0, 2, 500][rng.below(3)]
    for y in start..start + [1, 3, page_size, rng.below(3 * page_size)][rng.below(4)] {
      if rng.below(1000) >= lost_per_thousand { ys.push(y) }
    }
  }

  ys = Set.of(ys).keys()
  rng.shuffle(edit ys)
  var shelf = shelf_of(ys)
  ys.sort()

  for _ in 0..20 {
    y = max([page_size * rng.below(8), rng.choice(ys) else 0][rng.below(2)] + rng.below(3) - 1, 0)
    end = y + [0, 1, page_size, rng.below(2 * page_size)][rng.below(4)]
    expect shelf.first_from(y).map(row => Int(row.y)) == ys.first_where(each => each >= y)
    expect shelf.last_before(y).map(row => Int(row.y)) == ys.last_where(each => each < y)
    expect shelf.has(y) == ys.has(y)
    expect shelf.has_all(y, end) == (ys.count(each => y <= each < end) == end - y)

    if rng.below(8) == 0 {
      shelf.remove_before(u32(y))
      ys.retain(each => each >= y)
    }
  }

  expect ys_on(shelf) == ys.map(y => u32(y))
}
