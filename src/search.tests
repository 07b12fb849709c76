type Row = Int where 0 <= it <= 30
type Count = Int where 0 <= it <= 6
type Step = add(Row, Count) | pop(Count)

fn Search.rest(edit self, columns: CellCount, rows: CellCount) -> List<(u32, u32)> {
  var cells = List<(u32, u32)>()
  while @pop(columns, rows) is some(cell) { cells.push((cell.row, cell.column)) }
  cells
}

test "the search skips the rows between two runs, and those past the grid's end" {
  var search = Search()
  for (first, end) in [(900, 901), (3, 4), (999, 5000), (2000, 2001), (900, 901)] {
    search.add_rows(first, end)
  }

  expect search.rest(2, 1000) == [(3, 0), (3, 1), (900, 0), (900, 1), (999, 0), (999, 1)]
}

test "the search gives just the cells that were added, once each, in reading order" (
  runs: List<(Row, Count)>,
) {
  var search = Search(), cells = Set<(u32, u32)>()
  for (first, count) in runs {
    search.add_rows(first, first + count)
    for row in first..min(first + count, 25) { cells.extend([(u32(row), 0), (u32(row), 1)]) }
  }

  expect search.rest(2, 25) == cells.keys().sorted()
}

// The search may also give again the cells of a row that it's part of the way through.
test "of the cells that are waiting, the first comes first, whenever they were added" (
  steps: List<Step>,
) {
  var search = Search(), waiting = Set<(u32, u32)>()
  for step in steps {
    match step {
      :add(first, count) => {
        search.add_rows(first, first + count)
        for row in first..first + count { waiting.extend([(u32(row), 0), (u32(row), 1)]) }
      }
      :pop(count) => for _ in 0..count {
        found = search.pop(2, 100).map(cell => (cell.row, cell.column))
        if waiting.keys().min() is some(first) { expect found is some(cell) and cell <= first }
        if found is some(cell) { _ = waiting.swap_remove(cell) }
      }
    }
  }
}
