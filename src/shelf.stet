// Keeps a line's rows in order, whatever order they come in. There may be a whole pass of them, so
// they're kept in pages, and adding or freeing one moves no row in another page.
// sorted.SortedMap would do, but its `put` can't be proved not to panic.

import ./saturation { Saturation }

// `y` counts the line's own rows, from the strip's top.
pub data Row { y: u32, pixels: List<u16>, saturation: Saturation }

// How many values of `y` a page spans.
const page_size = 256

data Page { number: u32, rows: Deque<Row> }

// A lost row has no entry, and an empty page has none either, so a long outage takes no memory.
pub type Shelf { pages: Deque<Page> = Deque() }
  claim are_sound(@pages.items())

spec fn are_sound(pages: [Page]) -> Bool {
  is_in_order(pages) and every page in pages {
    page.rows.size > 0
      and is_in_order(page.rows.items())
      and every row in page.rows { row.y / page_size == page.number }
  }
}

pub fn Shelf.new() -> Shelf {
  claim result.rows().size == 0

  Shelf {}
}

pub spec fn Shelf.rows(self) -> [Row] {
  opaque
  rows_in(@pages.items())
}

spec fn rows_in(pages: [Page]) -> [Row] {
  opaque

  claim result.size == pages.sum(page => page.rows.size)
  claim every row in result {
    any page in pages { page.rows.has(row) }
  }

  claim every page in pages {
    every row in page.rows { result.has(row) }
  }

  last = pages.last() else return []
  rows_in(pages[..pages.size - 1]) + last.rows.items()
}

// Returns the first row from `y` on.
pub fn Shelf.first_from(self, y: Int) -> read Row? {
  claim if result is some(first) { first.y >= y and @rows().has(first) }
  claim every row in @rows() {
    row.y < y or (result is some(first) and (first.y < row.y or first == row))
  }

  at = count_before(@pages, y / page_size)
  page = try @pages.get(at)
  page.rows.get(count_before(page.rows, y)) else (try @pages.get(at + 1)).rows[0]
}

// Returns the last row before `y`.
pub fn Shelf.last_before(self, y: Int) -> read Row? {
  claim if result is some(last) { last.y < y and @rows().has(last) }
  claim every row in @rows() {
    row.y >= y or (result is some(last) and (row.y < last.y or last == row))
  }

  at = count_before(@pages, y / page_size + 1) - 1
  page = try @pages.get(at)
  page.rows.get(count_before(page.rows, y) - 1) else (try @pages.get(at - 1)).rows.last()
}

pub fn Shelf.has(self, y: Int) -> Bool {
  claim result == any row in @rows() { row.y == y }

  @first_from(y) is some(first) and first.y == y
}

// Whether every row from `top` to `bottom` is here.
pub fn Shelf.has_all(self, top: Size, bottom: Size) -> Bool {
  claim result == every y in top..bottom {
    any row in @rows() { row.y == y }
  }

  var y = top
  while y < bottom {
    decreases bottom - y

    page = @pages.get(count_before(@pages, y / page_size)) else return false
    end = min((y / page_size + 1) * page_size, bottom)
    if not is_unbroken(page.rows, y, end) { return false }
    y = end
  }

  true
}

pub fn Shelf.add(edit self, take row: Row) {
  proved require every other in @rows() { other.y != row.y }
  claim @rows().size == old @rows().size + 1 and @rows().has(old row)
  claim every other in old @rows() { @rows().has(other) }
  claim every kept in @rows() { kept == old row or (old @rows()).has(kept) }

  number = row.y / page_size
  at = count_before(@pages, number)
  if at < @pages.size and @pages[at].number == number {
    @pages[at].rows.insert(count_before(@pages[at].rows, row.y), row)
  } else {
    @pages.insert(at, Page { number, rows: Deque.of([row]) })
  }
}

// Frees the rows before `y`.
pub fn Shelf.remove_before(edit self, y: u32) {
  claim terminates
  claim every row in @rows() { row.y >= y and (old @rows()).has(row) }
  claim every row in old @rows() { row.y < y or @rows().has(row) }

  while @pages.size > 0 and @pages[0].rows[0].y < y {
    decreases @pages.items().sum(page => page.rows.size)
    invariant are_sound(@pages.items())
    invariant every row in rows_in(@pages.items()) { (old @rows()).has(row) }
    invariant every row in old @rows() { row.y < y or rows_in(@pages.items()).has(row) }

    if @pages[0].rows.size == 1 { @pages.pop_front() } else { @pages[0].rows.pop_front() }
  }
}

// Rows and pages are both kept in order of their numbers.
trait Numbered { key(self) -> u32 }

Row is Numbered {
  fn key(self) -> u32 { @y }
}

Page is Numbered {
  fn key(self) -> u32 { @number }
}

spec fn is_in_order<T: Numbered>(items: [T]) -> Bool {
  every j in 0..items.size {
    every i in 0..j { items[i].key() < items[j].key() }
  }
}

proof fn keys_spread_out<T: Numbered>(items: [T], from: Int, to: Int) {
  require is_in_order(items), 0 <= from <= to < items.size
  claim items[to].key() - items[from].key() >= to - from
  decreases to - from

  if from < to { keys_spread_out(items, from, to - 1) }
}

// Returns how many of the items have a key below this one.
fn count_before<T: Numbered>(items: Deque<T>, key: Int) -> Size {
  proved require is_in_order(items.items())

  claim result <= items.size
  claim every at, item in items { (at < result) == (item.key() < key) }

  if items.is_empty() { return 0 }
  (first, last) = (items[0].key(), items[items.size - 1].key())
  if key <= first { return 0 }
  if key > last { return items.size }

  // No two keys are the same, so there are only as many places to try as keys that are absent.
  prove every at, item in items { first + at <= item.key() <= last - (items.size - 1 - at) } by {
    keys_spread_out(items.items(), 0, at)
  }

  var low: Size = max(items.size - 1 - (last - key), 0), high: Size = min(key - first, items.size)
  while low < high {
    decreases high - low

    middle = (low + high) / 2
    if items[middle].key() < key { low = middle + 1 } else { high = middle }
  }

  low
}

// Whether one page's rows have no break from `top` to `bottom`.
fn is_unbroken(held: Deque<Row>, top: Size, bottom: Size) -> Bool {
  require top <= bottom
  proved require is_in_order(held.items())

  claim result == every y in top..bottom {
    any row in held { row.y == y }
  }

  (from, to) = (count_before(held, top), count_before(held, bottom))
  proof full_runs_are_long(held.items(), top, bottom, from, to)
  proof long_runs_are_full(held.items(), top, bottom, from, to)
  to - from >= bottom - top
}

// `held[from..to]` are the rows from `top` to `bottom`, in order.
spec fn is_run(held: [Row], top: Int, bottom: Int, from: Int, to: Int) -> Bool {
  0 <= from <= held.size
    and 0 <= to <= held.size
    and is_in_order(held)
    and (every at, row in held {
      (at < from) == (row.y < top) and (at < to) == (row.y < bottom)
    })
}

proof fn full_runs_are_long(held: [Row], top: Int, bottom: Int, from: Int, to: Int) {
  require is_run(held, top, bottom, from, to)
  claim if top < bottom and every y in top..bottom {
    any row in held { row.y == y }
  } {
    to - from >= bottom - top
  }

  decreases bottom - top

  if top < bottom and from < held.size and held[from].y == top {
    full_runs_are_long(held, top + 1, bottom, from + 1, to)
  }
}

proof fn long_runs_are_full(held: [Row], top: Int, bottom: Int, from: Int, to: Int) {
  require is_run(held, top, bottom, from, to)
  claim if top <= bottom { to - from <= bottom - top }
  claim if to - from >= bottom - top {
    every y in top..bottom {
      any row in held { row.y == y }
    }
  }

  decreases bottom - top

  if top < bottom {
    long_runs_are_full(
      held,
      top + 1,
      bottom,
      if from < held.size and held[from].y == top { from + 1 } else { from },
      to,
    )
  }
}
