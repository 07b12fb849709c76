// Splits a tile's columns into spans, so that the same lines see every column of each.

import ./line { Line }

// A run of ground columns, and the lines that see it. Each of those sees all of it.
pub data Span { left: Size, right: Size, seen_by: List<Size> }

// Whether `seen_by` has just the lines that see the span, in order.
pub spec fn Span.fits(self, lines: [Line]) -> Bool {
  (every index in @seen_by {
    index < lines.size and lines[index].left <= @left and @right <= lines[index].right()
  })
    and (every index, line in lines { @seen_by.has(index) or not line.overlaps(@left, @right) })
    and (every j, later in @seen_by {
      every i in 0..j { @seen_by[i] < later }
    })
}

// Whether the span fits the lines, and they still have what its ground row `y` is made from.
pub spec fn Span.is_readable(self, lines: [Line], y: Int) -> Bool {
  @left < @right and @fits(lines) and all_keep(lines, @left, @right, y)
}

// Whether the lines that see these columns still have what they need for row `y` and those below.
pub spec fn all_keep(lines: [Line], left: Int, right: Int, y: Int) -> Bool {
  every line in lines { line.keeps(y) or not line.overlaps(left, right) }
}

// Returns how many of the lines have been read or passed over, once `done` have been read.
pub spec fn Span.lines_passed(self, done: Int) -> Int {
  if @seen_by.get(done - 1) is some(index) { index + 1 } else { 0 }
}

// Whether the spans make up the columns from `left` to `right`.
pub spec fn make_up(spans: [Span], lines: [Line], left: Int, right: Int) -> Bool {
  (every span in spans { left <= span.left < span.right <= right and span.fits(lines) })
    and (every x in left..right {
      any span in spans { span.left <= x < span.right }
    })
}

// Splits the columns from `left` to `right` wherever a line begins or ends.
pub fn split_at_edges(lines: [Line], left: Size, right: Size) -> List<Span> {
  claim make_up(result, lines, left, right)

  var spans = List<Span>(), x = left
  while x < right {
    span = span_from(lines, x, right)
    x = span.right
    spans.push(span)
  }

  spans
}

// Returns the longest span that begins at `left`, and ends by `limit`.
fn span_from(lines: [Line], left: Size, limit: Size) -> Span {
  require left < limit
  claim result.left == left and left < result.right <= limit and result.fits(lines)

  var right = limit, seen_by = List<Size>()
  for index, line in lines {
    if left < line.left {
      right = min(right, line.left)
    } else if left < line.right() {
      right = min(right, line.right())
      seen_by.push(index)
    }
  }

  Span { left, right, seen_by }
}
