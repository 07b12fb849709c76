// One color across the whole swath, put together from each sensor's line of that color.

import ./line { Line }
import ./pixels { Quality }

// One color of a tile. Both lists go row by row, from the top left.
pub data Plane { pixels: List<u16>, mask: List<Quality> }

// A run of ground columns, and the lines that see it. Each of those sees all of it.
data Span { left: Size, right: Size, seen_by: List<Size> }

// The pixel that several lines are giving to one spot. Only those of the best quality count, so an
// estimate never dilutes a measurement.
data Blend { quality: Quality = :missing, total: F64 = 0.0, weight: F64 = 0.0 }

fn Blend.add(edit self, pixel: u16, quality: Quality, weight: F64) {
  if Int(quality) > Int(@quality) { self = Blend { quality } }
  if quality == @quality {
    @total += F64(pixel) * weight
    @weight += weight
  }
}

fn Blend.pixel(self) -> u16 {
  if @quality == :missing { 0 } else { u16((@total / @weight + 0.5).to_int_clamped(0, 65_535)) }
}

// A line counts for less toward its ends, so that one sensor fades into the next with no seam.
fn weight_at(line: Line, x: Int) -> F64 {
  require line.left <= x < line.right()

  F64(min(x - line.left + 1, line.right() - x))
}

spec fn better(a: Quality, b: Quality) -> Quality {
  if Int(a) > Int(b) { a } else { b }
}

// Whether `quality` is the best that any line has for this ground pixel.
spec fn is_best(quality: Quality, lines: [Line], x: Int, y: Int) -> Bool {
  opaque
  (every line in lines { Int(line.recording.quality(x, y)) <= Int(quality) })
    and (quality == :missing or any line in lines { line.recording.quality(x, y) == quality })
}

pub spec fn Plane.has_true_mask(self, lines: [Line], left: Int, top: Int, size: Int) -> Bool {
  @pixels.size == size * size and @mask.size == size * size and every row in 0..size {
    every column in 0..size {
      @mask.get(row * size + column) is some(quality)
        and is_best(quality, lines, left + column, top + row)
    }
  }
}

// Whether the lines that see these columns still have what they need for row `y` and those below.
spec fn all_keep(lines: [Line], left: Int, right: Int, y: Int) -> Bool {
  every line in lines { line.keeps(y) or not line.overlaps(left, right) }
}

// Returns the square of ground whose top left pixel is at (`left`, `top`).
pub fn paint(lines: [Line], left: Size, top: Size, size: u16) -> Plane {
  require left <= 1 << 48, top <= 1 << 48
  proved require all_keep(lines, left, left + size, top)
  claim result.has_true_mask(lines, left, top, size)

  spans = split_at_edges(lines, left, left + size)
  area = Int(size) * size
  var pixels = List.filled(area, u16(0)), mask = List.filled(area, Quality.missing)
  for row in 0..Int(size) {
    (from, to) = (row * size, row * size + size)
    read_row(lines, spans, left, top + row, edit pixels[from..to], edit mask[from..to])
  }

  Plane { pixels, mask }
}

// Whether the spans make up the columns from `left` to `right`.
spec fn make_up(spans: [Span], lines: [Line], left: Int, right: Int) -> Bool {
  (every span in spans { left <= span.left < span.right <= right and span.fits(lines) })
    and (every x in left..right {
      any span in spans { span.left <= x < span.right }
    })
}

// Splits the columns from `left` to `right` wherever a line begins or ends.
fn split_at_edges(lines: [Line], left: Size, right: Size) -> List<Span> {
  claim make_up(result, lines, left, right)

  var spans = List<Span>(), x = left
  while x < right {
    span = span_from(lines, x, right)
    x = span.right
    spans.push(span)
  }

  spans
}

// Returns the longest span that begins at `left`, and ends by `limit`.
fn span_from(lines: [Line], left: Size, limit: Size) -> Span {
  require left < limit
  claim result.left == left and left < result.right <= limit and result.fits(lines)

  var right = limit, seen_by = List<Size>()
  for index, line in lines {
    if left < line.left {
      right = min(right, line.left)
    } else if left < line.right() {
      right = min(right, line.right())
      seen_by.push(index)
    }
  }

  Span { left, right, seen_by }
}

spec fn Span.fits(self, lines: [Line]) -> Bool {
  (every index in @seen_by {
    index < lines.size and lines[index].left <= @left and @right <= lines[index].right()
  }) and (every index, line in lines { @seen_by.has(index) or not line.overlaps(@left, @right) })
}

fn read_row(
  lines: [Line],
  spans: [Span],
  left: Size,
  y: Int,
  edit pixels: [u16],
  edit mask: [Quality],
) {
  proved require make_up(spans, lines, left, left + pixels.size) and mask.size == pixels.size
  proved require all_keep(lines, left, left + pixels.size, y)
  claim every at, quality in mask { is_best(quality, lines, left + at, y) }

  for done, span in spans {
    invariant every i in 0..done {
      every at in 0..mask.size {
        if spans[i].left <= left + at < spans[i].right { is_best(mask[at], lines, left + at, y) }
      }
    }

    (from, to) = (span.left - left, span.right - left)
    read_span(lines, span, y, edit pixels[from..to], edit mask[from..to])
  }

  prove every at in 0..mask.size {
    any span in spans { span.left <= left + at < span.right }
  }
}

fn read_span(lines: [Line], span: Span, y: Int, edit pixels: [u16], edit mask: [Quality]) {
  proved require span.fits(lines)
    and pixels.size == span.right - span.left
    and mask.size == pixels.size
  proved require span.left < span.right and all_keep(lines, span.left, span.right, y)
  claim every at, quality in mask { is_best(quality, lines, span.left + at, y) }

  // Most of the ground is seen by just one line, and is copied from it.
  if span.seen_by is [only] {
    lines[only].read(span.left, y, edit pixels, edit mask)
    return
  }

  var blends = List.filled(pixels.size, Blend {})
  for done, index in span.seen_by {
    invariant every at, blend in blends {
      (every i in span.seen_by[..done] {
        Int(lines[i].recording.quality(span.left + at, y)) <= Int(blend.quality)
      })
        and (blend.quality == :missing
          or any line in lines { line.recording.quality(span.left + at, y) == blend.quality })
    }

    lines[index].read(span.left, y, edit pixels, edit mask)
    add_line(edit blends, lines[index], span.left, pixels, mask)
  }

  for at, blend in blends { (pixels[at], mask[at]) = (blend.pixel(), blend.quality) }
}

// Adds what a line saw, from ground column `left` on.
fn add_line(edit blends: [Blend], line: Line, left: Size, pixels: [u16], mask: [Quality]) {
  require pixels.size == blends.size, mask.size == blends.size
  require line.left <= left, left + blends.size <= line.right()
  claim every at, blend in blends { blend.quality == better(mask[at], (old blends)[at].quality) }

  for at in 0..blends.size {
    blends[at].add(pixels[at], mask[at], weight_at(line, left + at))
  }
}
