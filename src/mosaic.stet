// One color across the whole swath, put together from each sensor's line of that color.

part proofs/mosaic

import ./line { Line }
import ./pixels { Quality }
import ./recording {
  better, has_true_mask, has_true_pixels, is_best, is_cut, is_mean, is_true_pixel, max_exact_weight,
  rank, total_weight, weighted_sum,
}

// One color of a tile. Both lists go row by row, from the top left.
pub data Plane { pixels: List<u16>, mask: List<Quality> }

// A run of ground columns, and the lines that see it. Each of those sees all of it.
data Span { left: Size, right: Size, seen_by: List<Size> }

// The pixel that several lines are giving to one spot. Only those of the best quality count, so an
// estimate never dilutes a reading, and a saturated reading never spoils a good one.
data Blend { quality: Quality = :missing, total: F64 = 0.0, weight: F64 = 0.0 }

fn Blend.add(edit self, pixel: u16, quality: Quality, weight: u32) {
  if quality.priority() > @quality.priority() { self = Blend { quality } }
  if quality == @quality {
    @total += F64(Int(pixel) * weight)
    @weight += F64(weight)
  }
}

fn Blend.pixel(self) -> u16 {
  if @quality == :missing { 0 } else { u16((@total / @weight + 0.5).to_int_clamped(0, 65_535)) }
}

// The pixel that wins one spot when overlaps are cut. As in a blend, only the best quality counts,
// so an estimate never replaces a reading. Of those, it's the first with the greatest weight.
data Pick { pixel: u16 = 0, quality: Quality = :missing, weight: u32 = 0 }

fn Pick.offer(edit self, pixel: u16, quality: Quality, weight: u32) {
  if quality.priority() > @quality.priority() or (quality == @quality and weight > @weight) {
    self = Pick { pixel, quality, weight }
  }
}

// A line counts for less toward its ends, so that one sensor fades into the next with no seam.
fn weight_at(line: Line, x: Int) -> u32 {
  require line.left <= x < line.right()

  u32(min(x - line.left + 1, line.right() - x))
}

// Whether the lines that see these columns still have what they need for row `y` and those below.
spec fn all_keep(lines: [Line], left: Int, right: Int, y: Int) -> Bool {
  every line in lines { line.keeps(y) or not line.overlaps(left, right) }
}

// Returns the square of ground whose top left pixel is at (`left`, `top`).
pub fn paint(lines: [Line], left: Size, top: Size, size: u16, cut_overlaps: Bool) -> Plane {
  require left <= 1 << 48, top <= 1 << 48
  proved require all_keep(lines, left, left + size, top)
  claim has_true_mask(result, lines, left, top, size)
  claim has_true_pixels(result, lines, left, top, size, cut_overlaps)

  spans = split_at_edges(lines, left, left + size)
  area = Int(size) * size
  var pixels = List.filled(area, u16(0)), mask = List.filled(area, Quality.missing)
  for row in 0..Int(size) {
    (from, to) = (row * size, row * size + size)
    read_row(
      lines,
      spans,
      left,
      top + row,
      cut_overlaps,
      edit pixels[from..to],
      edit mask[from..to],
    )
  }

  Plane { pixels, mask }
}

// Whether the spans make up the columns from `left` to `right`.
spec fn make_up(spans: [Span], lines: [Line], left: Int, right: Int) -> Bool {
  (every span in spans { left <= span.left < span.right <= right and span.fits(lines) })
    and (every x in left..right {
      any span in spans { span.left <= x < span.right }
    })
}

// Splits the columns from `left` to `right` wherever a line begins or ends.
fn split_at_edges(lines: [Line], left: Size, right: Size) -> List<Span> {
  claim make_up(result, lines, left, right)

  var spans = List<Span>(), x = left
  while x < right {
    span = span_from(lines, x, right)
    x = span.right
    spans.push(span)
  }

  spans
}

// Returns the longest span that begins at `left`, and ends by `limit`.
fn span_from(lines: [Line], left: Size, limit: Size) -> Span {
  require left < limit
  claim result.left == left and left < result.right <= limit and result.fits(lines)

  var right = limit, seen_by = List<Size>()
  for index, line in lines {
    if left < line.left {
      right = min(right, line.left)
    } else if left < line.right() {
      right = min(right, line.right())
      seen_by.push(index)
    }
  }

  Span { left, right, seen_by }
}

spec fn Span.fits(self, lines: [Line]) -> Bool {
  (every index in @seen_by {
    index < lines.size and lines[index].left <= @left and @right <= lines[index].right()
  })
    and (every index, line in lines { @seen_by.has(index) or not line.overlaps(@left, @right) })
    and (every j, later in @seen_by {
      every i in 0..j { @seen_by[i] < later }
    })
}

// Whether the span fits the lines, and they still have what its ground row `y` is made from.
spec fn Span.is_readable(self, lines: [Line], y: Int) -> Bool {
  @left < @right and @fits(lines) and all_keep(lines, @left, @right, y)
}

fn read_row(
  lines: [Line],
  spans: [Span],
  left: Size,
  y: Size,
  cut_overlaps: Bool,
  edit pixels: [u16],
  edit mask: [Quality],
) {
  proved require make_up(spans, lines, left, left + pixels.size) and mask.size == pixels.size
  proved require all_keep(lines, left, left + pixels.size, y)
  claim every at, quality in mask { is_best(quality, lines, left + at, y) }
  claim every at, pixel in pixels {
    is_true_pixel(pixel, mask[at], lines, left + at, y, cut_overlaps)
  }

  for done, span in spans {
    invariant every i in 0..done {
      every at in 0..mask.size {
        if spans[i].left <= left + at < spans[i].right {
          is_best(mask[at], lines, left + at, y)
            and is_true_pixel(pixels[at], mask[at], lines, left + at, y, cut_overlaps)
        }
      }
    }

    (from, to) = (span.left - left, span.right - left)
    read_span(lines, span, y, cut_overlaps, edit pixels[from..to], edit mask[from..to])
  }

  prove every at in 0..mask.size {
    any span in spans { span.left <= left + at < span.right }
  }
}

fn read_span(
  lines: [Line],
  span: Span,
  y: Size,
  cut_overlaps: Bool,
  edit pixels: [u16],
  edit mask: [Quality],
) {
  proved require span.is_readable(lines, y)
  proved require pixels.size == span.right - span.left and mask.size == pixels.size
  claim every at, quality in mask { is_best(quality, lines, span.left + at, y) }
  claim every at, pixel in pixels {
    is_true_pixel(pixel, mask[at], lines, span.left + at, y, cut_overlaps)
  }

  if span.seen_by.size == 1 {
    copy_span(lines, span, y, edit pixels, edit mask)
  } else if cut_overlaps {
    cut_span(lines, span, y, edit pixels, edit mask)
  } else {
    blend_span(lines, span, y, edit pixels, edit mask)
  }
}

// Most of the ground is seen by just one line. That line's pixels are both the blend and the cut.
fn copy_span(lines: [Line], span: Span, y: Size, edit pixels: [u16], edit mask: [Quality]) {
  proved require span.is_readable(lines, y) and span.seen_by.size == 1
  proved require pixels.size == span.right - span.left and mask.size == pixels.size
  claim every at, quality in mask { is_best(quality, lines, span.left + at, y) }
  claim every at, pixel in pixels { is_mean(pixel, mask[at], lines, span.left + at, y) }
  claim every at, pixel in pixels { is_cut(pixel, mask[at], lines, span.left + at, y) }

  only = span.seen_by[0]
  lines[only].read(span.left, y, edit pixels, edit mask)
  prove every at, pixel in pixels { is_mean(pixel, mask[at], lines, span.left + at, y) } by {
    only_line_is_the_mean(lines, only, span.left + at, y)
  }

  prove every at, pixel in pixels { is_cut(pixel, mask[at], lines, span.left + at, y) } by {
    only_line_wins(lines, only, span.left + at, y)
  }
}

// Makes each pixel the weighted mean of the lines that see the span.
fn blend_span(lines: [Line], span: Span, y: Size, edit pixels: [u16], edit mask: [Quality]) {
  proved require span.is_readable(lines, y)
  proved require pixels.size == span.right - span.left and mask.size == pixels.size
  claim every at, quality in mask { is_best(quality, lines, span.left + at, y) }
  claim every at, pixel in pixels { is_mean(pixel, mask[at], lines, span.left + at, y) }

  var blends = List.filled(pixels.size, Blend {})
  for done, index in span.seen_by {
    invariant every at, blend in blends {
      (every i in span.seen_by[..done] {
        rank(lines[i].recording.quality(span.left + at, y)) <= rank(blend.quality)
      })
        and (blend.quality == :missing
          or any line in lines { line.recording.quality(span.left + at, y) == blend.quality })
    }

    invariant every at, blend in blends {
      blend.sums_up(lines, span.lines_passed(done), span.left + at, y)
    }

    lines[index].read(span.left, y, edit pixels, edit mask)
    spec before = blends
    add_line(edit blends, lines[index], span.left, pixels, mask)
    prove every at, blend in blends { blend.sums_up(lines, index + 1, span.left + at, y) } by {
      unseen_lines_add_nothing(before[at], lines, span.lines_passed(done), index, span.left + at, y)
      adding_sums_up(before[at], blend, lines, index, span.left + at, y)
    }
  }

  prove every at, blend in blends {
    is_mean(blend.pixel(), blend.quality, lines, span.left + at, y)
  } by {
    passed = span.lines_passed(span.seen_by.size)
    unseen_lines_add_nothing(blend, lines, passed, lines.size, span.left + at, y)
    blend_is_the_mean(blend, lines, span.left + at, y)
  }

  for at, blend in blends { (pixels[at], mask[at]) = (blend.pixel(), blend.quality) }
}

// Adds what a line saw, from ground column `left` on.
fn add_line(edit blends: [Blend], line: Line, left: Size, pixels: [u16], mask: [Quality]) {
  require pixels.size == blends.size, mask.size == blends.size
  require line.left <= left, left + blends.size <= line.right()
  claim every at, blend in blends { blend.quality == better(mask[at], (old blends)[at].quality) }
  claim every at, blend in blends {
    blend.follows((old blends)[at], pixels[at], mask[at], weight_at(line, left + at))
  }

  for at in 0..blends.size {
    blends[at].add(pixels[at], mask[at], weight_at(line, left + at))
  }
}

// Takes each pixel from just one of the lines that see the span.
fn cut_span(lines: [Line], span: Span, y: Size, edit pixels: [u16], edit mask: [Quality]) {
  proved require span.is_readable(lines, y)
  proved require pixels.size == span.right - span.left and mask.size == pixels.size
  claim every at, quality in mask { is_best(quality, lines, span.left + at, y) }
  claim every at, pixel in pixels { is_cut(pixel, mask[at], lines, span.left + at, y) }

  var picks = List.filled(pixels.size, Pick {})
  for done, index in span.seen_by {
    invariant every at, pick in picks {
      pick.leads(lines, span.lines_passed(done), span.left + at, y)
    }

    lines[index].read(span.left, y, edit pixels, edit mask)
    spec before = picks
    offer_line(edit picks, lines[index], span.left, pixels, mask)
    prove every at, pick in picks { pick.leads(lines, index + 1, span.left + at, y) } by {
      unseen_lines_win_nothing(before[at], lines, span.lines_passed(done), index, span.left + at, y)
      offering_keeps_the_lead(before[at], pick, lines, index, span.left + at, y)
    }
  }

  prove every at, pick in picks {
    is_best(pick.quality, lines, span.left + at, y)
      and is_cut(pick.pixel, pick.quality, lines, span.left + at, y)
  } by {
    passed = span.lines_passed(span.seen_by.size)
    unseen_lines_win_nothing(pick, lines, passed, lines.size, span.left + at, y)
    pick_is_the_cut(pick, lines, span.left + at, y)
  }

  for at, pick in picks { (pixels[at], mask[at]) = (pick.pixel, pick.quality) }
}

// Offers what a line saw, from ground column `left` on.
fn offer_line(edit picks: [Pick], line: Line, left: Size, pixels: [u16], mask: [Quality]) {
  require pixels.size == picks.size, mask.size == picks.size
  require line.left <= left, left + picks.size <= line.right()
  claim every at, pick in picks {
    pick.follows((old picks)[at], pixels[at], mask[at], weight_at(line, left + at))
  }

  for at in 0..picks.size {
    picks[at].offer(pixels[at], mask[at], weight_at(line, left + at))
  }
}
