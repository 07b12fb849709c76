// Joins overlapping lines by fading from one into the next.

part proofs/blend

import ./line { Line }
import ./pixels { Quality }
import ./recording { is_best, is_mean, max_exact_weight, rank, total_weight, weighted_sum }
import ./span { Span }

// The pixel that several lines are giving to one spot. Only those of the best quality count, so an
// estimate never dilutes a reading, and a saturated reading never spoils a good one.
data Blend { quality: Quality = :missing, total: F64 = 0.0, weight: F64 = 0.0 }

fn Blend.add(edit self, pixel: u16, quality: Quality, weight: u32) {
  if quality.priority() > @quality.priority() { self = Blend { quality } }
  if quality == @quality {
    @total += F64(Int(pixel) * weight)
    @weight += F64(weight)
  }
}

fn Blend.pixel(self) -> u16 {
  if @quality == :missing { 0 } else { u16((@total / @weight + 0.5).to_int_clamped(0, 65_535)) }
}

// Makes each pixel the weighted mean of the lines that see the span.
pub fn blend_span(lines: [Line], span: Span, y: Size, edit pixels: [u16], edit mask: [Quality]) {
  proved require span.is_readable(lines, y)
  proved require pixels.size == span.right - span.left and mask.size == pixels.size
  claim every at, quality in mask { is_best(quality, lines, span.left + at, y) }
  claim every at, pixel in pixels { is_mean(pixel, mask[at], lines, span.left + at, y) }

  var blends = List.filled(pixels.size, Blend {})
  for done, index in span.seen_by {
    invariant every at, blend in blends {
      blend.sums_up(lines, span.lines_passed(done), span.left + at, y)
    }

    lines[index].read(span.left, y, edit pixels, edit mask)
    spec before = blends
    add_line(edit blends, lines[index], span.left, pixels, mask)
    prove every at, blend in blends { blend.sums_up(lines, index + 1, span.left + at, y) } by {
      unseen_lines_add_nothing(before[at], lines, span.lines_passed(done), index, span.left + at, y)
      adding_sums_up(before[at], blend, lines, index, span.left + at, y)
    }
  }

  prove every at, blend in blends {
    is_best(blend.quality, lines, span.left + at, y)
      and is_mean(blend.pixel(), blend.quality, lines, span.left + at, y)
  } by {
    passed = span.lines_passed(span.seen_by.size)
    unseen_lines_add_nothing(blend, lines, passed, lines.size, span.left + at, y)
    blend_is_the_mean(blend, lines, span.left + at, y)
  }

  for at, blend in blends { (pixels[at], mask[at]) = (blend.pixel(), blend.quality) }
}

// Adds what a line saw, from ground column `left` on.
fn add_line(edit blends: [Blend], line: Line, left: Size, pixels: [u16], mask: [Quality]) {
  require pixels.size == blends.size, mask.size == blends.size
  require line.left <= left, left + blends.size <= line.right()
  claim every at, blend in blends {
    blend.follows((old blends)[at], pixels[at], mask[at], line.weight_at(left + at))
  }

  for at in 0..blends.size {
    blends[at].add(pixels[at], mask[at], line.weight_at(left + at))
  }
}
