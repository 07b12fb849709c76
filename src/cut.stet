// Joins overlapping lines by taking each pixel from one of them alone.

part proofs/cut

import ./line { Line }
import ./pixels { Quality }
import ./recording { is_best, is_cut, rank }
import ./span { Span }

// The pixel that wins one spot when overlaps are cut. As in a blend, only the best quality counts,
// so an estimate never replaces a reading. Of those, it's the first with the greatest weight.
data Pick { pixel: u16 = 0, quality: Quality = :missing, weight: u32 = 0 }

fn Pick.offer(edit self, pixel: u16, quality: Quality, weight: u32) {
  if quality.priority() > @quality.priority() or (quality == @quality and weight > @weight) {
    self = Pick { pixel, quality, weight }
  }
}

// Takes each pixel from just one of the lines that see the span.
pub fn cut_span(lines: [Line], span: Span, y: Size, edit pixels: [u16], edit mask: [Quality]) {
  proved require span.is_readable(lines, y)
  proved require pixels.size == span.right - span.left and mask.size == pixels.size
  claim every at, quality in mask { is_best(quality, lines, span.left + at, y) }
  claim every at, pixel in pixels { is_cut(pixel, mask[at], lines, span.left + at, y) }

  var picks = List.filled(pixels.size, Pick {})
  for done, index in span.seen_by {
    invariant every at, pick in picks {
      pick.leads(lines, span.lines_passed(done), span.left + at, y)
    }

    lines[index].read(span.left, y, edit pixels, edit mask)
    spec before = picks
    offer_line(edit picks, lines[index], span.left, pixels, mask)
    prove every at, pick in picks { pick.leads(lines, index + 1, span.left + at, y) } by {
      unseen_lines_win_nothing(before[at], lines, span.lines_passed(done), index, span.left + at, y)
      offering_keeps_the_lead(before[at], pick, lines, index, span.left + at, y)
    }
  }

  prove every at, pick in picks {
    is_best(pick.quality, lines, span.left + at, y)
      and is_cut(pick.pixel, pick.quality, lines, span.left + at, y)
  } by {
    passed = span.lines_passed(span.seen_by.size)
    unseen_lines_win_nothing(pick, lines, passed, lines.size, span.left + at, y)
    pick_is_the_cut(pick, lines, span.left + at, y)
  }

  for at, pick in picks { (pixels[at], mask[at]) = (pick.pixel, pick.quality) }
}

// Offers what a line saw, from ground column `left` on.
fn offer_line(edit picks: [Pick], line: Line, left: Size, pixels: [u16], mask: [Quality]) {
  require pixels.size == picks.size, mask.size == picks.size
  require line.left <= left, left + picks.size <= line.right()
  claim every at, pick in picks {
    pick.follows((old picks)[at], pixels[at], mask[at], line.weight_at(left + at))
  }

  for at in 0..picks.size {
    picks[at].offer(pixels[at], mask[at], line.weight_at(left + at))
  }
}
