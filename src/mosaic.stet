// One color across the whole swath, put together from each sensor's line of that color.

import ./blend { blend_span, only_line_is_the_mean }
import ./cut { cut_span, only_line_wins }
import ./grid { beyond_any_cell }
import ./line { Line }
import ./pixels { Quality }
import ./recording { has_true_mask, has_true_pixels, is_best, is_cut, is_mean, is_true_pixel }
import ./span { Span, all_keep, make_up, split_at_edges }

// One color of a tile. Both lists go row by row, from the top left.
pub data Plane { pixels: List<u16>, mask: List<Quality> }

// Returns the square of ground whose top left pixel is at (`left`, `top`).
pub fn paint(lines: [Line], left: Size, top: Size, size: u16, cut_overlaps: Bool) -> Plane {
  require left <= beyond_any_cell, top <= beyond_any_cell
  proved require all_keep(lines, left, left + size, top)
  claim has_true_mask(result, lines, left, top, size)
  claim has_true_pixels(result, lines, left, top, size, cut_overlaps)

  spans = split_at_edges(lines, left, left + size)
  area = Int(size) * size
  var pixels = List.filled(area, u16(0)), mask = List.filled(area, Quality.missing)
  for row in 0..Int(size) {
    (from, to) = (row * size, row * size + size)
    read_row(
      lines,
      spans,
      left,
      top + row,
      cut_overlaps,
      edit pixels[from..to],
      edit mask[from..to],
    )
  }

  Plane { pixels, mask }
}

fn read_row(
  lines: [Line],
  spans: [Span],
  left: Size,
  y: Size,
  cut_overlaps: Bool,
  edit pixels: [u16],
  edit mask: [Quality],
) {
  proved require make_up(spans, lines, left, left + pixels.size) and mask.size == pixels.size
  proved require all_keep(lines, left, left + pixels.size, y)
  claim every at, quality in mask { is_best(quality, lines, left + at, y) }
  claim every at, pixel in pixels {
    is_true_pixel(pixel, mask[at], lines, left + at, y, cut_overlaps)
  }

  for done, span in spans {
    invariant every i in 0..done {
      every at in 0..mask.size {
        if spans[i].left <= left + at < spans[i].right {
          is_best(mask[at], lines, left + at, y)
            and is_true_pixel(pixels[at], mask[at], lines, left + at, y, cut_overlaps)
        }
      }
    }

    (from, to) = (span.left - left, span.right - left)
    read_span(lines, span, y, cut_overlaps, edit pixels[from..to], edit mask[from..to])
  }

  prove every at in 0..mask.size {
    any span in spans { span.left <= left + at < span.right }
  }
}

fn read_span(
  lines: [Line],
  span: Span,
  y: Size,
  cut_overlaps: Bool,
  edit pixels: [u16],
  edit mask: [Quality],
) {
  proved require span.is_readable(lines, y)
  proved require pixels.size == span.right - span.left and mask.size == pixels.size
  claim every at, quality in mask { is_best(quality, lines, span.left + at, y) }
  claim every at, pixel in pixels {
    is_true_pixel(pixel, mask[at], lines, span.left + at, y, cut_overlaps)
  }

  if span.seen_by.size == 1 {
    copy_span(lines, span, y, edit pixels, edit mask)
  } else if cut_overlaps {
    cut_span(lines, span, y, edit pixels, edit mask)
  } else {
    blend_span(lines, span, y, edit pixels, edit mask)
  }
}

// Most of the ground is seen by just one line. That line's pixels are both the blend and the cut.
fn copy_span(lines: [Line], span: Span, y: Size, edit pixels: [u16], edit mask: [Quality]) {
  proved require span.is_readable(lines, y) and span.seen_by.size == 1
  proved require pixels.size == span.right - span.left and mask.size == pixels.size
  claim every at, quality in mask { is_best(quality, lines, span.left + at, y) }
  claim every at, pixel in pixels { is_mean(pixel, mask[at], lines, span.left + at, y) }
  claim every at, pixel in pixels { is_cut(pixel, mask[at], lines, span.left + at, y) }

  only = span.seen_by[0]
  lines[only].read(span.left, y, edit pixels, edit mask)
  prove every at, pixel in pixels { is_mean(pixel, mask[at], lines, span.left + at, y) } by {
    only_line_is_the_mean(lines, only, span.left + at, y)
  }

  prove every at, pixel in pixels { is_cut(pixel, mask[at], lines, span.left + at, y) } by {
    only_line_wins(lines, only, span.left + at, y)
  }
}
