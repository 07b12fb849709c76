// Why a blend's floats give the weighted mean.

part of blend

// Whether the blend's floats are exactly these whole numbers, as long as they're small enough.
spec fn Blend.holds(self, total: Int, weight: Int) -> Bool {
  0 <= total <= 65_535 * weight
    and (weight > max_exact_weight or (@total == F64(total) and @weight == F64(weight)))
}

// Whether the blend is that of the first `count` lines.
spec fn Blend.sums_up(self, lines: [Line], count: Int, x: Int, y: Int) -> Bool {
  opaque
  0 <= count <= lines.size
    and (every i in 0..count { rank(lines[i].recording.quality(x, y)) <= rank(@quality) })
    and (@quality == :missing
      or ((any i in 0..count { lines[i].recording.quality(x, y) == @quality })
        and total_weight(lines[..count], @quality, x, y) > 0
        and @holds(
          weighted_sum(lines[..count], @quality, x, y),
          total_weight(lines[..count], @quality, x, y),
        )))
}

// Whether the blend is what `before` becomes when this pixel is added.
spec fn Blend.follows(self, before: Blend, pixel: u16, quality: Quality, weight: u32) -> Bool {
  if rank(quality) < rank(before.quality) { return identical(self, before) }

  (total, sum) = if quality == before.quality { (before.total, before.weight) } else { (0.0, 0.0) }
  @quality == quality
    and identical(@total, total + F64(Int(pixel) * weight))
    and identical(@weight, sum + F64(weight))
}

proof fn other_qualities_add_nothing(lines: [Line], quality: Quality, x: Int, y: Int) {
  claim if every line in lines { line.recording.quality(x, y) != quality } {
    total_weight(lines, quality, x, y) == 0 and weighted_sum(lines, quality, x, y) == 0
  }
}

proof fn one_more_line(lines: [Line], index: Int, quality: Quality, x: Int, y: Int) {
  require 0 <= index < lines.size

  weight = lines[index].recording.weight(quality, x, y)
  claim total_weight(lines[..index + 1], quality, x, y)
    == total_weight(lines[..index], quality, x, y) + weight
  claim weighted_sum(lines[..index + 1], quality, x, y)
    == weighted_sum(lines[..index], quality, x, y) + lines[index].recording.pixel(x, y) * weight
}

proof fn unseen_lines_add_nothing(blend: Blend, lines: [Line], from: Int, to: Int, x: Int, y: Int) {
  require 0 <= from <= to <= lines.size and blend.sums_up(lines, from, x, y)
  require every i in from..to { lines[i].recording.quality(x, y) == :missing }
  claim blend.sums_up(lines, to, x, y)
  decreases to - from

  if from < to { unseen_lines_add_nothing(blend, lines, from, to - 1, x, y) }
}

proof fn adding_sums_up(before: Blend, after: Blend, lines: [Line], index: Int, x: Int, y: Int) {
  require 0 <= index < lines.size and before.sums_up(lines, index, x, y)

  line = lines[index]

  require line.left <= x < line.right() and 0 <= line.recording.pixel(x, y) <= 65_535

  (pixel, quality) = (u16(line.recording.pixel(x, y)), line.recording.quality(x, y))

  require after.follows(before, pixel, quality, line.weight_at(x))

  claim after.sums_up(lines, index + 1, x, y)

  one_more_line(lines, index, after.quality, x, y)
  other_qualities_add_nothing(lines[..index], after.quality, x, y)
  total = weighted_sum(lines[..index], after.quality, x, y)
  weight = total_weight(lines[..index], after.quality, x, y)
  if quality == after.quality and quality != :missing {
    start = if quality == before.quality { before } else { Blend { quality } }
    adding_is_exact(start, after, total, weight, pixel, line.weight_at(x))
  }
}

proof fn adding_is_exact(
  before: Blend,
  after: Blend,
  total: Int,
  sum: Int,
  pixel: u16,
  weight: u32,
) {
  require before.holds(total, sum) and after.follows(before, pixel, before.quality, weight)
  claim after.holds(total + pixel * weight, sum + weight)

  sums_are_exact(total, pixel * weight)
  sums_are_exact(sum, weight)
}

// An F64 holds any whole number up to 2^53. A blend's sums stay under 2^48 while its weight is
// within `max_exact_weight`, so 2^50 is just a bound between the two.
proof fn sums_are_exact(a: Int, b: Int) {
  claim if 0 <= a <= 1 << 50 and 0 <= b <= 1 << 50 { F64(a) + F64(b) == F64(a + b) }
}

proof fn blend_is_the_mean(blend: Blend, lines: [Line], x: Int, y: Int) {
  require blend.sums_up(lines, lines.size, x, y)
  claim is_best(blend.quality, lines, x, y) and is_mean(blend.pixel(), blend.quality, lines, x, y)

  division_is_nearest(
    blend,
    weighted_sum(lines, blend.quality, x, y),
    total_weight(lines, blend.quality, x, y),
  )
}

proof fn division_is_nearest(blend: Blend, total: Int, weight: Int) {
  claim if blend.quality != :missing
      and 1 <= weight <= max_exact_weight
      and blend.holds(total, weight) {
    2 * (blend.pixel() * weight - total).abs() <= weight
  }
}

pub proof fn only_line_is_the_mean(lines: [Line], only: Int, x: Int, y: Int) {
  require 0 <= only < lines.size
  require every i, line in lines { i == only or line.recording.quality(x, y) == :missing }

  (pixel, quality) = (lines[only].recording.pixel(x, y), lines[only].recording.quality(x, y))
  claim is_mean(pixel, quality, lines, x, y)

  // The lines on both sides of it add nothing.
  other_qualities_add_nothing(lines[..only], quality, x, y)
  other_qualities_add_nothing(lines[only + 1..], quality, x, y)
  one_more_line(lines, only, quality, x, y)
}
