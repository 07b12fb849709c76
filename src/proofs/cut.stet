// Why a cut picks the line that wins.

part of cut

// Whether the pick is the winner among the first `count` lines.
spec fn Pick.leads(self, lines: [Line], count: Int, x: Int, y: Int) -> Bool {
  opaque
  0 <= count <= lines.size
    and (every i in 0..count {
      rank(lines[i].recording.quality(x, y)) <= rank(@quality)
        and lines[i].recording.weight(@quality, x, y) <= @weight
    })
    and if @quality == :missing {
      @pixel == 0
    } else {
      any index in 0..count {
        lines[index].recording.quality(x, y) == @quality
          and lines[index].recording.pixel(x, y) == @pixel
          and lines[index].recording.weight(@quality, x, y) == @weight
          and every i in 0..index { lines[i].recording.weight(@quality, x, y) < @weight }
      }
    }
}

// Whether the pick is what `before` becomes when this pixel is offered.
spec fn Pick.follows(self, before: Pick, pixel: u16, quality: Quality, weight: u32) -> Bool {
  is_better = (rank(quality), weight) > (rank(before.quality), before.weight)
  self == if is_better { Pick { pixel, quality, weight } } else { before }
}

proof fn unseen_lines_win_nothing(pick: Pick, lines: [Line], from: Int, to: Int, x: Int, y: Int) {
  require 0 <= from <= to <= lines.size and pick.leads(lines, from, x, y)
  require every i in from..to { lines[i].recording.quality(x, y) == :missing }
  claim pick.leads(lines, to, x, y)
}

proof fn offering_keeps_the_lead(
  before: Pick,
  after: Pick,
  lines: [Line],
  index: Int,
  x: Int,
  y: Int,
) {
  require 0 <= index < lines.size and before.leads(lines, index, x, y)

  line = lines[index]

  require line.left <= x < line.right() and 0 <= line.recording.pixel(x, y) <= 65_535

  (pixel, quality) = (u16(line.recording.pixel(x, y)), line.recording.quality(x, y))

  require after.follows(before, pixel, quality, line.weight_at(x))

  claim after.leads(lines, index + 1, x, y)
}

proof fn pick_is_the_cut(pick: Pick, lines: [Line], x: Int, y: Int) {
  require pick.leads(lines, lines.size, x, y)
  claim is_best(pick.quality, lines, x, y) and is_cut(pick.pixel, pick.quality, lines, x, y)
}

pub proof fn only_line_wins(lines: [Line], only: Int, x: Int, y: Int) {
  require 0 <= only < lines.size
  require every i, line in lines { i == only or line.recording.quality(x, y) == :missing }

  (pixel, quality) = (lines[only].recording.pixel(x, y), lines[only].recording.quality(x, y))
  claim is_cut(pixel, quality, lines, x, y)
}
