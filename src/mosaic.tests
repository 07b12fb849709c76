import ./camera { Band, Detector }
import ./line { GapLimits }

// Returns a line that's drawn with an x for each dead detector, and has seen `pixel` in these rows.
fn line_of(left: u32, drawing: Str, pixel: u16, ys: [u32]) -> Line {
  require 1 <= drawing.size <= u32.max_value() - left, Set.of(ys).size == ys.size

  detectors = drawing.bytes.map(letter => Detector { is_dead: letter == 'x' })
  var line = Line(left, Band { delay: 0, detectors }, GapLimits { columns: 1, rows: 1 }, 0)
  for y in ys { line.add(y, List.filled(detectors.size, pixel)) }
  line
}

test "one sensor fades into the next across their overlap" {
  lines = [line_of(0, "......", 100, [0]), line_of(3, "......", 200, [0])]
  plane = paint(lines, 1, 0, 6, cut_overlaps: false)
  expect plane.pixels[..6] == [100, 100, 125, 150, 175, 200]
  expect plane.mask[..6].all(quality => quality == :measured)
}

test "a measurement wins over the other sensor's patched column or filled row" {
  lines = [line_of(0, ".x.", 100, [0, 1, 2]), line_of(0, "...", 200, [0, 2])]
  plane = paint(lines, 0, 0, 3, cut_overlaps: false)
  expect plane.pixels == [150, 200, 150, 100, 150, 100, 150, 200, 150]
  expect plane.mask.count(quality => quality == :measured) == 8 and plane.mask[4] == :estimated
}

test "ground that no sensor sees is missing" {
  plane = paint(
    [line_of(2, ".", 7, [0]), line_of(0, ".", 5, [0])],
    0,
    0,
    4,
    cut_overlaps: each(false, true),
  )
  expect plane.pixels[..4] == [5, 0, 7, 0]
  expect plane.mask[..4] == [:measured, :missing, :measured, :missing]
  expect plane.mask[4..].all(quality => quality == :missing)
}

test "a square may have more pixels than a u16 can count" {
  plane = paint([line_of(299, ".", 7, [299])], 0, 0, 300, cut_overlaps: false)
  expect plane.pixels.last() == 7 and plane.mask.last() == :measured
}
