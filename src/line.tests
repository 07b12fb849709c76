import ./camera { Detector }

// The middle detector can be patched, and the last can't.
fn damaged_line() -> Line {
  detectors = [false, true, false, true].map(is_dead => Detector { is_dead })
  var line = Line(100, Band { delay: 0, detectors }, GapLimits { columns: 1, rows: 1 }, 0)
  line.add(0, [10, 999, 30, 999])
  line.add(2, [50, 999, 70, 999])
  line
}

fn read_from(line: Line, y: Size, from: Size) -> (List<u16>, List<Quality>) {
  var pixels = List.filled(4 - from, u16(1)), mask = List.filled(4 - from, Quality.measured)
  line.read(100 + from, y, edit pixels, edit mask)
  (pixels, mask)
}

test "a row that arrived is measured, apart from its dead columns" {
  expect read_from(damaged_line(), 0, 0)
    == ([10, 20, 30, 0], [:measured, :estimated, :measured, :missing])
  expect read_from(damaged_line(), 2, 2) == ([70, 0], [:measured, :missing])
}

test "a filled row is all estimated, even where it crosses a patched column" {
  expect read_from(damaged_line(), 1, 1) == ([40, 50, 0], [:estimated, :estimated, :missing])
}

test "a row that can't be filled is black and missing" {
  expect read_from(damaged_line(), 3, 2) == ([0, 0], [:missing, :missing])
}
