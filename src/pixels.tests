test "an estimate lies on the line between its neighbors" {
  gap = Gap { before: 10, after: 14 }
  expect [11, 12, 13].map(at => gap.interpolate(at, 100, 110)) == [103, 105, 108]
  expect [11, 12, 13].map(at => gap.interpolate(at, 110, 100)) == [108, 105, 103]
}

test "the brightest pixels don't overflow across the longest gap" {
  gap = Gap { before: 0, after: u32.max_value() }
  expect gap.interpolate(1 << 31, 65_535, 65_535) == 65_535
}

test "a mask's numbers are the ones that stations have in their files" {
  expect [Quality.missing, :estimated, :measured, :saturated].map(each => Int(each)) == [0, 1, 2, 3]
}
