fn marks_of(saturation: Saturation, from: u32, count: Size) -> List<Quality> {
  var mask = List.filled(count, Quality.measured)
  saturation.mark(from, edit mask)
  mask
}

test "a sample is saturated from the level up, and none is if the level is 0" {
  samples: List<u16> = [0, 1, 4094, 4095, 65_534, 65_535]
  (level, good) = each((u16(0), 6), (u16(1), 1), (u16(4095), 3), (u16(65_535), 5))
  expect marks_of(Saturation(samples, [7; 6], level), 0, 6)
    == List.filled_by(6, at => if at < good { Quality.measured } else { :saturated })
}

test "a value of 65,535 is saturated whatever the level, and one of 0 isn't" {
  saturation = Saturation([9, 9, 9], [0, 65_534, 65_535], each(0, 4095))
  expect marks_of(saturation, 0, 3) == [:measured, :measured, :saturated]
}

test "an estimated or missing pixel keeps its mark" {
  var mask: List<Quality> = [:missing, :estimated, :measured]
  Saturation([4095; 3], [65_535; 3], 4095).mark(0, edit mask)
  expect mask == [:missing, :estimated, :saturated]
}

test "each mark lands on its own pixel, in any part of a row that's several words wide" {
  width = each(96, 101)
  samples = List.filled_by(width, at => u16(if at / 32 != 1 and at % 7 < 4 { 4095 } else { 0 }))
  whole = samples.map(sample => if sample == 4095 { Quality.saturated } else { :measured })
  saturation = Saturation(samples, samples, 4095)
  for from in 0..=width {
    for to in from..=width {
      expect marks_of(saturation, u32(from), to - from) == whole[from..to]
    }
  }
}
