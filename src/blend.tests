test "a blend keeps just the better of two kinds of pixel, whichever comes first" {
  worst_first = [Quality.missing, :estimated, :saturated, :measured]
  best = each(1..4)
  parts = [(u16(900), worst_first[each(0..best)]), (u16(100), worst_first[best])]

  var blend = Blend {}
  for (pixel, quality) in each(parts[..], parts.reversed()[..]) { blend.add(pixel, quality, 1) }
  expect (blend.pixel(), blend.quality) == (100, worst_first[best])
}
