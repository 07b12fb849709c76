// Returns a calibration for a line that's drawn with an x for each dead detector.
fn calibration_of(line: Str, max_gap: u32) -> Calibration {
  Calibration(line.bytes.map(letter => Detector { is_dead: letter == 'x' }), max_gap)
}

test "each detector gets its own gain and dark level" {
  detectors = [Detector { gain: 2.0 }, Detector { dark: 30.0 }, Detector { gain: 0.5, dark: 9.0 }]
  expect Calibration(detectors, 0).correct([100, 100, 100]) == [200, 70, 46]
}

test "a realistic gain and dark level are used in full" {
  detectors = [
    Detector { gain: 1.03 },
    Detector { gain: 0.9871, dark: 101.3 },
    Detector { gain: 1.0001, dark: -0.4 },
  ]

  expect Calibration(detectors, 0).correct([1000, 40_000, 62_000]) == [1030, 39_384, 62_007]
}

// Expects the bound in NOTES.md to hold, for every sample that the detector could give.
fn expect_accurate(detector: Detector) {
  samples = List.filled_by(65_536, sample => u16(sample))
  row = Calibration(List.filled(samples.size, detector), 0).correct(samples)
  for sample, pixel in row {
    exact = (F64(sample) - F64(detector.dark)) * F64(detector.gain)
    expect (F64(pixel) - exact.clamp(0.0, 65_535.0)).abs() <= 0.52
  }
}

test "every sample is corrected to within 0.52, with a realistic calibration" {
  expect_accurate(Detector { gain: each(0.8137, 1.03, 15.97), dark: each(0.0, 101.3, -7.77) })
}

test "every sample is corrected to within 0.52, with the most extreme calibration that's allowed" {
  (least, most) = (F32.from_bits(1), F32.max_value())
  expect_accurate(Detector {
    gain: each(least, 1e-34, 1e7, most),
    dark: each(-most, -least, 30_000.002, most),
  })
}

test "a pixel is clipped at black and at white" {
  detectors = [Detector { dark: 50.0 }, Detector { gain: 2.0 }, Detector { gain: F32.max_value() }]
  expect Calibration(detectors, 0).correct([10, 40_000, 65_535]) == [0, 65_535, 65_535]
}

test "a run of dead columns is patched if it's within the limit" {
  calibration = calibration_of(".xx.xxx.", 2)
  expect calibration.correct([10, 999, 999, 40, 999, 999, 999, 80]) == [10, 20, 30, 40, 0, 0, 0, 80]
  expect calibration.mask
    == [:measured, :estimated, :estimated, :measured, :missing, :missing, :missing, :measured]
}

test "a dead column at the edge has only one neighbor, and stays missing" {
  calibration = calibration_of("x.x", 9)
  expect calibration.correct([7, 8, 9]) == [0, 8, 0]
  expect calibration.mask == [:missing, :measured, :missing]
}

test "a patch is made from corrected neighbors, whatever the dead detector's calibration" {
  dead = Detector { gain: F32.nan(), dark: F32.infinity(), is_dead: true }
  calibration = Calibration([Detector { gain: 2.0 }, dead, Detector { gain: 4.0 }, dead], 1)
  expect calibration.correct([10, 5, 10, 5]) == [20, 30, 40, 0]
}
