// Returns a camera whose sensors have lines of these widths.
fn camera_of(widths: [List<Size>]) -> Camera {
  sensors = widths.map(lines => Sensor {
    first_column: 0,
    bands: lines.map(width => Band { delay: 0, detectors: List.filled(width, Detector {}) }),
  })

  Camera { sensors }
}

test "sensors may differ in width, but not in their bands" {
  expect camera_of([[3, 3], [5, 5]]).check() succeeds
  expect camera_of([[3, 3], [5]]).check() fails :wrong_band_count(1)
  expect camera_of([[3, 3], [5, 4]]).check() fails :wrong_detector_count(LineId {
    sensor: 1,
    band: 1,
  })
}

test "a camera needs a sensor, a band and a detector" {
  expect camera_of([]).check() fails :no_sensors
  expect camera_of([[]]).check() fails :no_bands
  expect camera_of([[0]]).check() fails :wrong_detector_count(LineId { sensor: 0, band: 0 })
}

test "a nonsensical calibration is refused, unless its detector is dead" {
  var camera = camera_of([[3, 3]])
  camera.sensors[0].bands[1].detectors[2] = each(
    Detector { gain: 0.0 },
    Detector { gain: -1.0 },
    Detector { gain: F32.nan() },
    Detector { gain: F32.infinity() },
    Detector { dark: F32.nan() },
  )

  expect camera.check() fails :bad_calibration(DetectorId { sensor: 0, band: 1, detector: 2 })

  camera.sensors[0].bands[1].detectors[2].is_dead = true
  expect camera.check() succeeds
}

test "the swath's width has to fit in 32 bits" {
  var camera = camera_of([[3], [3]])
  camera.sensors[1].first_column = u32.max_value() - 3
  expect camera.check() succeeds

  camera.sensors[1].first_column += 1
  expect camera.check() fails :too_wide(1)
}

test "a line's offset counts toward the width, rounded down" {
  var camera = camera_of([[4, 4], [4, 4]])
  camera.sensors[1].first_column = 4_294_967_291
  camera.sensors[1].bands[1].column_offset = 255
  expect camera.check() succeeds

  camera.sensors[1].bands[1].column_offset = each(256, 65_535)
  expect camera.check() fails :too_wide(1)
}
