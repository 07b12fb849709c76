// Saturated pixels, as a station sees them in its tiles.

import /src/camera { Camera, Detector }
import /tiler { Settings, Tiler }
import ./ground { finished_rows, only_row }
import ./setup { sensor_of, usual_settings }

const settings = Settings { ..usual_settings, tile_size: 8 }
const no_level = Settings { ..settings, saturation_level: 0 }

test "a raw sample at or above the level is saturated, and is corrected like any other" {
  var sensors = [sensor_of(0, "....", live: Detector { dark: 95.0 })]
  sensors[0].bands[0].detectors[2].gain = 1.25
  sensors[0].bands[0].detectors[3].gain = 0.75
  expect only_row(sensors, [[4094, 4095, 4095, 5000]], settings) == "3999 M, 4000 S, 5000 S, 3679 S"
  expect only_row(sensors, [[4094, 4095, 4095, 5000]], no_level) == "3999 M, 4000 M, 5000 M, 3679 M"
}

test "with no level, a value of 65,535 is saturated, and one that's clipped to 0 is measured" {
  sensors = [sensor_of(0, "....", live: Detector { gain: 2.0, dark: 100.0 })]
  expect only_row(sensors, [[50, 32_867, 32_868, 60_000]], no_level)
    == "0 M, 65534 M, 65535 S, 65535 S"
}

test "the raw sample decides, even where two samples give the same value" {
  sensors = [
    sensor_of(0, "..", live: Detector { gain: 0.25 }),
    sensor_of(2, "..", live: Detector { dark: 5000.0 }),
  ]
  expect only_row(sensors, [[4094, 4095], [4094, 4095]], settings) == "1024 M, 1024 S, 0 M, 0 S"
}

test "in an overlap, a measurement beats a saturated pixel, and two saturated ones are blended" {
  sensors = [sensor_of(0, "...."), sensor_of(2, "....", live: Detector { gain: 1.25 })]
  expect only_row(sensors, [[4095; 4], [4000; 4]], settings)
    == "4095 S, 4095 S, 5000 M, 5000 M, 5000 M, 5000 M"
  expect only_row(sensors, [[4095; 4], [4095; 4]], settings)
    == "4095 S, 4095 S, 4436 S, 4778 S, 5119 S, 5119 S"
}

test "in an overlap, a saturated pixel beats an estimate" {
  sensors = [sensor_of(0, "..x."), sensor_of(2, "....")]
  expect only_row(sensors, [[1000; 4], [4095, 2000, 2000, 2000]], settings)
    == "1000 M, 1000 M, 4095 S, 1667 M, 2000 M, 2000 M"
}

test "a saturated pixel may be a gap's side, and what's filled in is estimated" {
  var tiler = Tiler(Camera { sensors: [sensor_of(0, ".x.")] }, settings)
  _ = tiler.push_row(0, 0, 0, [4095, 4095, 1001])
  _ = tiler.push_row(0, 0, 2, [2001, 0, 4095])
  expect finished_rows(tiler)
    == ["4095 S, 2548 E, 1001 M", "3048 E, 2798 E, 2548 E", "2001 M, 3048 E, 4095 S"]
}

test "a delayed band's mark lands on its own ground row, and on no other band" {
  var tiler = Tiler(Camera { sensors: [sensor_of(0, ".", delays: [0, 3])] }, settings)
  for number in 0..6 {
    _ = tiler.push_row(0, 0, u32(number), [100])
    _ = tiler.push_row(0, 1, u32(number), [if number == 4 { 4095 } else { 100 }])
  }

  expect finished_rows(tiler, band: 1) == ["100 M", "4095 S", "100 M", "0 -", "0 -", "0 -"]
  expect finished_rows(tiler, band: 0) == ["100 M"; 6]
}
