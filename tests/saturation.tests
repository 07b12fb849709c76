// Saturated pixels, as a station sees them in its tiles.

import /src/camera { Band, Camera, Detector, Sensor }
import /src/line { GapLimits }
import /src/pixels { Quality }
import /tiler { Settings, Tiler }

fn tiler_of(sensors: [Sensor], saturation_level: u16 = 4095) -> Tiler {
  Tiler(
    Camera { sensors },
    Settings {
      tile_size: 8,
      first_row: 0,
      max_gap: GapLimits { columns: 2, rows: 2 },
      max_lateness: 8,
      max_skip: 100,
      saturation_level,
    },
  )
}

fn sensor_of(first_column: u32, detectors: [Detector]) -> Sensor {
  Sensor { first_column, bands: [Band { delay: 0, detectors }] }
}

table letter_of(quality: Quality) -> Str {
  :missing   => "-"
  :estimated => "E"
  :measured  => "M"
  :saturated => "S"
}

// Finishes a strip that fits in one tile, and writes out each of a band's ground rows.
fn finished_rows(take tiler: Tiler, band: Int = 0) -> List<Text> {
  tiler.finish()
  tile = tiler.next_tile() else panic("the strip has no tile")
  plane = tile.planes[band]
  List.filled_by(tiler.height(), y => {
    List
      .filled_by(tiler.width(), x => {
        "{plane.pixels[y * tile.size + x]} {letter_of(plane.mask[y * tile.size + x])}"
      })
      .join(", ")
  })
}

// Has each sensor push its row 0, and writes out the ground row.
fn only_row(sensors: [Sensor], rows: [List<u16>], saturation_level: u16 = 4095) -> Text {
  var tiler = tiler_of(sensors, saturation_level)
  for sensor, samples in rows { _ = tiler.push_row(sensor, 0, 0, samples) }
  finished_rows(tiler).join("\n")
}

test "a raw sample at or above the level is saturated, and is corrected like any other" {
  sensors = [sensor_of(0, [F32(1.0), 1.0, 1.25, 0.75].map(gain => Detector { gain, dark: 95.0 }))]
  expect only_row(sensors, [[4094, 4095, 4095, 5000]]) == "3999 M, 4000 S, 5000 S, 3679 S"
  expect only_row(sensors, [[4094, 4095, 4095, 5000]], 0) == "3999 M, 4000 M, 5000 M, 3679 M"
}

test "with no level, a value of 65,535 is saturated, and one that's clipped to 0 is measured" {
  sensors = [sensor_of(0, [Detector { gain: 2.0, dark: 100.0 }; 4])]
  expect only_row(sensors, [[50, 32_867, 32_868, 60_000]], 0) == "0 M, 65534 M, 65535 S, 65535 S"
}

test "the raw sample decides, even where two samples give the same value" {
  sensors = [
    sensor_of(0, [Detector { gain: 0.25 }; 2]),
    sensor_of(2, [Detector { dark: 5000.0 }; 2]),
  ]
  expect only_row(sensors, [[4094, 4095], [4094, 4095]]) == "1024 M, 1024 S, 0 M, 0 S"
}

test "in an overlap, a measurement beats a saturated pixel, and two saturated ones are blended" {
  sensors = [sensor_of(0, [Detector {}; 4]), sensor_of(2, [Detector { gain: 1.25 }; 4])]
  expect only_row(sensors, [[4095; 4], [4000; 4]])
    == "4095 S, 4095 S, 5000 M, 5000 M, 5000 M, 5000 M"
  expect only_row(sensors, [[4095; 4], [4095; 4]])
    == "4095 S, 4095 S, 4436 S, 4778 S, 5119 S, 5119 S"
}

test "in an overlap, a saturated pixel beats an estimate" {
  damaged = [false, false, true, false].map(is_dead => Detector { is_dead })
  sensors = [sensor_of(0, damaged), sensor_of(2, [Detector {}; 4])]
  expect only_row(sensors, [[1000; 4], [4095, 2000, 2000, 2000]])
    == "1000 M, 1000 M, 4095 S, 1667 M, 2000 M, 2000 M"
}

test "a saturated pixel may be a gap's side, and what's filled in is estimated" {
  var tiler = tiler_of([sensor_of(0, [false, true, false].map(is_dead => Detector { is_dead }))])
  _ = tiler.push_row(0, 0, 0, [4095, 4095, 1001])
  _ = tiler.push_row(0, 0, 2, [2001, 0, 4095])
  expect finished_rows(tiler)
    == ["4095 S, 2548 E, 1001 M", "3048 E, 2798 E, 2548 E", "2001 M, 3048 E, 4095 S"]
}

test "a delayed band's mark lands on its own ground row, and on no other band" {
  bands = [u32(0), 3].map(delay => Band { delay, detectors: [Detector {}] })
  var tiler = tiler_of([Sensor { first_column: 0, bands }])
  for number in 0..6 {
    _ = tiler.push_row(0, 0, u32(number), [100])
    _ = tiler.push_row(0, 1, u32(number), [if number == 4 { 4095 } else { 100 }])
  }

  expect finished_rows(tiler, band: 1) == ["100 M", "4095 S", "100 M", "0 -", "0 -", "0 -"]
  expect finished_rows(tiler, band: 0) == ["100 M"; 6]
}
