// Overlaps that are cut instead of blended, as a station sees them in its tiles.

import /src/camera { Camera }
import /tiler { Settings, Tiler }
import ./ground { finished_rows, only_row, ready_tiles, rows_of }
import ./setup { sensor_of, usual_settings }

const cutting = Settings { ..usual_settings, cut_overlaps: true }
const pair = [sensor_of(0, "....."), sensor_of(2, ".....")]

test "a boat that has moved shows once, and only if the setting is on" {
  sensors = [sensor_of(0, "......"), sensor_of(2, "......")]
  rows: List<List<u16>> = [[100, 100, 900, 100, 100, 100], [100, 900, 100, 100, 100, 100]]
  expect only_row(sensors, rows, cutting)
    == "100 M, 100 M, 900 M, 100 M, 100 M, 100 M, 100 M, 100 M"
  expect only_row(sensors, rows, usual_settings)
    == "100 M, 100 M, 700 M, 420 M, 100 M, 100 M, 100 M, 100 M"
}

test "the greatest weight wins, and of equal ones the sensor that's listed first" {
  expect only_row(pair, [[1000; 5], [2000; 5]], cutting)
    == "1000 M, 1000 M, 1000 M, 1000 M, 2000 M, 2000 M, 2000 M"
  expect only_row(pair.reversed(), [[2000; 5], [1000; 5]], cutting)
    == "1000 M, 1000 M, 1000 M, 2000 M, 2000 M, 2000 M, 2000 M"
}

test "a missing pixel is passed over, in its own band alone" {
  var sensors = [sensor_of(0, ".....", delays: [0, 0]), sensor_of(2, ".....", delays: [0, 0])]
  for at in 2..5 { sensors[0].bands[0].detectors[at].is_dead = true }

  var tiler = Tiler(Camera { sensors }, cutting)
  for band in 0..2 {
    _ = tiler.push_row(0, band, 0, [1000; 5])
    _ = tiler.push_row(1, band, 0, [2000; 5])
  }

  expect finished_rows(tiler, band: 0) == ["1000 M, 1000 M, 2000 M, 2000 M, 2000 M, 2000 M, 2000 M"]
  expect finished_rows(tiler, band: 1) == ["1000 M, 1000 M, 1000 M, 1000 M, 2000 M, 2000 M, 2000 M"]
}

test "a pixel that's missing from every line is missing, and 0" {
  expect only_row([sensor_of(0, "...xx"), sensor_of(2, "xx...")], [[1000; 5], [2000; 5]], cutting)
    == "1000 M, 1000 M, 1000 M, 0 -, 2000 M, 2000 M, 2000 M"
}

test "a saturated pixel is passed over only if another line measured it" {
  glaring: List<u16> = [1000, 1000, 4095, 1000, 1000]
  expect only_row(pair, [glaring, [2000; 5]], cutting)
    == "1000 M, 1000 M, 2000 M, 1000 M, 2000 M, 2000 M, 2000 M"
  expect only_row(pair, [glaring, [4500, 2000, 2000, 2000, 2000]], cutting)
    == "1000 M, 1000 M, 4095 S, 1000 M, 2000 M, 2000 M, 2000 M"
}

test "where both lines lost a row, their estimates are cut too" {
  var tiler = Tiler(Camera { sensors: pair }, cutting)
  _ = tiler.push_row(0, 0, 0, [1000; 5])
  _ = tiler.push_row(1, 0, 0, [2000; 5])
  _ = tiler.push_row(0, 0, 2, [1200; 5])
  _ = tiler.push_row(1, 0, 2, [2400; 5])
  expect finished_rows(tiler)[1] == "1100 E, 1100 E, 1100 E, 1100 E, 2200 E, 2200 E, 2200 E"
}

test "a patched column never replaces a reading, saturated or not, whatever its weight" {
  (reading, expected) = each((u16(900), "900 M"), (u16(4095), "4095 S"))
  sensors = [sensor_of(0, "..x.."), sensor_of(2, ".....")]
  expect only_row(sensors, [[100; 5], [reading, 200, 200, 200, 200]], cutting)
    == "100 M, 100 M, {expected}, 100 M, 200 M, 200 M, 200 M"
}

test "a filled row never replaces a reading, saturated or not, whatever its weight" {
  var tiler = Tiler(Camera { sensors: pair }, cutting)
  for number in [u32(0), 2] { _ = tiler.push_row(0, 0, number, [100; 5]) }
  _ = tiler.push_row(1, 0, 1, [900, 4095, 200, 200, 200])
  expect finished_rows(tiler)[1] == "100 E, 100 E, 900 M, 4095 S, 200 M, 200 M, 200 M"
}

test "a line is shifted before the cut, and weighed by the columns that it then covers" {
  sensors = [sensor_of(0, "....."), sensor_of(1, "......", column_offset: 128)]
  expect only_row(sensors, [[1000; 5], [2000, 2100, 2200, 2300, 2400, 2500]], cutting)
    == "1000 M, 1000 M, 1000 M, 1000 M, 2250 M, 2350 M, 2450 M"
}

test "three sensors share the ground, and two do if the third is silent" {
  sensors = [sensor_of(0, "....."), sensor_of(1, "....."), sensor_of(2, ".....")]
  var tiler = Tiler(Camera { sensors }, cutting)
  _ = tiler.push_row(0, 0, 0, [100; 5])
  _ = tiler.push_row(2, 0, 0, [300; 5])
  expect finished_rows(tiler) == ["100 M, 100 M, 100 M, 100 M, 300 M, 300 M, 300 M"]

  _ = tiler.push_row(1, 0, 0, [200; 5])
  expect finished_rows(tiler) == ["100 M, 100 M, 100 M, 200 M, 300 M, 300 M, 300 M"]
}

test "a tile still waits for a line that wins none of its pixels" {
  var tiler = Tiler(Camera { sensors: pair }, cutting)
  for sensor, reading in [u16(1000), 2000] {
    for number in 0..4 {
      expect tiler.next_tile() is none
      expect tiler.push_row(sensor, 0, u32(number), [reading; 5]) == :stored
    }
  }

  tiles = ready_tiles(edit tiler)
  expect tiles.size == 2
  expect rows_of(tiler, tiles) == ["1000 M, 1000 M, 1000 M, 1000 M, 2000 M, 2000 M, 2000 M"; 4]
}
