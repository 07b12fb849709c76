// Lines that are a fraction of a pixel apart, as a station sees them in its tiles.

import /src/camera { Camera }
import /src/line { GapLimits }
import /tiler { Settings, Tile, Tiler }
import ./ground { finished_rows, only_row, pixel_at, ready_tiles, remaining_tiles, rows_of }
import ./setup { sensor_of, usual_settings }

test "a column offset moves a line right, and nothing is made up beyond its ends" {
  (column_offset, expected) = each(
    (u16(64), "0 -, 175 M, 350 M, 702 M"),
    (u16(512), "0 -, 0 -, 100 M, 200 M, 400 M, 802 M"),
    (u16(576), "0 -, 0 -, 0 -, 175 M, 350 M, 702 M"),
  )

  sensor = sensor_of(0, "....", column_offset: column_offset)
  expect only_row([sensor], [[100, 200, 400, 802]], usual_settings) == expected
}

test "an offset that takes the width past 32 bits is refused" {
  sensor = sensor_of(4_294_967_291, "....", column_offset: 256)
  expect Tiler(Camera { sensors: [sensor] }, usual_settings) fails :too_wide(0)
}

test "a shifted pixel has the worst kind of its sources" {
  sensor = sensor_of(0, ".x...xx.", column_offset: 128)
  chosen = Settings { ..usual_settings, max_gap: GapLimits { columns: 1, rows: 2 } }
  expect only_row([sensor], [[1000, 0, 4095, 3001, 1001, 0, 0, 500]], chosen)
    == "0 -, 1774 E, 3322 E, 3548 S, 2001 M, 0 -, 0 -, 0 -"
}

test "a blend's weights count from the ends of the columns that each line covers" {
  sensors = [sensor_of(0, "....."), sensor_of(1, "......", column_offset: 128)]
  expect only_row(sensors, [[1000; 5], [2000; 6]], usual_settings)
    == "1000 M, 1000 M, 1250 M, 1500 M, 1750 M, 2000 M, 2000 M"
  expect only_row(sensors, [[1000; 5], [2000, 4095, 2000, 2000, 2000, 2000]], usual_settings)
    == "1000 M, 1000 M, 1000 M, 1000 M, 1750 M, 2000 M, 2000 M"
}

test "a tile only waits for the lines that cover one of its columns" {
  camera = Camera { sensors: [sensor_of(0, ".."), sensor_of(1, "....", column_offset: 64)] }
  var tiler = Tiler(camera, Settings { ..usual_settings, tile_size: 2 })
  for number in [u32(0), 1] { _ = tiler.push_row(0, 0, number, [50, 50]) }
  first = ready_tiles(edit tiler)
  expect first.map(tile => tile.left) == [0]

  for number in [u32(0), 1] { _ = tiler.push_row(1, 0, number, [100, 200, 300, 400]) }
  rest = ready_tiles(edit tiler)
  expect rest.map(tile => tile.left) == [2, 4]
  expect rows_of(tiler, first + rest) == ["50 M, 50 M, 175 M, 275 M, 375 M"; 2]
}

test "a lone detector between two columns covers neither, and holds up no tile" {
  lone = sensor_of(0, ".", column_offset: 384)
  expect only_row([lone], [[9]], usual_settings) == "0 -, 0 -"

  var tiler = Tiler(Camera { sensors: [sensor_of(0, "...."), lone] }, usual_settings)
  for number in 0..4 { _ = tiler.push_row(0, 0, u32(number), [5; 4]) }
  expect ready_tiles(edit tiler).map(tile => tile.planes[0].pixels) == [[5; 16]]
}

test "a delay's fraction lines a band up, and changes no status and no height" {
  var sensor = sensor_of(0, ".", delays: [0, 2])
  sensor.bands[1].delay_fraction = 64
  var tiler = Tiler(Camera { sensors: [sensor] }, usual_settings)
  for number in 0..6 {
    expect tiler.push_row(0, 0, u32(number), [u16(1000 + 100 * number)]) == :stored
    expect tiler.push_row(0, 1, u32(number), [u16(775 + 100 * number)])
      == if number < 2 { :before_strip } else { :stored }
  }

  expect finished_rows(tiler, band: 0)
    == ["1000 M", "1100 M", "1200 M", "1300 M", "1400 M", "1500 M"]
  expect finished_rows(tiler, band: 1) == ["1000 M", "1100 M", "1200 M", "0 -", "0 -", "0 -"]
}

test "a pixel with four sources is rounded once, with halves going up" {
  sensor = sensor_of(0, "..", column_offset: 128, delay_fraction: 128)
  var tiler = Tiler(Camera { sensors: [sensor] }, usual_settings)
  last: u16 = each(10, 11)
  _ = tiler.push_row(0, 0, 0, [10, 11])
  _ = tiler.push_row(0, 0, 1, [10, last])
  expect finished_rows(tiler) == ["0 -, {last} M", "0 -, 0 -"]
}

test "lost rows are filled within the limit first, and then shifted" {
  chosen = Settings { ..usual_settings, max_gap: GapLimits { columns: 2, rows: 1 } }
  var tiler = Tiler(Camera { sensors: [sensor_of(0, ".", delay_fraction: 128)] }, chosen)
  for number in [0, 1, 3, 4, 7, 8] {
    _ = tiler.push_row(0, 0, u32(number), [u16(100 + 100 * number)])
  }

  expect finished_rows(tiler)
    == ["150 M", "250 E", "350 E", "450 M", "0 -", "0 -", "0 -", "850 M", "0 -"]
}

// Pushes these rows of a line that's a quarter of a row late, and says when each tile came.
fn timeline(numbers: [u32], max_lateness: u32 = 0) -> List<Text> {
  camera = Camera { sensors: [sensor_of(0, "..", delay_fraction: 64)] }
  var tiler = Tiler(camera, Settings { ..usual_settings, tile_size: 2, max_lateness })
  var events = List<Text>()
  for number in numbers {
    _ = tiler.push_row(0, 0, number, [u16(100 + 100 * number); 2])
    for tile in ready_tiles(edit tiler) { events.push("row {number}: {describe(tile)}") }
  }

  for tile in remaining_tiles(tiler) { events.push("finish: {describe(tile)}") }
  events
}

fn describe(tile: Tile) -> Text {
  pixels = List.filled_by(4, at => pixel_at([tile], 0, at % 2, tile.top + at / 2))
  "at {tile.top}, {pixels.join(", ")}"
}

test "with a delay's fraction, a tile waits for one row more" {
  expect timeline([0, 1, 2, 3, 4]) == [
    "row 2: at 0, 125 M, 125 M, 225 M, 225 M",
    "row 4: at 2, 325 M, 325 M, 425 M, 425 M",
    "finish: at 4, 0 -, 0 -, 0 -, 0 -",
  ]

  expect timeline([0, 1, 3, 4])[0] == "row 3: at 0, 125 M, 125 M, 225 E, 225 E"
}

test "one late row can complete two tiles, while an earlier row is still awaited" {
  expect timeline([2, 3, 5, 6, 4], max_lateness: 8)[..2]
    == ["row 4: at 2, 325 M, 325 M, 425 M, 425 M", "row 4: at 4, 525 M, 525 M, 625 M, 625 M"]
}

test "a tile waits for the extra row even if the row before it is missing" {
  camera = Camera { sensors: [sensor_of(0, ".", delay_fraction: 1)] }
  var tiler =
    Tiler(camera, Settings { ..usual_settings, max_gap: GapLimits { columns: 0, rows: 0 } })
  _ = tiler.push_row(0, 0, 0, [1])
  tiler.give_up_before(4)
  expect tiler.next_tile() is none

  tiler.give_up_before(5)
  expect tiler.next_tile()?.top == 0
}
