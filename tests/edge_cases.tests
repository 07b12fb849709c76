// Odd passes, whose answers are easy to change by accident when the code is reshaped.

import /src/camera { Camera }
import /src/line { GapLimits }
import /tiler { Settings, Tiler }
import ./ground { Answer, answer_to, only_row, ready_tiles, remaining_tiles, rows_of }
import ./setup { sensor_of, usual_settings }

const settings = Settings { ..usual_settings, saturation_level: 0 }
const one_line = Camera { sensors: [sensor_of(0, "....")] }

// Pushes these rows of the first line, with each sample equal to its row's number.
fn answers_to(edit tiler: Tiler, numbers: [Int]) -> List<Answer> {
  numbers.map(number => answer_to(edit tiler, 0, 0, number, [u16(number); 4]))
}

test "a row with two faults is refused for the first that's checked" {
  var tiler = Tiler(one_line, settings)
  expect tiler.push_row(0, 0, 20, [20; 4]) == :stored
  expect tiler.push_row(5, 5, 21, [21; 4]) fails :unknown_band
  expect tiler.push_row(0, 0, 3, [3; 3]) fails :wrong_width
  expect tiler.push_row(0, 0, 500, [500; 3]) fails :wrong_width
  expect answers_to(edit tiler, [29, 20, 29])
    == [:accepted(:stored), :refused(:too_late), :refused(:duplicate)]
}

test "a row from before the strip still moves the window" {
  var tiler = Tiler(Camera { sensors: [sensor_of(0, "....", delays: [0, 50])] }, settings)
  expect tiler.push_row(0, 1, 40, [40; 4]) == :before_strip
  expect answers_to(edit tiler, [31, 32, 142, 141])
    == [:refused(:too_late), :accepted(:stored), :refused(:too_far_ahead), :accepted(:stored)]
  expect tiler.height() == 142 and remaining_tiles(tiler).size == 36
}

test "the window never moves back" {
  var tiler = Tiler(one_line, settings)
  expect tiler.push_row(0, 0, 20, [20; 4]) == :stored

  tiler.skip_to(5)
  tiler.give_up_before(5)
  expect answers_to(edit tiler, [11, 12, 122, 121])
    == [:refused(:too_late), :accepted(:stored), :refused(:too_far_ahead), :accepted(:stored)]

  tiler.finish()
  tiler.skip_to(500)
  expect tiler.push_row(0, 0, 500, [500; 4]) fails :too_late
  expect ready_tiles(edit tiler).size == 31

  tiler.finish()
  expect tiler.next_tile() is none
}

// Pushes rows 801 and 200, and writes out the ground rows of the 201 tiles that they give.
fn rows_around_a_long_gap(limit: u32) -> List<Text> {
  max_gap = GapLimits { columns: 2, rows: limit }
  var tiler = Tiler(one_line, Settings { ..settings, max_gap, max_lateness: 1000, max_skip: 1000 })
  _ = tiler.push_row(0, 0, 801, [7010; 4])
  _ = tiler.push_row(0, 0, 200, [1000; 4])

  tiles = remaining_tiles(tiler)
  expect tiles.size == 201
  rows_of(tiler, tiles)
}

fn row_of(pixel: Str) -> Text { [pixel; 4].join(", ") }

test "a gap of hundreds of rows is filled, up to its limit" {
  filled = rows_around_a_long_gap(limit: 600)
  expect [199, 201, 256, 512, 800].map(y => filled[y])
    == ["0 -", "1010 E", "1560 E", "4120 E", "7000 E"].map(row_of)
  expect rows_around_a_long_gap(limit: 599)[201..=800].all(row => row == row_of("0 -"))
}

test "one sensor may lie inside another" {
  sensors = [sensor_of(0, "......."), sensor_of(2, "...")]
  expect only_row(sensors, [[1000; 7], [2000; 3]], settings)
    == "1000 M, 1000 M, 1250 M, 1333 M, 1250 M, 1000 M, 1000 M"
  expect only_row(sensors, [[1000; 7], [2000; 3]], Settings { ..settings, cut_overlaps: true })
    == "1000 M, 1000 M, 1000 M, 1000 M, 1000 M, 1000 M, 1000 M"
}
