import ./src/shelf { ys_on }
import ./tests/ground { ready_tiles }
import ./tests/setup { sensor_of }

const settings = Settings {
  tile_size: 2,
  first_row: 0,
  max_gap: GapLimits { columns: 1, rows: 1 },
  max_lateness: 100,
  max_skip: 100,
  saturation_level: 0,
}

// Returns a tiler for one sensor that's as wide as a tile.
fn narrow_tiler(delays: [u32], take chosen: Settings = settings) -> Tiler {
  Tiler(Camera { sensors: [sensor_of(0, "..", delays)] }, chosen)
}

// Pushes these rows of the first sensor, with each sample equal to ten times its row's number.
fn Tiler.push_rows(edit self, band: Int, numbers: [u32]) {
  for number in numbers { _ = @push_row(0, band, number, [u16(10 * number); 2]) }
}

fn ready_corners(edit tiler: Tiler) -> List<(Int, Int)> {
  ready_tiles(edit tiler).map(tile => (tile.left, tile.top))
}

test "a tile has no size of 0, and needs a sound camera" {
  expect narrow_tiler([0], Settings { ..settings, tile_size: 0 }) fails :zero_tile_size
  expect narrow_tiler([]) fails :no_bands
}

fn tiler_at(first_column: u32, tile_size: u16) -> Tiler {
  Tiler(Camera { sensors: [sensor_of(first_column, "....")] }, Settings { ..settings, tile_size })
}

test "a tile's size may be up to 8,192" {
  expect tiler_at(0, 8_192) succeeds
  expect tiler_at(0, each(8_193, 65_535)) fails :tile_size_too_large
  expect Tiler(Camera { sensors: [] }, Settings { ..settings, tile_size: 65_535 }) fails :no_sensors
}

test "a strip may be up to 1,048,576 tiles across" {
  expect tiler_at(1_048_572, 1) succeeds
  expect tiler_at(4_294_967_291, 4_096) succeeds
  expect tiler_at(each(1_048_573, 4_000_000_000), 1) fails :too_many_tiles_across
  expect tiler_at(4_294_967_292, 1) fails :too_wide(0)
}

test "a part of a tile counts as one across, and so does any line's offset" {
  var camera = Camera {
    sensors: [
      sensor_of(3 * 1_048_576 - 4, "....", delays: [0, 0]),
      sensor_of(0, "....", delays: [0, 0]),
    ],
  }

  in_threes = Settings { ..settings, tile_size: 3 }
  camera.sensors[0].bands[1].column_offset = 255
  expect Tiler(camera, in_threes) succeeds

  camera.sensors[0].bands[1].column_offset = 256
  expect Tiler(camera, in_threes) fails :too_many_tiles_across
}

test "any other fault in a setup is given before either limit" {
  chosen = Settings { ..settings, tile_size: each(1, 65_535) }
  var camera = Camera { sensors: [sensor_of(4_000_000_000, "...."), sensor_of(0, "....")] }
  expect Tiler(camera, Settings { ..settings, tile_size: 0 }) fails :zero_tile_size

  camera.sensors[1].bands[0].detectors[3].gain = 0.0
  expect Tiler(camera, chosen) fails :bad_calibration(_)
  expect tiler_at(u32.max_value(), chosen.tile_size) fails :too_wide(0)
}

test "a tile comes with the last band's last row, and its colors line up" {
  var tiler = narrow_tiler([0, 3], Settings { ..settings, first_row: 10 })
  tiler.push_rows(0, [10, 11, 12, 13, 14])
  expect tiler.push_row(0, 1, 12, [0, 0]) == :before_strip
  expect tiler.push_row(0, 1, 13, [130, 130]) == :stored
  expect tiler.next_tile() is none

  tiler.push_rows(1, [14])
  expect ready_tiles(edit tiler).map(tile => tile.planes.map(plane => plane.pixels))
    == [[[100, 100, 110, 110], [130, 130, 140, 140]]]
}

test "a tile doesn't wait for a sensor that can't see it" {
  var tiler =
    Tiler(Camera { sensors: [sensor_of(0, "...."), sensor_of(3, "...", delays: [5])] }, settings)
  for number in [u32(0), 1] { _ = tiler.push_row(0, 0, number, [0; 4]) }
  expect ready_corners(edit tiler) == [(0, 0)]

  for number in [u32(5), 6] { _ = tiler.push_row(1, 0, number, [0; 3]) }
  expect ready_corners(edit tiler) == [(2, 0), (4, 0)]
}

test "finishing releases the rest, with what hangs over the edges marked as missing" {
  var tiler = Tiler(Camera { sensors: [sensor_of(0, "...")] }, settings)
  _ = tiler.push_row(0, 0, 0, [1, 2, 3])
  tiler.finish()

  expect (tiler.width(), tiler.height()) == (3, 1)
  expect ready_tiles(edit tiler).map(tile => tile.planes[0]) == [
    Plane { pixels: [1, 2, 0, 0], mask: [:measured, :measured, :missing, :missing] },
    Plane { pixels: [3, 0, 0, 0], mask: [:measured, :missing, :missing, :missing] },
  ]

  expect tiler.push_row(0, 0, 1, [1, 2, 3]) fails :too_late
}

test "a strip with no rows has no tiles" {
  var tiler = narrow_tiler([0])
  tiler.finish()
  expect tiler.next_tile() is none
}

test "a lost row shifts nothing, and only a short gap is filled" {
  var tiler = narrow_tiler([0])
  tiler.push_rows(0, [0, 1, 3, 6, 7])
  tiler.finish()

  planes = ready_tiles(edit tiler).map(tile => tile.planes[0])
  expect planes.flat_map(plane => [plane.pixels[0], plane.pixels[2]])
    == [0, 10, 20, 30, 0, 0, 60, 70]
  expect planes.flat_map(plane => [plane.mask[0], plane.mask[2]])
    == [:measured, :measured, :estimated, :measured, :missing, :missing, :measured, :measured]
}

test "a bad row is refused" {
  var tiler = narrow_tiler([0])
  tiler.push_rows(0, [0, 1])
  expect tiler.push_row(each(-1, 1), 0, 2, [0, 0]) fails :unknown_sensor
  expect tiler.push_row(0, each(-1, 1), 2, [0, 0]) fails :unknown_band
  expect tiler.push_row(0, 0, 2, [0]) fails :wrong_width
  expect tiler.push_row(0, 0, 1, [5, 5]) fails :duplicate
  expect ready_tiles(edit tiler).map(tile => tile.planes[0].pixels) == [[0, 0, 10, 10]]

  // It's still a duplicate once its tile has gone.
  expect tiler.push_row(0, 0, 0, [5, 5]) fails :duplicate
}

test "a repeated row from before the strip is dropped again, and changes nothing" {
  var tiler = narrow_tiler([3])
  expect tiler.push_row(0, 0, 1, [0, 0]) == :before_strip

  before = copy tiler
  expect tiler.push_row(0, 0, 1, [5, 5]) == :before_strip
  expect tiler.window == before.window and ys_on(tiler.bands[0][0].rows.held).is_empty()
}

test "rows are freed once their tiles have been taken" {
  var tiler = narrow_tiler([0])
  for number in 0..100 {
    tiler.push_rows(0, [u32(number)])
    _ = ready_tiles(edit tiler)
    expect ys_on(tiler.bands[0][0].rows.held).size <= 2
  }
}

test "every line's rows are freed, with staggered sensors and a link that loses rows" {
  camera = Camera {
    sensors: [sensor_of(0, ".....", delays: [0, 2]), sensor_of(3, "......", delays: [4, 7])],
  }

  var tiler = Tiler(camera, Settings { ..settings, tile_size: 4, max_lateness: 3 })

  // The README's figure: the tile size, the lateness, the gap, and the spread of the delays.
  most = 4 + 3 + 1 + 7
  for number in 0..200 {
    for line in 0..4 {
      if (number + 3 * line) % 11 == 0 { continue }

      (sensor, band) = (line / 2, line % 2)
      _ = tiler.push_row(sensor, band, u32(number), List.filled(5 + sensor, u16(0)))
      _ = ready_tiles(edit tiler)
      expect tiler.bands.all(lines => lines.all(each => ys_on(each.rows.held).size <= most))
    }
  }
}

test "the rows of a line that covers no column are freed too" {
  lone = sensor_of(0, ".", column_offset: each(1, 384))
  var tiler = Tiler(Camera { sensors: [lone] }, settings)
  for number in 0..100 {
    expect tiler.push_row(0, 0, u32(number), [7]) == :stored
    expect ready_tiles(edit tiler).all(tile => tile.planes[0].mask == [:missing; 4])
    expect tiler.push_row(0, 0, u32(number), [7]) fails :duplicate
    expect ys_on(tiler.bands[0][0].rows.held).size <= 2
  }
}

test "a row may come late, up to the limit" {
  var tiler = narrow_tiler([0], Settings { ..settings, max_lateness: 2 })
  tiler.push_rows(0, [0, 2])
  expect tiler.next_tile() is none

  tiler.push_rows(0, [3, 1])
  expect ready_tiles(edit tiler).map(tile => tile.planes[0].mask)
    == [[:measured; 4], [:measured; 4]]

  tiler.push_rows(0, [5, 7])
  expect tiler.push_row(0, 0, 4, [0, 0]) fails :too_late
  expect ready_tiles(edit tiler).map(tile => tile.planes[0].pixels) == [[40, 40, 50, 50]]
}

test "a tile whose rows have all come doesn't wait for a late row above it" {
  var tiler = narrow_tiler([0])
  tiler.push_rows(0, [0, 2, 3])
  expect ready_corners(edit tiler) == [(0, 2)]

  tiler.push_rows(0, [1])
  expect ready_corners(edit tiler) == [(0, 0)]
}

test "a tile that ends in a lost row waits until the gap is closed, or too long" {
  var tiler = narrow_tiler([0, 0], Settings { ..settings, max_lateness: 0 })
  tiler.push_rows(1, [0])
  tiler.push_rows(0, [0, 1, 2])
  expect tiler.next_tile() is none

  band = each(0, 1)
  tiler.push_rows(band, [if band == 1 { 2 } else { 3 }])
  expect tiler.next_tile()?.planes[1].mask[2] == if band == 1 { :estimated } else { :missing }
}

test "a silent band neither holds up the tiles nor fills the memory" {
  var tiler = narrow_tiler([0, 3], Settings { ..settings, max_lateness: 4 }), tiles = List<Tile>()
  for number in 0..100 {
    tiler.push_rows(0, [u32(number)])
    tiles.append(ready_tiles(edit tiler))
    expect ys_on(tiler.bands[0][0].rows.held).size <= 10
  }

  expect tiles.size == 46
  expect tiles.all(tile => tile.planes.map(plane => plane.mask) == [[:measured; 4], [:missing; 4]])
}

test "a corrupt row number from the far future costs no real row" {
  var tiler = narrow_tiler([0])
  tiler.push_rows(0, [0])
  expect tiler.push_row(0, 0, each(102, u32.max_value()), [0, 0]) fails :too_far_ahead

  tiler.push_rows(0, [1])
  expect ready_corners(edit tiler) == [(0, 0)]
}

// Pushes rows 0 to 299 of two bands in step, but with the wrong number on one band's row 1. Returns
// the band, the number and the reason for each row that's refused.
fn refusals_after(corrupt_band: Int, corrupt: u32, max_lateness: u32) -> List<(Int, u32, Refusal)> {
  var tiler = narrow_tiler([0, 0], Settings { ..settings, max_lateness, max_skip: 100 })
  var refusals = List<(Int, u32, Refusal)>()
  for row in 0..300 {
    for band in 0..2 {
      number = if band == corrupt_band and row == 1 { corrupt } else { u32(row) }
      _ = tiler.push_row(0, band, number, [0, 0]) catch e { refusals.push((band, number, e)) }
    }
  }

  refusals
}

test "with max_lateness above max_skip, a corrupt number only costs the row that it belongs to" {
  expect refusals_after(0, 101, max_lateness: 101) == [(0, 101, :duplicate)]
  expect refusals_after(1, 102, max_lateness: 101) == [(1, 102, :duplicate)]
}

test "with a small max_lateness, a corrupt number within max_skip makes good rows late" {
  refusals = refusals_after(0, 65, max_lateness: 8)
  late = refusals.filter(each => each.0 == 1 and each.2 == :too_late)
  expect late.map(each => each.1) == List.filled_by(56, i => u32(1 + i))
  expect refusals.size == 55 + 56 + 1 and refusals.last() == (0, 65, :duplicate)
}

test "the strip goes on after a long outage, whose tiles are all missing" {
  var tiler = narrow_tiler([0])
  tiler.push_rows(0, [0])
  tiler.give_up_before(500)
  expect ready_corners(edit tiler) == [(0, 0)]

  tiler.push_rows(0, [500, 501])
  tiles = ready_tiles(edit tiler)
  expect tiles.map(tile => tile.top) == List.filled_by(250, i => 2 + 2 * i)
  expect tiles[..249].all(tile => tile.planes[0].mask == [:missing; 4])
  expect tiles[249].planes[0].pixels == [5000, 5000, 5010, 5010]
}

test "the rows after a long outage may come out of order, like any others" {
  var tiler = narrow_tiler([0, 0], Settings { ..settings, max_lateness: 3 })
  tiler.push_rows(0, [0])
  expect tiler.push_row(0, 0, 503, [0, 0]) fails :too_far_ahead

  tiler.skip_to(503)
  tiler.push_rows(0, [503, 500, 502, 501])
  tiler.push_rows(1, [500, 501, 502, 503])
  expect tiler.push_row(0, 0, 499, [0, 0]) fails :too_late

  planes = ready_tiles(edit tiler).filter(tile => tile.top >= 500).flat_map(tile => tile.planes)
  expect planes.map(plane => plane.mask) == [[:measured; 4]; 4]
}

test "the largest numbers and limits don't overflow" {
  most = u32.max_value()
  var tiler = narrow_tiler([0, most], Settings {
    tile_size: 2,
    first_row: most - 2,
    max_gap: GapLimits { columns: most, rows: most },
    max_lateness: most,
    max_skip: most,
    saturation_level: u16.max_value(),
  })

  expect tiler.push_row(0, 0, most, [9, 9]) == :stored
  expect tiler.push_row(0, 1, most, [9, 9]) == :before_strip
  expect tiler.push_row(0, 0, 0, [9, 9]) == :before_strip
  tiler.finish()
  expect ready_tiles(edit tiler).map(tile => tile.planes[0].pixels) == [[0, 0, 0, 0], [9, 9, 0, 0]]
}
