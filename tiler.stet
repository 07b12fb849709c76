// Lines up the staggered color rows from a scanning satellite camera, and releases square tiles.
// Push each row as it comes off the radio, and then take tiles until there are none.

// A panic would abort the ground station.
must not panic

import ./src/camera { BadSetup, Camera }
import ./src/grid { Cell, Grid, TileSize }
import ./src/line { GapLimits, Line }
import ./src/mosaic { Plane, is_best, paint }
import ./src/search { Search }
import ./src/window { Window }

pub data Settings {
  // The side of a tile, in pixels.
  tile_size: u16,
  // The number of the row in which a line with no delay sees the strip's first ground row.
  first_row: u32,
  max_gap: GapLimits,
  // How far a row's number may be behind the highest that any line has had. Any further, and the
  // row is lost. 0 suits a link that keeps its rows in order.
  max_lateness: u32,
  // How many row numbers may be skipped at once, by all the lines together.
  max_skip: u32,
}

// A square of ground. Whatever part of it hangs over the strip's edge or end is marked as missing.
pub data Tile {
  // The ground column and row of its top left pixel.
  left: Int,
  top: Int,
  size: Int,
  // One for each band, in the camera's order.
  planes: List<Plane>,
}

// What became of a row that was accepted.
pub type Placement =
  | stored
  // A delayed line's first rows show ground from before the strip began, which no tile has.
  | before_strip

// Why a row was refused. A refused row changes nothing.
pub type Refusal =
  | unknown_sensor
  | unknown_band
  // There isn't exactly one sample for each of the line's detectors.
  | wrong_width
  // The line already had a row of this number, and keeps that one.
  | duplicate
  // It's more than `max_lateness` behind, it was given up on, or the strip has been finished.
  | too_late
  // It skips more than `max_skip` numbers. If that outage was real, call `give_up_before` with this
  // row's number, and push it again.
  | too_far_ahead

// This is so far past the last row that a line can have that no gap reaches it.
const end_of_time = 1 << 40

// Row numbers have 32 bits.
type Height = Int where 0 <= it <= 1 << 32

// Tiles one strip. Only one thread may use it at a time.
pub type Tiler {
  // For each band, each sensor's line.
  bands: List<List<Line>>,
  grid: Grid,
  window: Window,
  first_row: u32,
  width: u32,
  height: Height = 0,
  // Whatever makes a tile ready has to add its cell to this.
  search: Search = Search(),
}
  claim every lines in @bands {
    every line in lines { line.right() <= @width }
  }
  claim @width <= @grid.columns() * @grid.size

export fn Tiler.new(camera: Camera, settings: Settings) -> Tiler fails BadSetup {
  tile_size = TileSize.of(settings.tile_size) else fail :zero_tile_size
  camera.check()

  bands = List.filled_by(camera.sensors[0].bands.size, band => {
    camera.sensors.map(sensor => Line(sensor.first_column, sensor.bands[band], settings.max_gap))
  })

  var width: u32 = 0
  for lines in bands {
    for line in lines { width = max(width, u32(line.right())) }
  }

  window = Window(settings.first_row, settings.max_lateness, settings.max_skip)
  Tiler { bands, grid: Grid(tile_size, width), window, first_row: settings.first_row, width }
}

// Returns how many ground columns there are, up to the end of the rightmost sensor.
export fn Tiler.width(self) -> Int { @width }

// Returns how many ground rows there are so far, up to the last that any line has seen.
export fn Tiler.height(self) -> Int { @height }

// Takes one row of raw samples from one band of one sensor. `number` is the camera's row counter,
// which all the lines share.
export fn Tiler.push_row(
  edit self,
  sensor: Int,
  band: Int,
  number: u32,
  samples: [u16],
) -> Placement fails Refusal {
  claim if fails { identical(self, old self) }

  lines = @bands.get(band) else fail :unknown_band
  line = lines.get(sensor) else fail :unknown_sensor
  if samples.size != line.rows.width { fail :wrong_width }
  if @window.is_too_late(number) { fail :too_late }
  if @window.is_too_far_ahead(number) { fail :too_far_ahead }

  ground_row = u32.of(Int(number) - @first_row - line.delay)
  if ground_row is some(y) {
    if not line.rows.is_awaiting(y) { fail :duplicate }
    @store(sensor, band, y, samples)
  }

  @window.accept(number)
  @give_up_late_rows()
  if ground_row is none { :before_strip } else { :stored }
}

fn Tiler.store(edit self, sensor: Size, band: Size, y: u32, samples: [u16]) {
  proved require band < @bands.size and sensor < @bands[band].size
  proved require samples.size == @bands[band][sensor].rows.width
  proved require @bands[band][sensor].rows.is_awaiting(y)

  size = @grid.size
  edit line = @bands[band][sensor]
  settled = line.rows.settled()
  line.add(y, samples)

  // A row can settle the rows around it, complete its own cells, or show that the strip goes on.
  @search.add_rows(settled / size, line.rows.settled() / size)
  row = Int(y) / size
  if line.rows.covers(row * size, (row + 1) * size) { @search.add_rows(row, row + 1) }
  @search.add_rows(@height.ceil_div(size), row + 1)
  @height = max(@height, Int(y) + 1)
}

// Counts each row before this number that hasn't come as lost, and expects the rows to go on from
// there. Call it when the radio has gone quiet, or has come back after a long outage.
export fn Tiler.give_up_before(edit self, number: u32) {
  @window.close_before(number)
  @give_up_late_rows()
}

// Ends the strip. Each row that hasn't come is lost, and all the remaining tiles become ready.
export fn Tiler.finish(edit self) {
  @window.close_before(end_of_time)
  @give_up_late_rows()
}

fn Tiler.give_up_late_rows(edit self) {
  for edit lines in @bands {
    for edit line in lines {
      y = @window.cutoff - @first_row - line.delay
      if y <= line.rows.awaited { continue }

      settled = line.rows.settled()
      line.give_up_before(y)
      @search.add_rows(settled / @grid.size, line.rows.settled() / @grid.size)
    }
  }
}

// Returns a tile that's ready, if there is one. A tile doesn't wait for the ones before it, so they
// may come in any order.
export fn Tiler.next_tile(edit self) -> Tile? {
  cell = try @find_ready_cell()
  size = @grid.size
  (left, top) = @grid.corner_of(cell)
  planes = @bands.map(lines => paint(lines, left, top, size))

  @grid.release(cell)
  @forget_used_rows(left, left + size)
  Tile { left, top, size, planes }
}

fn Tiler.find_ready_cell(edit self) -> Cell? {
  loop {
    cell = try @search.pop(@grid.columns(), @height.ceil_div(@grid.size))
    if not @grid.is_released(cell) and @is_covered(cell) { return cell }
  }
}

// A tile only waits for the lines that see it.
fn Tiler.is_covered(self, cell: Cell) -> Bool {
  size = @grid.size
  (left, top) = @grid.corner_of(cell)
  @bands.all(lines => {
    lines.all(line => not line.overlaps(left, left + size) or line.rows.covers(top, top + size))
  })
}

// Frees the rows that no tile still needs, in the lines that see these ground columns.
fn Tiler.forget_used_rows(edit self, left: Int, right: Int) {
  for edit lines in @bands {
    for edit line in lines {
      if line.overlaps(left, right) {
        line.forget_before(@grid.first_needed_row(line.left, line.right()))
      }
    }
  }
}
