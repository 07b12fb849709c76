// Lines up the staggered color rows from a scanning satellite camera, and releases square tiles.
// Push each row as it comes off the radio, and then take tiles until there are none.

// A panic would abort the ground station.
must not panic

import ./src/camera { BadSetup, Camera }
import ./src/grid { Cell, Grid, TileSize, max_tiles_across }
import ./src/line { GapLimits, Line }
import ./src/mosaic { Plane, paint }
import ./src/readiness { has_needed_rows, holds_up, is_held_up, is_ready, may_change }
import ./src/recording { has_true_mask, has_true_pixels }
import ./src/search { Search }
import ./src/window { Window }

pub data Settings {
  // The side of a tile, in pixels, from 1 to 8,192.
  tile_size: u16,
  // The number of the row in which a line with no delay sees the strip's first ground row.
  first_row: u32,
  max_gap: GapLimits,
  // How far a row's number may be behind the highest that any line has had. Any further, and the
  // row is lost. 0 suits a link that keeps its rows in order.
  max_lateness: u32,
  // How many row numbers may be skipped at once, by all the lines together.
  max_skip: u32,
  // A live detector's pixel is saturated if its raw sample is at or above this. 0 means that no
  // level is given. Whatever the level, a pixel whose corrected value is 65,535 is saturated too.
  saturation_level: u16,
  // Where sensors overlap, takes each pixel from one of them alone, instead of blending them.
  cut_overlaps: Bool = false,
}

// A square of ground. Whatever part of it hangs over the strip's edge or end is marked as missing.
pub data Tile {
  // The ground column and row of its top left pixel.
  left: Int,
  top: Int,
  size: Int,
  // One for each band, in the camera's order.
  planes: List<Plane>,
}

spec fn Tile.fills(self, cell: Cell, size: Int) -> Bool {
  @size == size and @left == cell.column * size and @top == cell.row * size
}

// What became of a row that was accepted.
pub type Placement =
  | stored
  // A delayed line's first rows show ground from before the strip began, which no tile has.
  | before_strip

// Why a row was refused. A refused row changes nothing.
pub type Refusal =
  | unknown_sensor
  | unknown_band
  // There isn't exactly one sample for each of the line's detectors.
  | wrong_width
  // The line already had a row of this number, and keeps that one.
  | duplicate
  // It's more than `max_lateness` behind, it was given up on, or the strip has been finished.
  | too_late
  // It skips more than `max_skip` numbers, so there was an outage or its number is corrupt.
  // `skip_to` says how to tell which.
  | too_far_ahead

// A row number that's far past the end of the last cell, and of any gap.
const end_of_time = 1 << 50

// Row numbers have 32 bits.
type Height = Int where 0 <= it <= 1 << 32

// Tiles one strip. Only one thread may use it at a time.
pub type Tiler {
  // For each band, each sensor's line.
  bands: List<List<Line>>,
  grid: Grid,
  window: Window,
  first_row: u32,
  cut_overlaps: Bool,
  width: u32,
  height: Height = 0,
  // Whatever makes a tile ready has to add its cell to this.
  search: Search = Search(),
}
  claim every lines in @bands {
    every line in lines { line.right() <= @width }
  }
  claim @width <= @grid.columns() * @grid.size < @width + @grid.size

  // The strip reaches just as far as the lines do, and as the rows that they were given.
  claim ends_at(@bands, @width)
  claim every y: Int { y < @height or not has_seen(@bands, y) }
  claim @height == 0 or has_seen(@bands, @height - 1)

  // Only taking a tile releases any ground.
  claim every pub method except [next_tile] { identical(@grid, old @grid) }

  // The settings and the lines' delays never change, and only a push adds to a recording.
  claim every method { @has_same_setup(old self) }
  claim every method except [push_row, store] {
    every band, lines in @bands {
      every sensor, line in lines {
        identical(line.recording, (old @bands)[band][sensor].recording)
      }
    }
  }

  // Each line waits for just the rows that it hasn't had, and that aren't too late.
  claim every lines in @bands {
    every line in lines { line.awaits_from(@window.cutoff - @first_row - line.delay) }
  }

  // Only a push, skipping or giving up moves the window.
  claim every pub method except [push_row, skip_to, give_up_before, finish] {
    identical(@window, old @window)
  }

  // No row is freed while a tile still needs it.
  claim every lines in @bands {
    every line in lines { has_needed_rows(line, @grid) }
  }

  // No tile is overlooked.
  claim every cell: Cell {
    if is_ready(@bands, @grid, @height, cell) { @search.has(cell) }
  }

spec fn ends_at(bands: [List<Line>], x: Int) -> Bool {
  any lines in bands {
    any line in lines { line.right() == x }
  }
}

spec fn has_seen(bands: [List<Line>], y: Int) -> Bool {
  any lines in bands {
    any line in lines { line.recording.rows.has(y) }
  }
}

spec fn Tiler.has_same_setup(self, other: Tiler) -> Bool {
  @grid.size == other.grid.size
    and @first_row == other.first_row
    and @cut_overlaps == other.cut_overlaps
    and @window.max_lateness == other.window.max_lateness
    and @window.max_skip == other.window.max_skip
    and @bands.size == other.bands.size
    and every band, lines in @bands {
      lines.size == other.bands[band].size
        and every sensor, line in lines { line.delay == other.bands[band][sensor].delay }
    }
}

export fn Tiler.new(camera: Camera, settings: Settings) -> Tiler fails BadSetup {
  claim terminates
  claim succeeds
    == (1 <= settings.tile_size <= 8_192
      and camera.is_sound()
      and camera.fits_in(1_048_576 * settings.tile_size))

  // The settings and the camera reach each line as they were given.
  claim if succeeds {
    result.grid.size == settings.tile_size
      and result.first_row == settings.first_row
      and result.cut_overlaps == settings.cut_overlaps
      and result.window.max_lateness == settings.max_lateness
      and result.window.max_skip == settings.max_skip
      and result.window.expected == settings.first_row
      and result.window.cutoff == 0
  }

  claim if succeeds {
    every index, sensor in camera.sensors {
      result.bands.size == sensor.bands.size and every band, lines in result.bands {
        lines.size == camera.sensors.size
          and lines[index].is_new(
            sensor.first_column,
            sensor.bands[band],
            settings.max_gap,
            settings.saturation_level,
          )
      }
    }
  }

  claim if succeeds {
    every cell: Cell { not result.grid.is_released(cell) }
  }

  if settings.tile_size == 0 { fail :zero_tile_size }
  camera.check()
  tile_size = TileSize.of(settings.tile_size) else fail :tile_size_too_large

  bands = List.filled_by(camera.sensors[0].bands.size, band => {
    camera.sensors.map(sensor => {
      Line(sensor.first_column, sensor.bands[band], settings.max_gap, settings.saturation_level)
    })
  })

  prove bands[0][0].right() > 0
  prove every band, lines in bands {
    every index, line in lines {
      sensor = camera.sensors[index]
      line.right()
        == sensor.first_column
          + sensor.bands[band].detectors.size
          + sensor.bands[band].column_offset / 256
    }
  }

  width = width_of(bands)
  if Int(width).ceil_div(tile_size) > max_tiles_across { fail :too_many_tiles_across }

  window = Window(settings.first_row, settings.max_lateness, settings.max_skip)
  Tiler {
    bands,
    grid: Grid(tile_size, width),
    window,
    first_row: settings.first_row,
    cut_overlaps: settings.cut_overlaps,
    width,
  }
}

fn width_of(bands: [List<Line>]) -> u32 {
  claim every lines in bands {
    every line in lines { line.right() <= result }
  }

  claim result == 0 or ends_at(bands, result)

  var width: u32 = 0
  for lines in bands {
    for line in lines { width = max(width, u32(line.right())) }
  }

  width
}

// Returns how many ground columns there are, up to the rightmost detector's position.
export fn Tiler.width(self) -> Int {
  claim terminates
  claim every lines in @bands {
    every line in lines { line.right() <= result }
  }

  claim ends_at(@bands, result)

  @width
}

// Returns how many ground rows there are so far, up to the last that any line has seen.
export fn Tiler.height(self) -> Int {
  claim terminates
  claim every y: Int { y < result or not has_seen(@bands, y) }
  claim result == 0 or has_seen(@bands, result - 1)

  @height
}

// Returns the first reason there is to refuse this row.
spec fn Tiler.refusal(self, sensor: Int, band: Int, number: Int, samples: [u16]) -> Refusal? {
  lines = @bands.get(band) else return :unknown_band
  line = lines.get(sensor) else return :unknown_sensor
  if samples.size != line.recording.detectors.size { return :wrong_width }
  if number < @window.cutoff { return :too_late }
  if number > @window.expected + @window.max_skip { return :too_far_ahead }
  if line.recording.rows.has(number - @first_row - line.delay) { return :duplicate }
  none
}

// Takes one row of raw samples from one band of one sensor. `number` is the camera's row counter,
// which all the lines share.
export fn Tiler.push_row(
  edit self,
  sensor: Int,
  band: Int,
  number: u32,
  samples: [u16],
) -> Placement fails Refusal {
  claim terminates
  claim if (old self).refusal(sensor, band, number, samples) is some(reason) {
    fails reason
  } else {
    succeeds
  }

  claim if fails { identical(self, old self) }
  claim if succeeds {
    (result == :stored) == (number >= @first_row + @bands[band][sensor].delay)
      and @window.expected == max(old @window.expected, number + 1)
      and @window.cutoff == max(old @window.cutoff, number - @window.max_lateness)
  }

  // A row's place depends on its number alone, and not on which rows came before it. Its line
  // records it there and hasn't freed it, and no other recording changes.
  claim every b, lines in @bands {
    every s, line in lines {
      before = (old @bands)[b][s].recording
      if succeeds and result == :stored and b == band and s == sensor {
        y = number - @first_row - line.delay
        identical(line.recording, before.with_row(u32(y), samples)) and line.keeps(y)
      } else {
        identical(line.recording, before)
      }
    }
  }

  lines = @bands.get(band) else fail :unknown_band
  line = lines.get(sensor) else fail :unknown_sensor
  if samples.size != line.rows.width { fail :wrong_width }
  if @window.is_too_late(number) { fail :too_late }
  if @window.is_too_far_ahead(number) { fail :too_far_ahead }

  own_row = u32.of(Int(number) - @first_row - line.delay)
  if own_row is some(y) {
    // A row that isn't too late is awaited until it comes, even if its tile has gone.
    prove line.rows.is_awaiting(y) == not line.recording.rows.has(y)

    if not line.rows.is_awaiting(y) { fail :duplicate }
    @store(sensor, band, y, samples)
  }

  @move_window(@window.accepting(number))
  if own_row is none { :before_strip } else { :stored }
}

fn Tiler.store(edit self, sensor: Size, band: Size, y: u32, samples: [u16]) {
  proved require band < @bands.size and sensor < @bands[band].size
  proved require samples.size == @bands[band][sensor].rows.width
  proved require @bands[band][sensor].rows.is_awaiting(y)
  claim @bands[band][sensor].keeps(y)

  readiness.add_row(edit @bands[band][sensor], y, samples, @grid.size, edit @search)

  // The row may also show that the strip goes on into more cells.
  @search.add_rows(@height.ceil_div(@grid.size), Int(y) / @grid.size + 1)
  @height = max(@height, Int(y) + 1)
}

// Whenever the cutoff moves, each line has to give up on the rows behind it, or tiles would wait
// for rows that can't be accepted. The Tiler's claims don't hold between the two steps, so they
// can't be in separate methods.
fn Tiler.move_window(edit self, window: Window) {
  proved require window.cutoff >= @window.cutoff
  proved require window.max_lateness == @window.max_lateness and window.max_skip == @window.max_skip

  @window = window
  readiness.give_up_late_rows(edit @bands, @window.cutoff - @first_row, @grid.size, edit @search)
}

// Expects the rows to go on from this number, however far ahead it is. It gives up on no row, so
// those just before it may still come. Skipping to a corrupt number loses the rest of the pass, so
// only call it when two pushes in a row are `too_far_ahead`, with numbers at most `max_skip` + 1
// apart. Give it the first one's number, and push both again.
export fn Tiler.skip_to(edit self, number: u32) {
  claim terminates
  claim @window.expected == max(old @window.expected, number)
  claim @window.cutoff == old @window.cutoff

  @window.skip_to(number)
}

// Counts each row before this number that hasn't come as lost, and expects the rows to go on from
// there. Call it when the radio has gone quiet.
export fn Tiler.give_up_before(edit self, number: u32) {
  claim terminates
  claim @window.expected == max(old @window.expected, number)
  claim @window.cutoff == max(old @window.cutoff, number)

  @move_window(@window.closed_before(number))
}

// Ends the strip. Each row that hasn't come is lost, and all the remaining tiles become ready.
export fn Tiler.finish(edit self) {
  claim terminates
  claim every cell: Cell { not is_held_up(@bands, @grid.size, cell) }
  claim every number: u32 { number < @window.cutoff }

  @move_window(@window.closed_before(end_of_time))
}

// Whether a row that can still be accepted bears on the cell, in any line that sees it.
spec fn Tiler.may_change(self, cell: Cell) -> Bool {
  any lines in @bands {
    any line in lines {
      may_change(line, @window.cutoff - @first_row - line.delay, @grid.size, cell)
    }
  }
}

// The claims on `next_tile` say that a cell's tile comes just when nothing holds it up. This says
// that it's held up just while it may change, going by every row that was accepted.
pub proof fn tiles_only_wait_for_changes(tiler: Tiler, cell: Cell) {
  require not tiler.grid.is_released(cell)
  claim is_held_up(tiler.bands, tiler.grid.size, cell) == tiler.may_change(cell)

  (grid, cutoff) = (tiler.grid, tiler.window.cutoff - tiler.first_row)
  prove every lines in tiler.bands {
    every line in lines {
      holds_up(line, grid.size, cell) == may_change(line, cutoff - line.delay, grid.size, cell)
    }
  } by {
    readiness.only_changes_hold_up(line, cutoff - line.delay, grid, cell)
  }
}

// Returns a tile that's ready, if there is one. A tile doesn't wait for the ones before it, so they
// may come in any order.
export fn Tiler.next_tile(edit self) -> Tile? {
  claim terminates

  // There's a tile whenever one is ready, and taking it holds up no other.
  claim (result is none)
    == every cell: Cell { not is_ready(old @bands, old @grid, old @height, cell) }
  claim every cell: Cell {
    @grid.is_released(cell)
      or is_ready(@bands, @grid, @height, cell)
        == is_ready(old @bands, old @grid, old @height, cell)
  }

  // Once nothing is held up and there are no more tiles, each row that was stored is in some.
  claim if result is none {
    every cell: Cell {
      if cell.column * @grid.size < @width and not is_held_up(@bands, @grid.size, cell) {
        @grid.is_released(cell)
          or every y: u32 { y < cell.row * @grid.size or not has_seen(@bands, y) }
      }
    }
  }

  // The tile's cell was ready, and it's the only one that's released.
  claim if result is none { identical(@grid, old @grid) }
  claim if result is some(tile) {
    any cell: Cell {
      tile.fills(cell, @grid.size)
        and is_ready(old @bands, old @grid, old @height, cell)
        and every other: Cell {
          @grid.is_released(other) == (other == cell or (old @grid).is_released(other))
        }
    }
  }

  // Each mask gives the best that any line's recording has for that pixel.
  claim if result is some(tile) {
    tile.planes.size == (old @bands).size and every band, plane in tile.planes {
      has_true_mask(plane, (old @bands)[band], tile.left, tile.top, tile.size)
    }
  }

  // Each pixel is the blend or the cut of the recordings that have that quality, or 0 if it's
  // missing.
  claim if result is some(tile) {
    every band, plane in tile.planes {
      has_true_pixels(plane, (old @bands)[band], tile.left, tile.top, tile.size, @cut_overlaps)
    }
  }

  loop {
    decreases @search.most_left()

    cell = try @search.pop(@grid.columns(), @height.ceil_div(@grid.size))
    if @grid.is_released(cell) or not readiness.is_final(@bands, @grid, cell) { continue }

    size = @grid.size
    (left, top) = @grid.corner_of(cell)
    planes = @bands.map(lines => paint(lines, left, top, size, @cut_overlaps))

    @grid.release(cell)
    @forget_used_rows(left, left + size)
    return Tile { left, top, size, planes }
  }
}

// Frees the rows that no tile still needs, in the lines that see these ground columns. A line that
// covers nothing has no tiles of its own, so any tile frees its rows.
fn Tiler.forget_used_rows(edit self, left: Int, right: Int) {
  for edit lines in @bands {
    for edit line in lines {
      if line.overlaps(left, right) or line.covers_nothing() {
        readiness.forget_used_rows(edit line, @grid)
      }
    }
  }
}
