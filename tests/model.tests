// Runs random passes through the tiler and through a slow model, which keeps every raw row and
// works out one pixel at a time. They have to agree on each answer, each pixel, and when each tile
// comes.

import random
import /src/camera { Band, Camera, Detector, Sensor }
import /src/line { GapLimits }
import /src/pixels { Quality }
import /tiler { Placement, Refusal, Settings, Tile, Tiler }
import ./ground { ready_tiles, remaining_tiles }

type Model {
  camera: Camera,
  settings: Settings,
  // The samples for each sensor, band and row number.
  received: Map<(Int, Int, Int), List<u16>> = Map(),
  highest: Int = -1,
  given_up: Int = 0,
}

type Answer = accepted(Placement) | refused(Refusal)

fn Model.offset(self, sensor: Int, band: Int) -> Int {
  Int(@settings.first_row) + @camera.sensors[sensor].bands[band].delay
}

fn Model.is_late(self, number: Int) -> Bool {
  number < @given_up or @highest - number > @settings.max_lateness
}

fn Model.push(edit self, sensor: Int, band: Int, number: Int, samples: [u16]) -> Answer {
  expected = max(max(@highest + 1, @given_up), Int(@settings.first_row))
  if @is_late(number) { return :refused(:too_late) }
  if number - expected > @settings.max_skip { return :refused(:too_far_ahead) }
  if @received.has((sensor, band, number)) { return :refused(:duplicate) }

  @highest = max(@highest, number)
  if number < @offset(sensor, band) { return :accepted(:before_strip) }
  @received[(sensor, band, number)] = samples
  :accepted(:stored)
}

// Returns where a detector looks, in 256ths of a ground column.
fn position(sensor: Sensor, line: Band, at: Int) -> Int {
  256 * (sensor.first_column + at) + line.column_offset
}

fn covers(sensor: Sensor, line: Band, x: Int) -> Bool {
  position(sensor, line, 0) <= 256 * x <= position(sensor, line, line.detectors.size - 1)
}

fn Model.width(self) -> Int {
  ends = @camera.sensors.flat_map(sensor => {
    sensor.bands.map(line => position(sensor, line, line.detectors.size - 1))
  })

  (ends.max() else never) / 256 + 1
}

fn Model.height(self) -> Int {
  var height = 0
  for (sensor, band, number), _ in @received {
    height = max(height, number - @offset(sensor, band) + 1)
  }

  height
}

// Finds the nearest good position on each side of `at`, if the gap between is within the limit.
fn find_gap(at: Int, limit: Int, is_good: fn(Int) -> Bool) -> (Int, Int)? {
  for up in 1..=limit {
    for down in 1..=limit + 1 - up {
      if is_good(at - up) and is_good(at + down) { return (at - up, at + down) }
    }
  }

  none
}

// Returns the weighted mean of (value, weight) pairs, with halves rounded up.
fn mean(parts: [(Int, Int)]) -> Int {
  weight = parts.sum(part => part.1)
  (2 * parts.sum(part => part.0 * part.1) + weight) / (2 * weight)
}

// This is exact for gains and dark levels in quarters, and good to about 16 digits for the others.
fn product(detector: Detector, sample: u16) -> F64 {
  (F64(sample) - F64(detector.dark)) * F64(detector.gain)
}

fn corrected(detector: Detector, sample: u16) -> Int {
  (product(detector, sample) + 0.5).floor().to_int_clamped(0, 65_535)
}

fn Model.in_row(self, detectors: [Detector], samples: [u16], at: Int) -> (Int, Quality) {
  if not detectors[at].is_dead {
    (value, level) = (corrected(detectors[at], samples[at]), @settings.saturation_level)
    is_saturated = value == 65_535 or 0 < level <= samples[at]
    return (value, if is_saturated { :saturated } else { :measured })
  }

  gap = find_gap(at, @settings.max_gap.columns, i => detectors.get(i)?.is_dead == false)
  (left, right) = gap else return (0, :missing)
  first = corrected(detectors[left], samples[left])
  last = corrected(detectors[right], samples[right])
  (mean([(first, right - at), (last, at - left)]), :estimated)
}

fn Model.source(self, sensor: Int, band: Int, at: Int, y: Int) -> (Int, Quality) {
  detectors = @camera.sensors[sensor].bands[band].detectors
  number = y + @offset(sensor, band)
  if @received.get((sensor, band, number)) is some(row) { return @in_row(detectors, row, at) }

  gap = find_gap(number, @settings.max_gap.rows, n => @received.has((sensor, band, n)))
  (above, below) = gap else return (0, :missing)
  (first, quality) = @in_row(detectors, @received.get((sensor, band, above)) else never, at)
  (last, _) = @in_row(detectors, @received.get((sensor, band, below)) else never, at)
  if quality == :missing { return (0, :missing) }
  (mean([(first, below - number), (last, number - above)]), :estimated)
}

// Returns the line's own rows that are less than a pixel from ground row `y`, with their weights.
fn rows_around(line: Band, y: Int) -> List<(Int, Int)> {
  [y - 1, y, y + 1]
    .map(row => (row, 256 - (256 * row - line.delay_fraction - 256 * y).abs()))
    .filter(each => each.1 > 0)
}

const worst_first = [Quality.missing, :estimated, :saturated, :measured]

// Gives each source that's less than a pixel from the spot a weight of one minus its distance.
fn Model.in_line(self, index: Int, band: Int, x: Int, y: Int) -> (Int, Quality) {
  sensor = @camera.sensors[index]
  line = sensor.bands[band]
  var parts = List<(Int, Int)>(), kinds = List<Quality>()
  for at in 0..line.detectors.size {
    across = 256 - (position(sensor, line, at) - 256 * x).abs()
    if across <= 0 { continue }

    for (row, down) in rows_around(line, y) {
      (value, quality) = @source(index, band, at, row)
      parts.push((value, across * down))
      kinds.push(quality)
    }
  }

  worst = worst_first.first_where(kind => kinds.has(kind)) else never
  (if worst == :missing { 0 } else { mean(parts) }, worst)
}

// What one line has for a ground pixel.
data View { value: Int, quality: Quality, weight: Int }

// Returns the view of each line that covers the column, in the camera's order.
fn Model.views(self, band: Int, x: Int, y: Int) -> List<View> {
  var views = List<View>()
  for index, sensor in @camera.sensors {
    line = sensor.bands[band]
    if not covers(sensor, line, x) { continue }

    var weight = 1
    while covers(sensor, line, x - weight) and covers(sensor, line, x + weight) { weight += 1 }

    (value, quality) = @in_line(index, band, x, y)
    views.push(View { value, quality, weight })
  }

  views
}

fn blend(views: [View]) -> (Int, Quality) {
  for wanted in [Quality.measured, :saturated, :estimated] {
    parts = views.filter(view => view.quality == wanted).map(view => (view.value, view.weight))
    if not parts.is_empty() { return (mean(parts), wanted) }
  }

  (0, :missing)
}

fn is_passed_over(view: View, views: [View]) -> Bool {
  match view.quality {
    :missing => true
    :saturated => views.any(other => other.quality == :measured)
    // An estimate never replaces a real reading, saturated or not.
    :estimated => views.any(other => other.quality is :measured | :saturated)
    :measured => false
  }
}

fn cut(views: [View]) -> (Int, Quality) {
  left = views.filter(view => not is_passed_over(view, views))
  greatest = left.map(view => view.weight).max() else return (0, :missing)
  winner = left.first_where(view => view.weight == greatest) else never
  (winner.value, winner.quality)
}

fn Model.pixel(self, band: Int, x: Int, y: Int) -> (Int, Quality) {
  views = @views(band, x, y)
  if @settings.cut_overlaps { cut(views) } else { blend(views) }
}

// Whether the row could still come, or be estimated from a different pair of rows than it is now.
fn Model.may_change(self, sensor: Int, band: Int, number: Int) -> Bool {
  if @received.has((sensor, band, number)) { return false }
  if not @is_late(number) { return true }

  gap = find_gap(number, @settings.max_gap.rows, n => {
    @received.has((sensor, band, n)) or not @is_late(n)
  })

  gap is some((_, below)) and not @received.has((sensor, band, below))
}

fn Model.is_covered(self, left: Int, top: Int) -> Bool {
  size = Int(@settings.tile_size)
  for index, sensor in @camera.sensors {
    for band, line in sensor.bands {
      if not List.filled_by(size, i => left + i).any(x => covers(sensor, line, x)) { continue }

      for y in top..top + size {
        for (row, _) in rows_around(line, y) {
          if @may_change(index, band, row + @offset(index, band)) { return false }
        }
      }
    }
  }

  true
}

fn Model.covered_corners(self) -> List<(Int, Int)> {
  size = Int(@settings.tile_size)
  var corners = List<(Int, Int)>()
  for left in 0..@width() by size {
    for top in 0..@height() by size {
      if @is_covered(left, top) { corners.push((left, top)) }
    }
  }

  corners
}

// With gains and dark levels in quarters, the tiler's floats are exact and halves are common.
type Calibrations = in_quarters | realistic

fn random_detector(edit rng: random.Rng, calibrations: Calibrations) -> Detector {
  (gain, dark) = match calibrations {
    :in_quarters => (F32(1 + rng.below(8)) / 4.0, F32(rng.below(400)) / 4.0)
    :realistic => (F32(0.7 + 0.7 * rng.float()), F32(220.0 * rng.float() - 20.0))
  }

  Detector { gain, dark, is_dead: rng.below(4) == 0 }
}

// A realistic product that's within 0.02 of a half may be rounded either way, so it's drawn again,
// and each pixel has just one right answer. calibration.tests tries those samples too.
fn random_sample(edit rng: random.Rng, detector: Detector, calibrations: Calibrations) -> u16 {
  loop {
    sample = u16(rng.below(50_000))
    exact = product(detector, sample)
    if calibrations == :in_quarters or (exact - exact.floor() - 0.5).abs() > 0.02 { return sample }
  }
}

// The sensors may overlap three deep, lie inside one another, or leave ground between them.
fn random_camera(edit rng: random.Rng, calibrations: Calibrations) -> Camera {
  band_count = 1 + rng.below(2)
  sensors = List.filled_by(1 + rng.below(3), _ => {
    width = 1 + rng.below(8)
    bands = List.filled_by(band_count, _ => Band {
      delay: u32(rng.below(5)),
      detectors: List.filled_by(width, _ => random_detector(edit rng, calibrations)),
    })

    Sensor { first_column: u32(rng.below(7)), bands }
  })

  Camera { sensors }
}

type Alignment = whole_pixels | shifted

// Halves make exact ties, and the two extremes give a source the least weight that it can have.
fn random_fraction(edit rng: random.Rng) -> u8 {
  u8([0, 1, 128, 255, rng.below(256)][rng.below(5)])
}

fn shift_lines(edit rng: random.Rng, edit camera: Camera) {
  for edit sensor in camera.sensors {
    for edit line in sensor.bands {
      line.delay_fraction = random_fraction(edit rng)
      line.column_offset = u16(256 * rng.below(3) + random_fraction(edit rng))
    }
  }
}

fn random_settings(edit rng: random.Rng) -> Settings {
  Settings {
    tile_size: u16(1 + rng.below(4)),
    first_row: u32(rng.below(3)),
    max_gap: GapLimits { columns: u32(rng.below(3)), rows: u32(rng.below(4)) },
    max_lateness: u32([0, 1, 3, 8, 99][rng.below(5)]),
    max_skip: u32([1, 5, 99][rng.below(3)]),
    saturation_level: u16([0, 25_000, 45_000, rng.below(65_536)][rng.below(4)]),
  }
}

// Returns the sensor, band and number of each row that a bad radio link delivers, in order.
fn random_arrivals(edit rng: random.Rng, camera: Camera) -> List<(Int, Int, Int)> {
  percent_lost = [0, 10, 50][rng.below(3)]
  most_delay = [0, 2, 9][rng.below(3)]
  var timed = List<(Int, (Int, Int, Int))>()
  for number in 0..rng.below(25) {
    for index, sensor in camera.sensors {
      for band in 0..sensor.bands.size {
        copies = if rng.below(100) < percent_lost { 0 } else if rng.below(20) == 0 { 2 } else { 1 }
        for _ in 0..copies {
          timed.push((number + rng.below(most_delay + 1), (index, band, number)))
        }
      }
    }
  }

  timed.sorted_by(each => each.0).map(each => each.1)
}

fn answer_to(edit tiler: Tiler, sensor: Int, band: Int, number: Int, samples: [u16]) -> Answer {
  Answer.accepted(tiler.push_row(sensor, band, u32(number), samples)) catch e { Answer.refused(e) }
}

// Takes the ready tiles. With the earlier ones, they have to be just those that are covered.
fn take_tiles(edit tiler: Tiler, model: Model, edit tiles: List<Tile>) {
  tiles.append(ready_tiles(edit tiler))
  expect tiles.map(tile => (tile.left, tile.top)).sorted() == model.covered_corners()
}

fn check_pass(seed: Int, calibrations: Calibrations, alignment: Alignment, cut_overlaps: Bool) {
  var rng = random.new(seed)
  var camera = random_camera(edit rng, calibrations)
  if alignment == :shifted { shift_lines(edit rng, edit camera) }
  settings = Settings { ..random_settings(edit rng), cut_overlaps }
  var tiler = Tiler(camera, settings), model = Model { camera, settings }, tiles = List<Tile>()
  pushes_per_poll = [1, 1, 7][rng.below(3)]

  for (sensor, band, number) in random_arrivals(edit rng, camera) {
    detectors = camera.sensors[sensor].bands[band].detectors
    samples = detectors.map(detector => random_sample(edit rng, detector, calibrations))
    expect answer_to(edit tiler, sensor, band, number, samples)
      == model.push(sensor, band, number, samples)

    if rng.below(40) == 0 {
      mark = rng.below(number + 4)
      tiler.give_up_before(u32(mark))
      model.given_up = max(model.given_up, mark)
    }

    if rng.below(pushes_per_poll) == 0 { take_tiles(edit tiler, model, edit tiles) }
  }

  tiler.finish()
  model.given_up = Int.max_value()
  take_tiles(edit tiler, model, edit tiles)
  expect (tiler.width(), tiler.height()) == (model.width(), model.height())

  // Each ground pixel is in exactly one tile.
  for x in 0..model.width() {
    for y in 0..model.height() {
      expect tiles.count(tile => 0 <= x - tile.left < tile.size and 0 <= y - tile.top < tile.size)
        == 1
    }
  }

  // The model has now seen every row, so a tile that came too early would differ.
  for tile in tiles {
    expect tile.planes.size == camera.sensors[0].bands.size
    for band, plane in tile.planes {
      for at, pixel in plane.pixels {
        (x, y) = (tile.left + at % tile.size, tile.top + at / tile.size)
        expect (Int(pixel), plane.mask[at]) == model.pixel(band, x, y)
      }
    }
  }
}

test "the tiler agrees with the model on a generated pass" (seed: u32) {
  check_pass(seed, each(Calibrations.all), each(Alignment.all), cut_overlaps: each(false, true))
}

test "the tiler agrees with the model on 500 fixed passes of each kind" {
  set_time_limit(120s)
  (calibrations, alignment) = (each(Calibrations.all), each(Alignment.all))
  cut_overlaps = each(false, true)
  for seed in 0..500 { check_pass(seed, calibrations, alignment, cut_overlaps) }
}

fn in_place_order(tiles: [Tile]) -> List<Tile> { tiles.sorted_by(tile => (tile.left, tile.top)) }

// Returns every band's pixels and marks over the whole strip, with the tiles taken as they come.
fn strip_from(
  seed: Int,
  tile_size: u16,
  cut_overlaps: Bool,
) -> Map<(Int, Int, Int), (u16, Quality)> {
  var rng = random.new(seed)
  var camera = random_camera(edit rng, :in_quarters)
  shift_lines(edit rng, edit camera)
  var tiler = Tiler(camera, Settings { ..random_settings(edit rng), tile_size, cut_overlaps })
  var tiles = List<Tile>()
  for (sensor, band, number) in random_arrivals(edit rng, camera) {
    detectors = camera.sensors[sensor].bands[band].detectors
    samples = detectors.map(detector => random_sample(edit rng, detector, :in_quarters))
    _ = answer_to(edit tiler, sensor, band, number, samples)
    tiles.append(ready_tiles(edit tiler))
  }

  (width, height) = (tiler.width(), tiler.height())
  var strip = Map<(Int, Int, Int), (u16, Quality)>()
  for tile in tiles + remaining_tiles(tiler) {
    for band, plane in tile.planes {
      for at, pixel in plane.pixels {
        (x, y) = (tile.left + at % tile.size, tile.top + at / tile.size)
        if x < width and y < height { strip[(band, x, y)] = (pixel, plane.mask[at]) }
      }
    }
  }

  strip
}

// The largest size holds the whole strip, so it has no borders at all.
test "a ground pixel's value and mask are the same for every tile size" (seed: u32) {
  cut_overlaps = each(false, true)
  whole = strip_from(seed, 32, cut_overlaps)
  for tile_size in [u16(1), 2, 3, 5, 8] {
    expect strip_from(seed, tile_size, cut_overlaps) == whole
  }
}

// One tiler has no limit on skipping. No number is corrupt, so the other's station skips at once.
test "an outage that's longer than max_skip costs no more rows than a shorter one" (seed: u32) {
  var rng = random.new(seed)
  camera = random_camera(edit rng, :in_quarters)
  settings = random_settings(edit rng)
  var limited = Tiler(camera, settings)
  var unlimited = Tiler(camera, Settings { ..settings, max_skip: u32.max_value() })

  for start in [rng.below(10), 40 + rng.below(120)] {
    for (sensor, band, offset) in random_arrivals(edit rng, camera) {
      number = start + offset
      detectors = camera.sensors[sensor].bands[band].detectors
      samples = detectors.map(detector => random_sample(edit rng, detector, :in_quarters))

      var answer = answer_to(edit limited, sensor, band, number, samples)
      if answer == :refused(:too_far_ahead) {
        limited.skip_to(u32(number))
        answer = answer_to(edit limited, sensor, band, number, samples)
      }

      expect answer == answer_to(edit unlimited, sensor, band, number, samples)
    }
  }

  expect in_place_order(remaining_tiles(limited)) == in_place_order(remaining_tiles(unlimited))
}
