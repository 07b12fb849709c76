// A slow model of the tiler, which keeps every raw row and works out one pixel at a time. It shares
// no function with the library or with its claims, so one slip can't change both.

import /src/camera { Band, Camera, Detector, Sensor }
import /src/pixels { Quality }
import /tiler { Settings }
import ./ground { Answer }

pub data Model {
  camera: Camera,
  settings: Settings,
  // The samples for each sensor, band and row number.
  received: Map<(Int, Int, Int), List<u16>> = Map(),
  highest: Int = -1,
  given_up: Int = 0,
}

fn Model.offset(self, sensor: Int, band: Int) -> Int {
  Int(@settings.first_row) + @camera.sensors[sensor].bands[band].delay
}

fn Model.is_late(self, number: Int) -> Bool {
  number < @given_up or @highest - number > @settings.max_lateness
}

pub fn Model.push(edit self, sensor: Int, band: Int, number: Int, samples: [u16]) -> Answer {
  expected = max(max(@highest + 1, @given_up), Int(@settings.first_row))
  if @is_late(number) { return :refused(:too_late) }
  if number - expected > @settings.max_skip { return :refused(:too_far_ahead) }
  if @received.has((sensor, band, number)) { return :refused(:duplicate) }

  @highest = max(@highest, number)
  if number < @offset(sensor, band) { return :accepted(:before_strip) }
  @received[(sensor, band, number)] = samples
  :accepted(:stored)
}

// Returns where a detector looks, in 256ths of a ground column.
fn position(sensor: Sensor, line: Band, at: Int) -> Int {
  256 * (sensor.first_column + at) + line.column_offset
}

fn covers(sensor: Sensor, line: Band, x: Int) -> Bool {
  position(sensor, line, 0) <= 256 * x <= position(sensor, line, line.detectors.size - 1)
}

pub fn Model.width(self) -> Int {
  ends = @camera.sensors.flat_map(sensor => {
    sensor.bands.map(line => position(sensor, line, line.detectors.size - 1))
  })

  (ends.max() else never) / 256 + 1
}

pub fn Model.height(self) -> Int {
  var height = 0
  for (sensor, band, number), _ in @received {
    height = max(height, number - @offset(sensor, band) + 1)
  }

  height
}

// Finds the nearest good position on each side of `at`, if the gap between is within the limit.
fn find_gap(at: Int, limit: Int, is_good: fn(Int) -> Bool) -> (Int, Int)? {
  for up in 1..=limit {
    for down in 1..=limit + 1 - up {
      if is_good(at - up) and is_good(at + down) { return (at - up, at + down) }
    }
  }

  none
}

// Returns the weighted mean of (value, weight) pairs, with halves rounded up.
fn mean(parts: [(Int, Int)]) -> Int {
  weight = parts.sum(part => part.1)
  (2 * parts.sum(part => part.0 * part.1) + weight) / (2 * weight)
}

// This is exact for gains and dark levels in quarters, and good to about 16 digits for the others.
pub fn product(detector: Detector, sample: u16) -> F64 {
  (F64(sample) - F64(detector.dark)) * F64(detector.gain)
}

fn corrected(detector: Detector, sample: u16) -> Int {
  (product(detector, sample) + 0.5).floor().to_int_clamped(0, 65_535)
}

fn Model.in_row(self, detectors: [Detector], samples: [u16], at: Int) -> (Int, Quality) {
  if not detectors[at].is_dead {
    (value, level) = (corrected(detectors[at], samples[at]), @settings.saturation_level)
    is_saturated = value == 65_535 or 0 < level <= samples[at]
    return (value, if is_saturated { :saturated } else { :measured })
  }

  gap = find_gap(at, @settings.max_gap.columns, i => detectors.get(i)?.is_dead == false)
  (left, right) = gap else return (0, :missing)
  first = corrected(detectors[left], samples[left])
  last = corrected(detectors[right], samples[right])
  (mean([(first, right - at), (last, at - left)]), :estimated)
}

fn Model.source(self, sensor: Int, band: Int, at: Int, y: Int) -> (Int, Quality) {
  detectors = @camera.sensors[sensor].bands[band].detectors
  number = y + @offset(sensor, band)
  if @received.get((sensor, band, number)) is some(row) { return @in_row(detectors, row, at) }

  gap = find_gap(number, @settings.max_gap.rows, n => @received.has((sensor, band, n)))
  (above, below) = gap else return (0, :missing)
  (first, quality) = @in_row(detectors, @received.get((sensor, band, above)) else never, at)
  (last, _) = @in_row(detectors, @received.get((sensor, band, below)) else never, at)
  if quality == :missing { return (0, :missing) }
  (mean([(first, below - number), (last, number - above)]), :estimated)
}

// Returns the line's own rows that are less than a pixel from ground row `y`, with their weights.
fn rows_around(line: Band, y: Int) -> List<(Int, Int)> {
  [y - 1, y, y + 1]
    .map(row => (row, 256 - (256 * row - line.delay_fraction - 256 * y).abs()))
    .filter(each => each.1 > 0)
}

const worst_first = [Quality.missing, :estimated, :saturated, :measured]

// Gives each source that's less than a pixel from the spot a weight of one minus its distance.
fn Model.in_line(self, index: Int, band: Int, x: Int, y: Int) -> (Int, Quality) {
  sensor = @camera.sensors[index]
  line = sensor.bands[band]
  var parts = List<(Int, Int)>(), kinds = List<Quality>()
  for at in 0..line.detectors.size {
    across = 256 - (position(sensor, line, at) - 256 * x).abs()
    if across <= 0 { continue }

    for (row, down) in rows_around(line, y) {
      (value, quality) = @source(index, band, at, row)
      parts.push((value, across * down))
      kinds.push(quality)
    }
  }

  worst = worst_first.first_where(kind => kinds.has(kind)) else never
  (if worst == :missing { 0 } else { mean(parts) }, worst)
}

// What one line has for a ground pixel.
data View { value: Int, quality: Quality, weight: Int }

// Returns the view of each line that covers the column, in the camera's order.
fn Model.views(self, band: Int, x: Int, y: Int) -> List<View> {
  var views = List<View>()
  for index, sensor in @camera.sensors {
    line = sensor.bands[band]
    if not covers(sensor, line, x) { continue }

    var weight = 1
    while covers(sensor, line, x - weight) and covers(sensor, line, x + weight) { weight += 1 }

    (value, quality) = @in_line(index, band, x, y)
    views.push(View { value, quality, weight })
  }

  views
}

fn blend(views: [View]) -> (Int, Quality) {
  for wanted in [Quality.measured, :saturated, :estimated] {
    parts = views.filter(view => view.quality == wanted).map(view => (view.value, view.weight))
    if not parts.is_empty() { return (mean(parts), wanted) }
  }

  (0, :missing)
}

fn is_passed_over(view: View, views: [View]) -> Bool {
  match view.quality {
    :missing => true
    :saturated => views.any(other => other.quality == :measured)
    // An estimate never replaces a real reading, saturated or not.
    :estimated => views.any(other => other.quality is :measured | :saturated)
    :measured => false
  }
}

fn cut(views: [View]) -> (Int, Quality) {
  left = views.filter(view => not is_passed_over(view, views))
  greatest = left.map(view => view.weight).max() else return (0, :missing)
  winner = left.first_where(view => view.weight == greatest) else never
  (winner.value, winner.quality)
}

pub fn Model.pixel(self, band: Int, x: Int, y: Int) -> (Int, Quality) {
  views = @views(band, x, y)
  if @settings.cut_overlaps { cut(views) } else { blend(views) }
}

// Whether the row could still come, or be estimated from a different pair of rows than it is now.
fn Model.may_change(self, sensor: Int, band: Int, number: Int) -> Bool {
  if @received.has((sensor, band, number)) { return false }
  if not @is_late(number) { return true }

  gap = find_gap(number, @settings.max_gap.rows, n => {
    @received.has((sensor, band, n)) or not @is_late(n)
  })

  gap is some((_, below)) and not @received.has((sensor, band, below))
}

fn Model.is_final(self, left: Int, top: Int) -> Bool {
  size = Int(@settings.tile_size)
  for index, sensor in @camera.sensors {
    for band, line in sensor.bands {
      if not List.filled_by(size, i => left + i).any(x => covers(sensor, line, x)) { continue }

      for y in top..top + size {
        for (row, _) in rows_around(line, y) {
          if @may_change(index, band, row + @offset(index, band)) { return false }
        }
      }
    }
  }

  true
}

pub fn Model.final_corners(self) -> List<(Int, Int)> {
  size = Int(@settings.tile_size)
  var corners = List<(Int, Int)>()
  for left in 0..@width() by size {
    for top in 0..@height() by size {
      if @is_final(left, top) { corners.push((left, top)) }
    }
  }

  corners
}
