// Runs one random pass through tilers whose settings differ in a way that mustn't change the
// ground.

import random
import /src/pixels { Quality }
import /tiler { Settings, Tile, Tiler }
import ./generators { random_arrivals, random_camera, random_sample, random_settings, shift_lines }
import ./ground { answer_to, ready_tiles, remaining_tiles }

// Returns every band's pixels and marks over the whole strip, with the tiles taken as they come.
fn strip_from(
  seed: Int,
  tile_size: u16,
  cut_overlaps: Bool,
) -> Map<(Int, Int, Int), (u16, Quality)> {
  var rng = random.new(seed)
  var camera = random_camera(edit rng, :in_quarters)
  shift_lines(edit rng, edit camera)
  var tiler = Tiler(camera, Settings { ..random_settings(edit rng), tile_size, cut_overlaps })
  var tiles = List<Tile>()
  for (sensor, band, number) in random_arrivals(edit rng, camera) {
    detectors = camera.sensors[sensor].bands[band].detectors
    samples = detectors.map(detector => random_sample(edit rng, detector, :in_quarters))
    _ = answer_to(edit tiler, sensor, band, number, samples)
    tiles.append(ready_tiles(edit tiler))
  }

  (width, height) = (tiler.width(), tiler.height())
  var strip = Map<(Int, Int, Int), (u16, Quality)>()
  for tile in tiles + remaining_tiles(tiler) {
    for band, plane in tile.planes {
      for at, pixel in plane.pixels {
        (x, y) = (tile.left + at % tile.size, tile.top + at / tile.size)
        if x < width and y < height { strip[(band, x, y)] = (pixel, plane.mask[at]) }
      }
    }
  }

  strip
}

// The largest size holds the whole strip, so it has no borders at all.
test "a ground pixel's value and mask are the same for every tile size" (seed: u32) {
  cut_overlaps = each(false, true)
  whole = strip_from(seed, 32, cut_overlaps)
  for tile_size in [u16(1), 2, 3, 5, 8] {
    expect strip_from(seed, tile_size, cut_overlaps) == whole
  }
}

fn in_place_order(tiles: [Tile]) -> List<Tile> { tiles.sorted_by(tile => (tile.left, tile.top)) }

// One tiler has no limit on skipping. No number is corrupt, so the other's station skips at once.
test "an outage that's longer than max_skip costs no more rows than a shorter one" (seed: u32) {
  var rng = random.new(seed)
  camera = random_camera(edit rng, :in_quarters)
  settings = random_settings(edit rng)
  var limited = Tiler(camera, settings)
  var unlimited = Tiler(camera, Settings { ..settings, max_skip: u32.max_value() })

  for start in [rng.below(10), 40 + rng.below(120)] {
    for (sensor, band, offset) in random_arrivals(edit rng, camera) {
      number = start + offset
      detectors = camera.sensors[sensor].bands[band].detectors
      samples = detectors.map(detector => random_sample(edit rng, detector, :in_quarters))

      var answer = answer_to(edit limited, sensor, band, number, samples)
      if answer == :refused(:too_far_ahead) {
        limited.skip_to(u32(number))
        answer = answer_to(edit limited, sensor, band, number, samples)
      }

      expect answer == answer_to(edit unlimited, sensor, band, number, samples)
    }
  }

  expect in_place_order(remaining_tiles(limited)) == in_place_order(remaining_tiles(unlimited))
}
