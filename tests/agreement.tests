// Runs random passes through the tiler and through the slow model. They have to agree on each
// answer, each pixel, and when each tile comes.

import random
import /tiler { Settings, Tile, Tiler }
import ./generators {
  Alignment, Calibrations, random_arrivals, random_camera, random_sample, random_settings,
  shift_lines,
}
import ./ground { answer_to, ready_tiles }
import ./model { Model }

// Takes the ready tiles. With the earlier ones, they have to be just those that are final.
fn take_tiles(edit tiler: Tiler, model: Model, edit tiles: List<Tile>) {
  tiles.append(ready_tiles(edit tiler))
  expect tiles.map(tile => (tile.left, tile.top)).sorted() == model.final_corners()
}

fn check_pass(seed: Int, calibrations: Calibrations, alignment: Alignment, cut_overlaps: Bool) {
  var rng = random.new(seed)
  var camera = random_camera(edit rng, calibrations)
  if alignment == :shifted { shift_lines(edit rng, edit camera) }
  settings = Settings { ..random_settings(edit rng), cut_overlaps }
  var tiler = Tiler(camera, settings), model = Model { camera, settings }, tiles = List<Tile>()
  pushes_per_poll = [1, 1, 7][rng.below(3)]

  for (sensor, band, number) in random_arrivals(edit rng, camera) {
    detectors = camera.sensors[sensor].bands[band].detectors
    samples = detectors.map(detector => random_sample(edit rng, detector, calibrations))
    expect answer_to(edit tiler, sensor, band, number, samples)
      == model.push(sensor, band, number, samples)

    if rng.below(40) == 0 {
      mark = rng.below(number + 4)
      tiler.give_up_before(u32(mark))
      model.given_up = max(model.given_up, mark)
    }

    if rng.below(pushes_per_poll) == 0 { take_tiles(edit tiler, model, edit tiles) }
  }

  tiler.finish()
  model.given_up = Int.max_value()
  take_tiles(edit tiler, model, edit tiles)
  expect (tiler.width(), tiler.height()) == (model.width(), model.height())

  // Each ground pixel is in exactly one tile.
  for x in 0..model.width() {
    for y in 0..model.height() {
      expect tiles.count(tile => 0 <= x - tile.left < tile.size and 0 <= y - tile.top < tile.size)
        == 1
    }
  }

  // The model has now seen every row, so a tile that came too early would differ.
  for tile in tiles {
    expect tile.planes.size == camera.sensors[0].bands.size
    for band, plane in tile.planes {
      for at, pixel in plane.pixels {
        (x, y) = (tile.left + at % tile.size, tile.top + at / tile.size)
        expect (Int(pixel), plane.mask[at]) == model.pixel(band, x, y)
      }
    }
  }
}

test "the tiler agrees with the model on a generated pass" (seed: u32) {
  check_pass(seed, each(Calibrations.all), each(Alignment.all), cut_overlaps: each(false, true))
}

test "the tiler agrees with the model on 500 fixed passes of each kind" {
  set_time_limit(120s)
  (calibrations, alignment) = (each(Calibrations.all), each(Alignment.all))
  cut_overlaps = each(false, true)
  for seed in 0..500 { check_pass(seed, calibrations, alignment, cut_overlaps) }
}
