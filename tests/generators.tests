// Draws cameras, settings and bad radio links at random.

import random
import /src/camera { Band, Camera, Detector, Sensor }
import /src/line { GapLimits }
import /tiler { Settings }
import ./model { product }

// With gains and dark levels in quarters, the tiler's floats are exact and halves are common.
pub type Calibrations = in_quarters | realistic

fn random_detector(edit rng: random.Rng, calibrations: Calibrations) -> Detector {
  (gain, dark) = match calibrations {
    :in_quarters => (F32(1 + rng.below(8)) / 4.0, F32(rng.below(400)) / 4.0)
    :realistic => (F32(0.7 + 0.7 * rng.float()), F32(220.0 * rng.float() - 20.0))
  }

  Detector { gain, dark, is_dead: rng.below(4) == 0 }
}

// A realistic product that's within 0.02 of a half may be rounded either way, so it's drawn again,
// and each pixel has just one right answer. calibration.tests tries those samples too.
pub fn random_sample(edit rng: random.Rng, detector: Detector, calibrations: Calibrations) -> u16 {
  loop {
    sample = u16(rng.below(50_000))
    exact = product(detector, sample)
    if calibrations == :in_quarters or (exact - exact.floor() - 0.5).abs() > 0.02 { return sample }
  }
}

// The sensors may overlap three deep, lie inside one another, or leave ground between them.
pub fn random_camera(edit rng: random.Rng, calibrations: Calibrations) -> Camera {
  band_count = 1 + rng.below(2)
  sensors = List.filled_by(1 + rng.below(3), _ => {
    width = 1 + rng.below(8)
    bands = List.filled_by(band_count, _ => Band {
      delay: u32(rng.below(5)),
      detectors: List.filled_by(width, _ => random_detector(edit rng, calibrations)),
    })

    Sensor { first_column: u32(rng.below(7)), bands }
  })

  Camera { sensors }
}

pub type Alignment = whole_pixels | shifted

// Halves make exact ties, and the two extremes give a source the least weight that it can have.
fn random_fraction(edit rng: random.Rng) -> u8 {
  u8([0, 1, 128, 255, rng.below(256)][rng.below(5)])
}

pub fn shift_lines(edit rng: random.Rng, edit camera: Camera) {
  for edit sensor in camera.sensors {
    for edit line in sensor.bands {
      line.delay_fraction = random_fraction(edit rng)
      line.column_offset = u16(256 * rng.below(3) + random_fraction(edit rng))
    }
  }
}

pub fn random_settings(edit rng: random.Rng) -> Settings {
  Settings {
    tile_size: u16(1 + rng.below(4)),
    first_row: u32(rng.below(3)),
    max_gap: GapLimits { columns: u32(rng.below(3)), rows: u32(rng.below(4)) },
    max_lateness: u32([0, 1, 3, 8, 99][rng.below(5)]),
    max_skip: u32([1, 5, 99][rng.below(3)]),
    saturation_level: u16([0, 25_000, 45_000, rng.below(65_536)][rng.below(4)]),
  }
}

// Returns the sensor, band and number of each row that a bad radio link delivers, in order.
pub fn random_arrivals(edit rng: random.Rng, camera: Camera) -> List<(Int, Int, Int)> {
  percent_lost = [0, 10, 50][rng.below(3)]
  most_delay = [0, 2, 9][rng.below(3)]
  var timed = List<(Int, (Int, Int, Int))>()
  for number in 0..rng.below(25) {
    for index, sensor in camera.sensors {
      for band in 0..sensor.bands.size {
        copies = if rng.below(100) < percent_lost { 0 } else if rng.below(20) == 0 { 2 } else { 1 }
        for _ in 0..copies {
          timed.push((number + rng.below(most_delay + 1), (index, band, number)))
        }
      }
    }
  }

  timed.sorted_by(each => each.0).map(each => each.1)
}
