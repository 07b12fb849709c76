// What the ground station knows about its camera, and the check that it makes sense.

// One detector's calibration. Its pixel is (sample - dark) * gain.
pub data Detector {
  gain: F32 = 1.0,
  dark: F32 = 0.0,
  // A dead detector's samples, gain and dark level are all ignored.
  is_dead: Bool = false,
}

// One color of one sensor, which is a line of detectors across the track.
pub data Band {
  // How many rows later this line sees a spot than a line with no delay would.
  delay: u32,
  // From left to right, one ground column apart.
  detectors: List<Detector>,
  // Added to the delay, in 256ths of a row.
  delay_fraction: u8 = 0,
  // How far the line is to the right of its sensor's first column, in 256ths of a pixel.
  column_offset: u16 = 0,
}

// Every sensor has the same colors, in the same order, and its lines are all equally wide.
pub data Sensor {
  // The ground column that the sensor's first detector sees, in a line with no `column_offset`.
  first_column: u32,
  bands: List<Band>,
}

pub data Camera { sensors: List<Sensor> }

// A position in the camera. Each index counts from 0.
pub data LineId { sensor: Int, band: Int }
pub data DetectorId { sensor: Int, band: Int, detector: Int }

// Why a tiler can't be made. The last two are only given if no earlier reason applies.
pub type BadSetup =
  | zero_tile_size
  | no_sensors
  | no_bands
  // This sensor has more or fewer bands than the first.
  | wrong_band_count(Int)
  // This line has no detectors, or not as many as its sensor's first.
  | wrong_detector_count(LineId)
  // With this sensor, the swath's width doesn't fit in 32 bits.
  | too_wide(Int)
  // This live detector's gain isn't finite and positive, or its dark level isn't finite.
  | bad_calibration(DetectorId)
  // The tile size is above 8,192.
  | tile_size_too_large
  // The strip, which begins at ground column 0, is more than 1,048,576 tiles across.
  | too_many_tiles_across

// Whether there's nothing that a BadSetup could say against the camera.
pub spec fn Camera.is_sound(self) -> Bool {
  @sensors.size > 0 and @sensors[0].bands.size > 0 and every sensor in @sensors {
    sensor.bands.size == @sensors[0].bands.size and every line in sensor.bands {
      1 <= line.detectors.size <= u32.max_value() - sensor.first_column - line.column_offset / 256
        and line.detectors.size == sensor.bands[0].detectors.size
        and every each in line.detectors {
          each.is_dead
            or (0.0 < each.gain <= F32.max_value() and each.dark.abs() <= F32.max_value())
        }
    }
  }
}

// Whether each detector's position, rounded down, is in the first `width` ground columns.
pub spec fn Camera.fits_in(self, width: Int) -> Bool {
  every sensor in @sensors {
    every line in sensor.bands {
      sensor.first_column + line.detectors.size + line.column_offset / 256 <= width
    }
  }
}

pub fn Camera.check(self) fails BadSetup {
  claim succeeds == @is_sound()

  first = @sensors.first() else fail :no_sensors
  if first.bands.is_empty() { fail :no_bands }

  for index, sensor in @sensors {
    if sensor.bands.size != first.bands.size { fail :wrong_band_count(index) }

    for band, line in sensor.bands {
      if line.detectors.is_empty() or line.detectors.size != sensor.bands[0].detectors.size {
        fail :wrong_detector_count(LineId { sensor: index, band })
      }

      right = sensor.first_column + line.detectors.size + line.column_offset / 256
      if right > u32.max_value() { fail :too_wide(index) }

      if line.detectors.find_where(each => not each.is_usable()) is some(detector) {
        fail :bad_calibration(DetectorId { sensor: index, band, detector })
      }
    }
  }
}

fn Detector.is_usable(self) -> Bool {
  @is_dead or (@gain.is_finite() and @gain > 0.0 and @dark.is_finite())
}
