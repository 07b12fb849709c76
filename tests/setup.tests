// The settings and the sensors that the example tests start from.

import /src/camera { Band, Detector, Sensor }
import /src/line { GapLimits }
import /tiler { Settings }

pub const usual_settings = Settings {
  tile_size: 4,
  first_row: 0,
  max_gap: GapLimits { columns: 2, rows: 2 },
  max_lateness: 8,
  max_skip: 100,
  saturation_level: 4095,
}

// Returns a sensor with a band for each delay. Its lines are drawn with a dot for each `live`
// detector, and an x for each dead one.
pub fn sensor_of(
  first_column: u32,
  drawing: Str,
  delays: [u32] = [0],
  live: Detector = Detector {},
  column_offset: u16 = 0,
  delay_fraction: u8 = 0,
) -> Sensor {
  detectors = drawing.bytes.map(letter => Detector { ..live, is_dead: letter == 'x' })
  bands = delays.map(delay => Band { delay, detectors, delay_fraction, column_offset })
  Sensor { first_column, bands }
}
