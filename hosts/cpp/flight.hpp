// The cameras that the tests fly.
#pragma once

#include "tiler.hpp"

namespace strip {

// A camera, and how many ground rows each of its lines sees.
struct Flight {
  int sensors, bands, detectors, overlap;
  // How far each band is behind the last, and every second sensor behind its neighbors.
  int band_delay, sensor_delay;
  int rows;

  int first_column(int sensor) const { return sensor * (detectors - overlap); }
  int width() const { return first_column(sensors - 1) + detectors; }

  int delay(int sensor, int band) const { return sensor % 2 * sensor_delay + band * band_delay; }
  int greatest_delay() const { return delay(sensors > 1 ? 1 : 0, bands - 1); }
  int length() const { return rows + greatest_delay(); }

  Camera camera() const {
    Camera camera;
    for (int sensor = 0; sensor < sensors; sensor++) {
      camera.push_back({uint32_t(first_column(sensor)), {}});
      for (int band = 0; band < bands; band++) {
        std::vector<Detector> line(detectors, {1.0f, 0.0f, false});
        camera[sensor].bands.push_back({uint32_t(delay(sensor, band)), line});
      }
    }
    return camera;
  }
};

// README.md calls this the full-size pass.
constexpr Flight full_size_flight{/*sensors*/ 3, /*bands*/ 4, /*detectors*/ 5120, /*overlap*/ 128,
                                  /*band_delay*/ 90, /*sensor_delay*/ 600, /*rows*/ 40'000};

// The same, at a sixteenth of the width.
constexpr Flight narrow_flight{/*sensors*/ 3, /*bands*/ 4, /*detectors*/ 320, /*overlap*/ 8,
                               /*band_delay*/ 90, /*sensor_delay*/ 600, /*rows*/ 40'000};

// One line that's one tile of 16 wide, so that the time goes on keeping the rows and not on their
// pixels.
constexpr Flight one_line_flight{/*sensors*/ 1, /*bands*/ 1, /*detectors*/ 16, /*overlap*/ 0,
                                 /*band_delay*/ 0, /*sensor_delay*/ 0, /*rows*/ 400'000};

}  // namespace strip
