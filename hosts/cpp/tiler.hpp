// The tiler for C++17. These classes free what the C interface in tiler.h returns, and have no
// rules of their own. That header documents each call, setting and status.
#pragma once

#include <cstdint>
#include <memory>
#include <optional>
#include <stdexcept>
#include <string>
#include <vector>

// Otherwise the C types are hidden, and gcc warns about every class that holds one.
#ifndef STET_HIDES_NOTHING
#define STET_HIDES_NOTHING
#endif
#include "tiler.h"

namespace strip {

using Detector = tiler_Detector;
using Settings = tiler_Settings;

struct Band {
  uint32_t delay;
  std::vector<Detector> detectors;
  // Both are in 256ths of a pixel.
  uint8_t delay_fraction = 0;
  uint16_t column_offset = 0;
};

struct Sensor {
  uint32_t first_column;
  std::vector<Band> bands;
};

using Camera = std::vector<Sensor>;

enum class Quality : uint8_t {
  missing = tiler_Quality_missing,
  estimated = tiler_Quality_estimated,
  measured = tiler_Quality_measured,
  saturated = tiler_Quality_saturated,
};

// A radio delivers bad rows all the time, so a refusal is a status and not an exception.
enum class [[nodiscard]] RowStatus {
  stored,
  before_strip,
  unknown_sensor,
  unknown_band,
  wrong_width,
  duplicate,
  too_late,
  too_far_ahead,
};

// A tile owns its pixels. It may outlive its tiler, and go to another thread.
class Tile {
 public:
  int64_t left() const { return tile_->left; }
  int64_t top() const { return tile_->top; }
  int64_t size() const { return tile_->size; }
  size_t band_count() const { return tile_->planes.size; }

  // Each has size() * size() items, row by row. As with a vector's [], the indexes aren't checked.
  const uint16_t *pixels(size_t band) const { return tile_->planes.data[band].pixels.data; }
  const tiler_Quality *mask(size_t band) const { return tile_->planes.data[band].mask.data; }

  // These count x and y from the tile's own top left.
  uint16_t pixel(size_t band, int64_t x, int64_t y) const { return pixels(band)[y * size() + x]; }
  Quality quality(size_t band, int64_t x, int64_t y) const {
    return static_cast<Quality>(mask(band)[y * size() + x]);
  }

 private:
  friend class Tiler;
  struct Drop {
    void operator()(tiler_Tile *tile) const {
      tiler_drop_Tile(tile);
      delete tile;
    }
  };

  explicit Tile(const tiler_Tile &tile) : tile_(new tiler_Tile(tile)) {}
  std::unique_ptr<tiler_Tile, Drop> tile_;
};

// Only one thread may use a tiler at a time.
class Tiler {
 public:
  // Copies what it needs. Throws std::invalid_argument if the camera or the settings make no sense.
  Tiler(const Camera &camera, const Settings &settings) {
    // A capacity of 0 lends a list to the library, which only reads it.
    std::vector<std::vector<tiler_Band>> bands(camera.size());
    std::vector<tiler_Sensor> sensors;
    for (size_t i = 0; i < camera.size(); i++) {
      for (const Band &band : camera[i].bands) {
        auto *detectors = const_cast<Detector *>(band.detectors.data());
        bands[i].push_back({band.delay, {detectors, band.detectors.size(), 0}, band.delay_fraction,
                            band.column_offset});
      }
      sensors.push_back({camera[i].first_column, {bands[i].data(), bands[i].size(), 0}});
    }

    tiler_Camera lent{{sensors.data(), sensors.size(), 0}};
    tiler_TilerOrBadSetup made = tiler_Tiler_new(&lent, &settings);
    if (made.kind != tiler_TilerOrBadSetup_ok) throw std::invalid_argument(describe(made.failed));
    tiler_.reset(new tiler_Tiler(made.ok));
  }

  RowStatus push_row(int64_t sensor, int64_t band, uint32_t number, const uint16_t *samples,
                     size_t count) {
    tiler_PlacementOrRefusal result =
        tiler_Tiler_push_row(tiler_.get(), sensor, band, number, {samples, count});
    if (result.kind != tiler_PlacementOrRefusal_ok) return status_of(result.failed);
    return result.ok == tiler_Placement_stored ? RowStatus::stored : RowStatus::before_strip;
  }

  RowStatus push_row(int64_t sensor, int64_t band, uint32_t number,
                     const std::vector<uint16_t> &samples) {
    return push_row(sensor, band, number, samples.data(), samples.size());
  }

  std::optional<Tile> next_tile() {
    tiler_TileOrNone next = tiler_Tiler_next_tile(tiler_.get());
    if (!next.is_some) return std::nullopt;
    return Tile(next.value);
  }

  void skip_to(uint32_t number) { tiler_Tiler_skip_to(tiler_.get(), number); }
  void give_up_before(uint32_t number) { tiler_Tiler_give_up_before(tiler_.get(), number); }
  void finish() { tiler_Tiler_finish(tiler_.get()); }
  int64_t width() const { return tiler_Tiler_width(tiler_.get()); }
  int64_t height() const { return tiler_Tiler_height(tiler_.get()); }

 private:
  struct Drop {
    void operator()(tiler_Tiler *tiler) const {
      tiler_drop_Tiler(tiler);
      delete tiler;
    }
  };

  static RowStatus status_of(tiler_Refusal refusal) {
    switch (refusal) {
      case tiler_Refusal_unknown_sensor: return RowStatus::unknown_sensor;
      case tiler_Refusal_unknown_band: return RowStatus::unknown_band;
      case tiler_Refusal_wrong_width: return RowStatus::wrong_width;
      case tiler_Refusal_duplicate: return RowStatus::duplicate;
      case tiler_Refusal_too_late: return RowStatus::too_late;
      case tiler_Refusal_too_far_ahead: return RowStatus::too_far_ahead;
    }
    throw std::logic_error("tiler.hpp is older than tiler.h");
  }

  static std::string describe(const tiler_BadSetup &problem) {
    using std::to_string;
    auto line = [](const auto &id) {
      return "sensor " + to_string(id.sensor) + ", band " + to_string(id.band);
    };

    switch (problem.kind) {
      case tiler_BadSetup_zero_tile_size: return "the tile size is 0";
      case tiler_BadSetup_no_sensors: return "the camera has no sensors";
      case tiler_BadSetup_no_bands: return "the camera has no bands";
      case tiler_BadSetup_wrong_band_count:
        return "sensor " + to_string(problem.wrong_band_count) + " has the wrong number of bands";
      case tiler_BadSetup_wrong_detector_count:
        return line(problem.wrong_detector_count) + " has the wrong number of detectors";
      case tiler_BadSetup_too_wide:
        return "sensor " + to_string(problem.too_wide) + " is too far to the right";
      case tiler_BadSetup_bad_calibration:
        return line(problem.bad_calibration) + ", detector " +
               to_string(problem.bad_calibration.detector) + " has a bad gain or dark level";
      case tiler_BadSetup_tile_size_too_large: return "the tile size is above 8,192";
      case tiler_BadSetup_too_many_tiles_across:
        return "the strip is more than 1,048,576 tiles across";
    }
    throw std::logic_error("tiler.hpp is older than tiler.h");
  }

  std::unique_ptr<tiler_Tiler, Drop> tiler_;
};

}  // namespace strip
