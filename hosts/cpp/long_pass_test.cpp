// Tiles a pass of a real camera's size, checks every pixel, and prints the time and memory it took.
// The first argument sets the tile size, and the second the saturation level. If a later one is
// "shifted", every line has both a delay_fraction and a column_offset, and if one is "cut", the
// overlaps are cut.
#include <sys/resource.h>

#include <algorithm>
#include <chrono>
#include <set>

#include "check.hpp"
#include "flight.hpp"

using namespace strip;
using Clock = std::chrono::steady_clock;

namespace {

constexpr Flight flight = full_size_flight;

bool is_dead(int detector) { return detector % 1000 == 500; }
bool is_lost(int sensor, int band, int y) { return y % 101 == 20 + sensor * flight.bands + band; }

// The ground is a slope, so even an estimate has to be exact, and a shift of one pixel shows.
int ground(int band, int x, int y) { return x + y + 1000 * band; }

// The kind of pass that the arguments ask for, what its detectors read, and what its tiles show.
struct Mode {
  int saturation_level;
  bool is_shifted, is_cut;

  // A shifted line looks as far right as it looks back, so on this slope it reads the same samples.
  uint8_t fraction(int sensor, int band) const {
    return is_shifted ? 10 + 80 * sensor + 20 * band : 0;
  }

  // When the overlaps are cut, each sensor is a little brighter than the last, to show which won.
  int glow(int sensor) const { return is_cut ? 7 * sensor : 0; }

  int sample(int sensor, int band, int i, int y) const {
    if (is_dead(i)) return 0;
    return ground(band, flight.first_column(sensor) + i, y) + glow(sensor) + i % 64;
  }

  Camera camera() const {
    Camera camera = flight.camera();
    for (int sensor = 0; sensor < flight.sensors; sensor++) {
      for (int band = 0; band < flight.bands; band++) {
        Band &line = camera[sensor].bands[band];
        line.column_offset = line.delay_fraction = fraction(sensor, band);
        for (int i = 0; i < flight.detectors; i++) {
          line.detectors[i] = {1.0f, float(i % 64), is_dead(i)};
        }
      }
    }
    return camera;
  }

  // `last` is the sensor's rightmost detector that the pixel draws on.
  Quality line_quality(int sensor, int band, int last, int y) const {
    int first = last - is_shifted, row = y + is_shifted;
    if (is_dead(first) || is_dead(last)) return Quality::estimated;
    if (is_lost(sensor, band, y) || is_lost(sensor, band, row)) return Quality::estimated;
    if (saturation_level == 0) return Quality::measured;

    // The later row is the brighter one.
    int brightest = std::max(sample(sensor, band, first, row), sample(sensor, band, last, row));
    return brightest < saturation_level ? Quality::measured : Quality::saturated;
  }

  std::pair<int, Quality> expected_pixel(int band, int x, int y) const {
    std::pair<int, Quality> expected{0, Quality::missing};
    if (y + is_shifted >= flight.rows) return expected;

    std::pair<int, int> best{0, 0};
    for (int sensor = 0; sensor < flight.sensors; sensor++) {
      int last = x - flight.first_column(sensor), first = last - is_shifted;
      if (first < 0 || last >= flight.detectors) continue;

      Quality quality = line_quality(sensor, band, last, y);
      int rank = quality == Quality::measured ? 3 : quality == Quality::saturated ? 2 : 1;
      std::pair<int, int> standing{rank, std::min(first + 1, flight.detectors - last)};
      if (standing <= best) continue;
      best = standing;
      expected = {ground(band, x, y) + glow(sensor), quality};
    }
    return expected;
  }
};

void check_tile(const Tile &tile, const Mode &mode) {
  for (int band = 0; band < flight.bands; band++) {
    for (int row = 0; row < tile.size(); row++) {
      for (int column = 0; column < tile.size(); column++) {
        auto [pixel, quality] = mode.expected_pixel(band, tile.left() + column, tile.top() + row);
        CHECK(tile.quality(band, column, row) == quality && tile.pixel(band, column, row) == pixel);
      }
    }
  }
}

// Adds the time that a call takes to `seconds`.
template <typename Call>
auto timed(double &seconds, Call call) {
  Clock::time_point start = Clock::now();
  auto result = call();
  seconds += std::chrono::duration<double>(Clock::now() - start).count();
  return result;
}

}  // namespace

int main(int argc, char **argv) {
  std::set<std::string> words(argv + std::min(argc, 3), argv + argc);
  const Mode mode{/*saturation_level*/ argc > 2 ? std::stoi(argv[2]) : 0,
                  /*is_shifted*/ words.count("shifted") > 0, /*is_cut*/ words.count("cut") > 0};

  Settings settings{};
  settings.tile_size = argc > 1 ? std::stoi(argv[1]) : 256;
  settings.max_gap = {2, 2};
  settings.max_lateness = 16;
  settings.max_skip = 100;
  settings.saturation_level = mode.saturation_level;
  settings.cut_overlaps = mode.is_cut;

  Tiler tiler(mode.camera(), settings);
  std::set<std::pair<int64_t, int64_t>> corners;
  double pushing = 0, tiling = 0;
  auto take_tiles = [&] {
    while (std::optional<Tile> tile = timed(tiling, [&] { return tiler.next_tile(); })) {
      CHECK(tile->left() % tile->size() == 0 && tile->top() % tile->size() == 0);
      CHECK(tile->left() < flight.width() && tile->top() < flight.rows);
      CHECK(corners.insert({tile->left(), tile->top()}).second);
      check_tile(*tile, mode);
    }
  };

  std::vector<uint16_t> samples(flight.detectors);
  for (int number = 0; number < flight.length(); number++) {
    for (int sensor = 0; sensor < flight.sensors; sensor++) {
      for (int band = 0; band < flight.bands; band++) {
        int y = number - flight.delay(sensor, band);
        if (y < 0 || y >= flight.rows || is_lost(sensor, band, y)) continue;

        for (int i = 0; i < flight.detectors; i++) samples[i] = mode.sample(sensor, band, i, y);
        auto push = [&] { return tiler.push_row(sensor, band, number, samples); };
        CHECK(timed(pushing, push) == RowStatus::stored);
        take_tiles();
      }
    }
  }

  tiler.finish();
  take_tiles();

  auto cells = [&](size_t pixels) { return (pixels + settings.tile_size - 1) / settings.tile_size; };
  CHECK(corners.size() == cells(flight.width()) * cells(flight.rows));

  rusage usage{};
  getrusage(RUSAGE_SELF, &usage);
  double samples_in = double(flight.sensors) * flight.bands * flight.detectors * flight.rows;
  std::printf("long_pass_test: %zu tiles, %.2f s pushing, %.2f s tiling, %.0f M samples/s, %ld MB\n",
              corners.size(), pushing, tiling, samples_in / (pushing + tiling) / 1e6,
              usage.ru_maxrss / 1024);
}
