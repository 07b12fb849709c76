// Tiles a pass of a real camera's size, checks every pixel, and prints the time and memory it took.
// The first argument sets the tile size, and the second the saturation level. If a later one is
// "shifted", every line has both a delay_fraction and a column_offset, and if one is "cut", the
// overlaps are cut.
#include <sys/resource.h>

#include <algorithm>
#include <chrono>
#include <set>

#include "check.hpp"
#include "tiler.hpp"

using namespace strip;
using Clock = std::chrono::steady_clock;

namespace {

constexpr int sensor_count = 3, band_count = 4, sensor_width = 5120, overlap = 128;
constexpr int width = sensor_count * (sensor_width - overlap) + overlap, height = 40'000;

int first_column(int sensor) { return sensor * (sensor_width - overlap); }
int delay(int sensor, int band) { return sensor % 2 * 600 + band * 90; }
bool is_dead(int detector) { return detector % 1000 == 500; }
bool is_lost(int sensor, int band, int y) { return y % 101 == 20 + sensor * band_count + band; }

// A shifted line looks as far right as it looks back, so on this slope it reads the same samples.
bool is_shifted = false;
uint8_t fraction(int sensor, int band) { return is_shifted ? 10 + 80 * sensor + 20 * band : 0; }

// The ground is a slope, so even an estimate has to be exact, and a shift of one pixel shows.
int ground(int band, int x, int y) { return x + y + 1000 * band; }

// When the overlaps are cut, each sensor is a little brighter than the last, to show which one won.
bool is_cut = false;
int glow(int sensor) { return is_cut ? 7 * sensor : 0; }

int sample(int sensor, int band, int i, int y) {
  return is_dead(i) ? 0 : ground(band, first_column(sensor) + i, y) + glow(sensor) + i % 64;
}

Camera make_camera() {
  Camera camera;
  for (int sensor = 0; sensor < sensor_count; sensor++) {
    camera.push_back({uint32_t(first_column(sensor)), {}});
    for (int band = 0; band < band_count; band++) {
      std::vector<Detector> detectors;
      for (int i = 0; i < sensor_width; i++) detectors.push_back({1.0f, float(i % 64), is_dead(i)});
      uint8_t shift = fraction(sensor, band);
      camera[sensor].bands.push_back({uint32_t(delay(sensor, band)), detectors, shift, shift});
    }
  }
  return camera;
}

// `last` is the sensor's rightmost detector that the pixel draws on.
Quality line_quality(int sensor, int band, int last, int y, int level) {
  int first = last - is_shifted, row = y + is_shifted;
  if (is_dead(first) || is_dead(last)) return Quality::estimated;
  if (is_lost(sensor, band, y) || is_lost(sensor, band, row)) return Quality::estimated;
  if (level == 0) return Quality::measured;

  // The later row is the brighter one.
  int brightest = std::max(sample(sensor, band, first, row), sample(sensor, band, last, row));
  return brightest < level ? Quality::measured : Quality::saturated;
}

std::pair<int, Quality> expected_pixel(int band, int x, int y, int level) {
  std::pair<int, Quality> expected{0, Quality::missing};
  if (y + is_shifted >= height) return expected;

  std::pair<int, int> best{0, 0};
  for (int sensor = 0; sensor < sensor_count; sensor++) {
    int last = x - first_column(sensor), first = last - is_shifted;
    if (first < 0 || last >= sensor_width) continue;

    Quality quality = line_quality(sensor, band, last, y, level);
    int rank = quality == Quality::measured ? 3 : quality == Quality::saturated ? 2 : 1;
    std::pair<int, int> standing{rank, std::min(first + 1, sensor_width - last)};
    if (standing <= best) continue;
    best = standing;
    expected = {ground(band, x, y) + glow(sensor), quality};
  }
  return expected;
}

void check_tile(const Tile &tile, int level) {
  for (int band = 0; band < band_count; band++) {
    for (int row = 0; row < tile.size(); row++) {
      for (int column = 0; column < tile.size(); column++) {
        auto [pixel, quality] = expected_pixel(band, tile.left() + column, tile.top() + row, level);
        CHECK(tile.quality(band, column, row) == quality && tile.pixel(band, column, row) == pixel);
      }
    }
  }
}

// Adds the time that a call takes to `seconds`.
template <typename Call>
auto timed(double &seconds, Call call) {
  Clock::time_point start = Clock::now();
  auto result = call();
  seconds += std::chrono::duration<double>(Clock::now() - start).count();
  return result;
}

}  // namespace

int main(int argc, char **argv) {
  Settings settings{};
  settings.tile_size = argc > 1 ? std::stoi(argv[1]) : 256;
  settings.max_gap = {2, 2};
  settings.max_lateness = 16;
  settings.max_skip = 100;
  settings.saturation_level = argc > 2 ? std::stoi(argv[2]) : 0;
  std::set<std::string> words(argv + std::min(argc, 3), argv + argc);
  is_shifted = words.count("shifted");
  settings.cut_overlaps = is_cut = words.count("cut");

  Tiler tiler(make_camera(), settings);
  std::set<std::pair<int64_t, int64_t>> corners;
  double pushing = 0, tiling = 0;
  auto take_tiles = [&] {
    while (std::optional<Tile> tile = timed(tiling, [&] { return tiler.next_tile(); })) {
      CHECK(tile->left() % tile->size() == 0 && tile->top() % tile->size() == 0);
      CHECK(tile->left() < width && tile->top() < height);
      CHECK(corners.insert({tile->left(), tile->top()}).second);
      check_tile(*tile, settings.saturation_level);
    }
  };

  std::vector<uint16_t> samples(sensor_width);
  for (int number = 0; number < height + delay(1, band_count - 1); number++) {
    for (int sensor = 0; sensor < sensor_count; sensor++) {
      for (int band = 0; band < band_count; band++) {
        int y = number - delay(sensor, band);
        if (y < 0 || y >= height || is_lost(sensor, band, y)) continue;

        for (int i = 0; i < sensor_width; i++) samples[i] = sample(sensor, band, i, y);
        auto push = [&] { return tiler.push_row(sensor, band, number, samples); };
        CHECK(timed(pushing, push) == RowStatus::stored);
        take_tiles();
      }
    }
  }

  tiler.finish();
  take_tiles();

  auto cells = [&](size_t pixels) { return (pixels + settings.tile_size - 1) / settings.tile_size; };
  CHECK(corners.size() == cells(width) * cells(height));

  rusage usage{};
  getrusage(RUSAGE_SELF, &usage);
  double samples_in = double(sensor_count) * band_count * sensor_width * height;
  std::printf("long_pass_test: %zu tiles, %.2f s pushing, %.2f s tiling, %.0f M samples/s, %ld MB\n",
              corners.size(), pushing, tiling, samples_in / (pushing + tiling) / 1e6,
              usage.ru_maxrss / 1024);
}
