// Tests the built library's vector code, which corrects rows, marks saturated pixels and shifts
// lines, on rows that are many vectors wide.
#include <algorithm>
#include <cmath>
#include <random>

#include "check.hpp"
#include "small_settings.hpp"
#include "tiler.hpp"

using namespace strip;

namespace {

// The row's width is odd, to leave some detectors over after the last whole vector.
void test_realistic_gains() {
  constexpr int size = 1001;
  std::mt19937 rng(1);
  std::uniform_real_distribution<float> gain(0.7f, 1.4f), dark(-20.0f, 200.0f);
  std::vector<Detector> detectors;
  for (int x = 0; x < size; x++) detectors.push_back({gain(rng), dark(rng), false});

  Settings settings = small_settings();
  settings.tile_size = size;
  Tiler tiler({{0, {{0, detectors}}}}, settings);
  std::vector<std::vector<uint16_t>> rows(size, std::vector<uint16_t>(size));
  for (int y = 0; y < size; y++) {
    for (uint16_t &sample : rows[y]) sample = uint16_t(rng());
    CHECK(tiler.push_row(0, 0, settings.first_row + y, rows[y]) == RowStatus::stored);
  }

  std::optional<Tile> tile = tiler.next_tile();
  CHECK(tile);
  for (int y = 0; y < size; y++) {
    for (int x = 0; x < size; x++) {
      double exact = (rows[y][x] - double(detectors[x].dark)) * detectors[x].gain;
      CHECK(std::abs(tile->pixel(0, x, y) - std::clamp(exact, 0.0, 65535.0)) <= 0.52);
    }
  }
}

// The tiles here begin in the middle of the vectors that find and mark saturated pixels.
void test_saturation(uint16_t level) {
  constexpr int size = 75, width = 1001, left = 13;
  std::mt19937 rng(level);
  std::vector<Detector> detectors;
  for (int i = 0; i < width; i++) detectors.push_back({float(1 + rng() % 2), 1.0f, i % 50 == 25});

  Settings settings = small_settings();
  settings.tile_size = size;
  settings.saturation_level = level;
  Tiler tiler({{left, {{0, detectors}}}}, settings);
  const uint16_t choices[] = {0, 1, 4094, 4095, 32767, 32768, 32769, 65534, 65535};
  std::vector<std::vector<uint16_t>> rows(size, std::vector<uint16_t>(width));
  for (int y = 0; y < size; y++) {
    for (uint16_t &sample : rows[y]) sample = choices[rng() % std::size(choices)];
    CHECK(tiler.push_row(0, 0, settings.first_row + y, rows[y]) == RowStatus::stored);
  }

  int checked = 0;
  while (std::optional<Tile> tile = tiler.next_tile()) {
    for (int at = 0; at < size * size; at++) {
      int x = at % size, y = at / size, i = tile->left() + x - left;
      if (i < 0 || i >= width) continue;

      int value = std::clamp((rows[y][i] - 1) * int(detectors[i].gain), 0, 65535);
      bool is_saturated = (level != 0 && rows[y][i] >= level) || value == 65535;
      if (detectors[i].is_dead) {
        CHECK(tile->quality(0, x, y) == Quality::estimated);
      } else {
        CHECK(tile->quality(0, x, y) == (is_saturated ? Quality::saturated : Quality::measured));
        CHECK(tile->pixel(0, x, y) == value);
      }
      checked++;
    }
  }
  CHECK(checked == size * width);
}

// A shifted line's sources are mixed with no room to spare in a vector's 32-bit lanes.
void test_shifted_line(uint8_t delay_fraction, uint16_t column_offset) {
  constexpr int size = 75, width = 1001, left = 13, level = 65'000;
  std::mt19937 rng(column_offset);
  std::vector<Detector> detectors(width, {1.0f, 0.0f, false});
  for (int i = 25; i < width; i += 50) detectors[i].is_dead = true;
  for (int i = 26; i < width; i += 100) detectors[i].is_dead = true;  // Too wide to patch.

  Settings settings = small_settings();
  settings.tile_size = size;
  settings.saturation_level = level;
  Tiler shifted({{left, {{0, detectors, delay_fraction, column_offset}}}}, settings);
  settings.tile_size = width;
  Tiler plain({{0, {{0, detectors}}}}, settings);
  for (int y = 0; y <= size; y++) {
    std::vector<uint16_t> row(width);
    for (uint16_t &sample : row) sample = rng() % 4 == 0 ? 65'535 : uint16_t(rng());
    if (y == 40) continue;
    CHECK(shifted.push_row(0, 0, settings.first_row + y, row) == RowStatus::stored);
    CHECK(plain.push_row(0, 0, settings.first_row + y, row) == RowStatus::stored);
  }

  plain.finish();
  std::optional<Tile> sources = plain.next_tile();
  const Quality worst_first[] = {Quality::missing, Quality::estimated, Quality::saturated,
                                 Quality::measured};
  int checked = 0;
  while (std::optional<Tile> tile = shifted.next_tile()) {
    for (int at = 0; tile->top() == 0 && at < size * size; at++) {
      int x = at % size, y = at / size, spot = 256 * (tile->left() + x - left) - column_offset;
      if (spot < 0 || spot > 256 * (width - 1)) {
        CHECK(tile->quality(0, x, y) == Quality::missing && tile->pixel(0, x, y) == 0);
        continue;
      }

      double sum = 0;
      const Quality *worst = &worst_first[3];
      for (int i : {spot / 256, spot / 256 + 1}) {
        for (int row : {y, y + 1}) {
          double weight = (1 - std::abs(i - spot / 256.0)) *
                          (1 - std::abs(row - y - delay_fraction / 256.0));
          if (weight == 0) continue;
          sum += weight * sources->pixel(0, i, row);
          worst = std::find(worst_first, worst, sources->quality(0, i, row));
        }
      }
      CHECK(tile->quality(0, x, y) == *worst);
      CHECK(tile->pixel(0, x, y) == (*worst == Quality::missing ? 0 : std::floor(sum + 0.5)));
      checked++;
    }
  }
  CHECK(checked == size * (column_offset % 256 == 0 ? width : width - 1));
}

}  // namespace

int main() {
  test_realistic_gains();
  for (uint16_t level : {0, 1, 4095, 32768, 65535}) test_saturation(level);
  for (uint8_t delay_fraction : {0, 1, 102, 128, 255}) {
    for (uint16_t offset : {0, 1, 77, 128, 512, 65535}) test_shifted_line(delay_fraction, offset);
  }
  std::puts("vector_test: passed");
}
