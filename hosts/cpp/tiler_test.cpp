// Tests that each call, value and status gets across between C++ and the library.
#include "tiler.hpp"

#include <cmath>
#include <tuple>

#include "check.hpp"
#include "small_settings.hpp"

using namespace strip;

namespace {

// Stations write these numbers to files.
static_assert(int(Quality::missing) == 0 && int(Quality::estimated) == 1);
static_assert(int(Quality::measured) == 2 && int(Quality::saturated) == 3);

// One sensor of four detectors, whose second band is two rows behind its first.
Camera small_camera() {
  std::vector<Detector> detectors(4, {1.0f, 0.0f, false});
  return {{0, {{0, detectors}, {2, detectors}}}};
}

void test_a_damaged_tile() {
  Camera camera = small_camera();
  camera[0].bands[0].detectors[1].is_dead = true;
  camera[0].bands[1].detectors[3] = {2.0f, 3.0f, false};

  std::optional<Tile> tile;
  {
    Tiler tiler(camera, small_settings());
    camera.clear();  // The tiler has its own copy.
    for (uint16_t number = 100; number < 106; number++) {
      CHECK(!tiler.next_tile());
      uint16_t first = 10 * (number - 100);
      std::vector<uint16_t> samples{first, 7, uint16_t(first + 4), 13};
      if (number != 101) CHECK(tiler.push_row(0, 0, number, samples) == RowStatus::stored);
      if (number == 102) continue;
      RowStatus expected = number < 102 ? RowStatus::before_strip : RowStatus::stored;
      CHECK(tiler.push_row(0, 1, number, samples) == expected);
    }

    tile = tiler.next_tile();
    CHECK(tiler.width() == 4 && tiler.height() == 6);
  }  // The tile outlives its tiler.

  CHECK(tile && tile->left() == 0 && tile->top() == 0 && tile->size() == 4);
  CHECK(tile->band_count() == 2);
  CHECK(tile->pixel(0, 2, 3) == 34 && tile->quality(0, 2, 3) == Quality::measured);
  CHECK(tile->pixel(0, 1, 3) == 32 && tile->quality(0, 1, 3) == Quality::estimated);
  CHECK(tile->pixel(0, 0, 1) == 10 && tile->quality(0, 0, 1) == Quality::estimated);
  CHECK(tile->pixel(1, 3, 1) == 20 && tile->pixel(1, 0, 1) == 30);
  CHECK(tile->pixel(1, 3, 0) == 0 && tile->quality(1, 3, 0) == Quality::missing);
}

// The boat has moved by a column between the two sensors.
std::vector<uint16_t> sea_with_a_boat(Settings settings) {
  settings.tile_size = 8;
  std::vector<Detector> detectors(6, {1.0f, 0.0f, false});
  Tiler tiler({{0, {{0, detectors}}}, {2, {{0, detectors}}}}, settings);
  CHECK(tiler.push_row(0, 0, 100, {100, 100, 900, 100, 100, 100}) == RowStatus::stored);
  CHECK(tiler.push_row(1, 0, 100, {100, 900, 100, 100, 100, 100}) == RowStatus::stored);

  tiler.finish();
  std::optional<Tile> tile = tiler.next_tile();
  CHECK(tile);
  for (int x = 0; x < 8; x++) CHECK(tile->quality(0, x, 0) == Quality::measured);
  return {tile->pixels(0), tile->pixels(0) + 8};
}

void test_cut_overlaps() {
  const std::vector<uint16_t> blended{100, 100, 700, 420, 100, 100, 100, 100};
  const std::vector<uint16_t> cut{100, 100, 900, 100, 100, 100, 100, 100};
  Settings settings = small_settings();
  CHECK(sea_with_a_boat(settings) == blended);

  settings.cut_overlaps = true;
  CHECK(sea_with_a_boat(settings) == cut);
}

void test_refused_rows() {
  Tiler tiler(small_camera(), small_settings());
  std::vector<uint16_t> row(4, 1);
  CHECK(tiler.push_row(0, 0, 101, row) == RowStatus::stored);
  CHECK(tiler.push_row(-1, 0, 101, row) == RowStatus::unknown_sensor);
  CHECK(tiler.push_row(0, INT64_MAX, 101, row) == RowStatus::unknown_band);
  CHECK(tiler.push_row(0, 0, 102, nullptr, 0) == RowStatus::wrong_width);
  CHECK(tiler.push_row(0, 0, 101, row) == RowStatus::duplicate);
  CHECK(tiler.push_row(0, 0, 100, row) == RowStatus::too_late);
  CHECK(tiler.push_row(0, 0, 140, row) == RowStatus::too_far_ahead);

  tiler.give_up_before(140);
  CHECK(tiler.push_row(0, 0, 140, row) == RowStatus::stored);

  Tiler moved = std::move(tiler);
  moved.finish();
  CHECK(moved.push_row(0, 0, 141, row) == RowStatus::too_late);

  int tiles = 0;
  while (moved.next_tile()) tiles++;
  CHECK(tiles == 11);
}

void test_a_long_outage() {
  Settings settings = small_settings();
  settings.max_lateness = 2;
  Tiler tiler(small_camera(), settings);
  std::vector<uint16_t> row(4, 1);
  CHECK(tiler.push_row(0, 0, 140, row) == RowStatus::too_far_ahead);

  tiler.skip_to(140);
  CHECK(tiler.push_row(0, 0, 140, row) == RowStatus::stored);
  CHECK(tiler.push_row(0, 1, 138, row) == RowStatus::stored);
  CHECK(tiler.push_row(0, 1, 137, row) == RowStatus::too_late);
}

// The station does as the README says.
void test_a_counter_that_wraps() {
  Settings settings = small_settings();
  settings.first_row = 0;
  Tiler tiler(small_camera(), settings);
  const uint32_t first = UINT32_MAX - 1;
  for (uint32_t counter : {first, first + 1, 0u, 1u}) {
    std::vector<uint16_t> row(4, uint8_t(counter));
    CHECK(tiler.push_row(0, 0, counter - first, row) == RowStatus::stored);
  }

  tiler.finish();
  std::optional<Tile> tile = tiler.next_tile();
  CHECK(tile && tiler.height() == 4);
  for (int y = 0; y < 4; y++) CHECK(tile->pixel(0, 0, y) == uint8_t(first + y));
}

std::string complaint(const Camera &camera, const Settings &settings = small_settings()) {
  try {
    Tiler tiler(camera, settings);
  } catch (const std::invalid_argument &error) {
    return error.what();
  }
  return "";
}

void test_bad_setups() {
  Camera camera = small_camera();
  CHECK(complaint(camera) == "");
  CHECK(complaint(camera, Settings{}) == "the tile size is 0");
  CHECK(complaint({}) == "the camera has no sensors");
  CHECK(complaint({{0, {}}}) == "the camera has no bands");
  CHECK(complaint({camera[0], {4, {}}}) == "sensor 1 has the wrong number of bands");
  CHECK(complaint({{UINT32_MAX, camera[0].bands}}) == "sensor 0 is too far to the right");

  camera[0].bands[1].detectors[2].gain = NAN;
  CHECK(complaint(camera) == "sensor 0, band 1, detector 2 has a bad gain or dark level");

  camera[0].bands[1].detectors.pop_back();
  CHECK(complaint(camera) == "sensor 0, band 1 has the wrong number of detectors");
}

void test_the_limits_on_a_setup() {
  auto camera_at = [](uint32_t column) { return Camera{{column, {small_camera()[0].bands[0]}}}; };
  auto in_tiles_of = [](uint16_t size) {
    Settings settings = small_settings();
    settings.tile_size = size;
    return settings;
  };

  for (uint16_t size : {8'193, 65'535}) {
    CHECK(complaint(camera_at(0), in_tiles_of(size)) == "the tile size is above 8,192");
  }
  for (uint32_t column : {1'048'573u, 4'000'000'000u}) {
    CHECK(complaint(camera_at(column), in_tiles_of(1)) ==
          "the strip is more than 1,048,576 tiles across");
  }

  // The largest tile and the widest strip both give their tiles.
  for (auto [column, size, count] : {std::tuple{0, 8'192, 1}, {1'048'572, 1, 1'048'576}}) {
    Tiler tiler(camera_at(column), in_tiles_of(size));
    CHECK(tiler.push_row(0, 0, 100, {7, 7, 7, 7}) == RowStatus::stored);
    tiler.finish();

    int tiles = 0;
    for (; std::optional<Tile> tile = tiler.next_tile(); tiles++) {
      CHECK(tile->pixel(0, 0, 0) == (tile->left() < column ? 0 : 7));
    }
    CHECK(tiles == count);
  }
}

}  // namespace

int main() {
  test_a_damaged_tile();
  test_cut_overlaps();
  test_refused_rows();
  test_a_long_outage();
  test_a_counter_that_wraps();
  test_bad_setups();
  test_the_limits_on_a_setup();
  std::puts("tiler_test: passed");
}
