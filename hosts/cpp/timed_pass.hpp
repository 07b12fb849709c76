// Times a pass, and compares it with another that gives the same tiles.
#pragma once

#include <ctime>
#include <numeric>

#include "check.hpp"
#include "flight.hpp"

namespace strip {

enum class Taking { after_each_push, after_each_number, one_for_each_push, seldom, at_the_end };

struct Pass {
  Flight flight;
  Taking taking = Taking::after_each_push;
  int tile_size = 16;
  int max_lateness = flight.length();
  uint32_t max_gap = 2;
  // Each line loses this many of every thousand rows at random, and this ground row.
  int lost_per_thousand = 0, lost_row = -1;
  // The row numbers as they come.
  std::vector<int> order = in_order(flight.length());
  bool calls_finish = true;
  void (*check_tile)(const Tile &) = [](const Tile &) {};

  static std::vector<int> in_order(int length) {
    std::vector<int> order(length);
    std::iota(order.begin(), order.end(), 0);
    return order;
  }
};

struct Timing {
  double seconds = 0;
  int tiles = 0;
  // It doesn't depend on the order of the tiles.
  uint64_t checksum = 0;
};

inline uint64_t scramble(uint64_t n) {
  n = (n ^ n >> 30) * 0xBF58476D1CE4E5B9;
  n = (n ^ n >> 27) * 0x94D049BB133111EB;
  return n ^ n >> 31;
}

// Only the diagonal is read, so that the time is the library's.
inline uint64_t checksum_of(const Tile &tile) {
  uint64_t sum = tile.left() << 32 | tile.top();
  for (size_t band = 0; band < tile.band_count(); band++) {
    for (int at = 0; at < tile.size(); at++) {
      sum = sum * 1'000'003 + 4 * tile.pixel(band, at, at) + int(tile.quality(band, at, at));
    }
  }
  return scramble(sum);
}

// Each sample is the low 16 bits of its ground row. Gives up as soon as the pass has had `limit`
// seconds of processor time.
inline std::optional<Timing> time_pass(const Pass &pass, double limit) {
  std::clock_t start = std::clock();
  auto seconds = [&] { return double(std::clock() - start) / CLOCKS_PER_SEC; };

  const Flight &flight = pass.flight;
  Settings settings{};
  settings.tile_size = pass.tile_size;
  settings.max_gap = {pass.max_gap, pass.max_gap};
  settings.max_lateness = pass.max_lateness;
  settings.max_skip = flight.length();
  Tiler tiler(flight.camera(), settings);

  Timing timing;
  auto take_tile = [&] {
    std::optional<Tile> tile = tiler.next_tile();
    if (!tile) return false;
    pass.check_tile(*tile);
    timing.tiles++;
    timing.checksum += checksum_of(*tile);
    return true;
  };

  int pushes = 0;
  for (int number : pass.order) {
    for (int line = 0; line < flight.sensors * flight.bands; line++) {
      int sensor = line / flight.bands, band = line % flight.bands;
      int y = number - flight.delay(sensor, band);
      if (y < 0 || y >= flight.rows || y == pass.lost_row) continue;
      if (int(scramble(uint64_t(line + 1) << 32 | y) % 1000) < pass.lost_per_thousand) continue;

      std::vector<uint16_t> samples(flight.detectors, uint16_t(y));
      CHECK(tiler.push_row(sensor, band, number, samples) == RowStatus::stored);
      bool is_rare = ++pushes % 1000 == 0;
      if (is_rare && seconds() > limit) return std::nullopt;

      if (pass.taking == Taking::one_for_each_push) take_tile();
      if (pass.taking == Taking::after_each_push || (pass.taking == Taking::seldom && is_rare)) {
        while (take_tile()) {}
      }
    }
    while (pass.taking == Taking::after_each_number && take_tile()) {}
  }

  if (pass.calls_finish) tiler.finish();
  while (take_tile()) {}
  timing.seconds = seconds();
  return timing.seconds > limit ? std::nullopt : std::optional(timing);
}

// Checks that `hard` gives the same tiles as `easy`, in at most three times as long, and returns
// how many. Other work on the machine can slow either one, so it has three tries.
inline int check_pace(const std::string &name, const Pass &hard, const Pass &easy) {
  for (int tries = 0; tries < 3; tries++) {
    std::optional<Timing> usual = time_pass(easy, 600);
    CHECK(usual);
    if (std::optional<Timing> timing = time_pass(hard, 3 * usual->seconds)) {
      CHECK(timing->tiles == usual->tiles && timing->checksum == usual->checksum);
      std::printf("%s: %.2f s against %.2f s\n", name.c_str(), timing->seconds, usual->seconds);
      return timing->tiles;
    }
  }

  std::fprintf(stderr, "%s: took more than three times as long as it should\n", name.c_str());
  std::exit(1);
}

}  // namespace strip
