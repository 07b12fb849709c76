// Tests that a pass doesn't slow down when the tiler has to hold many of its rows at once.
#include <algorithm>
#include <ctime>
#include <numeric>

#include "check.hpp"
#include "tiler.hpp"

using namespace strip;

namespace {

// The strip is one tile wide, so that the time goes on keeping the rows and not on their pixels.
constexpr int size = 16, height = 400'000;

using Order = std::vector<uint32_t>;
enum class Taking { as_they_come, at_the_end };

// Pushes the rows in this order, and checks the tiles. Returns the processor seconds that it took,
// or fails as soon as those pass `limit`.
double run_pass(const Order &order, Taking taking, double limit) {
  std::clock_t start = std::clock();
  auto seconds = [&] { return double(std::clock() - start) / CLOCKS_PER_SEC; };

  Settings settings{};
  settings.tile_size = size;
  settings.max_lateness = settings.max_skip = height;
  Tiler tiler({{0, {{0, std::vector<Detector>(size, {1.0f, 0.0f, false})}}}}, settings);

  int tiles = 0;
  auto take_tiles = [&] {
    while (std::optional<Tile> tile = tiler.next_tile()) {
      for (int y = 0; y < size; y++) CHECK(tile->pixel(0, 0, y) == uint16_t(tile->top() + y));
      if (++tiles % 100 == 0) CHECK(seconds() < limit);
    }
  };

  for (uint32_t number : order) {
    std::vector<uint16_t> samples(size, uint16_t(number));
    CHECK(tiler.push_row(0, 0, number, samples) == RowStatus::stored);
    if (number % 1000 == 0) CHECK(seconds() < limit);
    if (taking == Taking::as_they_come) take_tiles();
  }

  take_tiles();
  CHECK(tiles == height / size);
  return seconds();
}

// Returns the order with its first `count` rows moved to the end.
Order delay_first(Order order, int count) {
  std::rotate(order.begin(), order.begin() + count, order.end());
  return order;
}

}  // namespace

int main() {
  Order forward(height);
  std::iota(forward.begin(), forward.end(), 0);
  Order backward(forward.rbegin(), forward.rend());

  // Work that grows with the number of rows held takes a hundred times as long as this, or more.
  double limit = 25 * run_pass(forward, Taking::as_they_come, 60);
  for (int late : {0, 1, 1000, height / 2, height - 1000}) {
    run_pass(delay_first(forward, late), Taking::as_they_come, limit);
  }
  run_pass(forward, Taking::at_the_end, limit);
  run_pass(backward, Taking::as_they_come, limit);
  run_pass(backward, Taking::at_the_end, limit);
  std::puts("backlog_test: passed");
}
