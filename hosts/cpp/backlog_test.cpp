// Tests that a pass doesn't slow down when the tiler has to hold many of its rows at once.
#include <algorithm>

#include "timed_pass.hpp"

using namespace strip;

namespace {

constexpr int height = one_line_flight.rows;

using Order = std::vector<int>;

void check_rows(const Tile &tile) {
  for (int y = 0; y < tile.size(); y++) CHECK(tile.pixel(0, 0, y) == uint16_t(tile.top() + y));
}

// Returns the processor seconds that the rows take in this order, which have to be within `limit`.
// No row is lost, so every tile has to come without a call to `finish`.
double seconds_for(const Order &order, Taking taking, double limit) {
  Pass pass{one_line_flight, taking};
  pass.max_gap = 0;
  pass.order = order;
  pass.calls_finish = false;
  pass.check_tile = check_rows;

  std::optional<Timing> timing = time_pass(pass, limit);
  CHECK(timing && timing->tiles == height / pass.tile_size);
  return timing->seconds;
}

// Returns the order with its first `count` rows moved to the end.
Order delay_first(Order order, int count) {
  std::rotate(order.begin(), order.begin() + count, order.end());
  return order;
}

}  // namespace

int main() {
  Order forward = Pass::in_order(height);
  Order backward(forward.rbegin(), forward.rend());

  // Work that grows with the number of rows held takes a hundred times as long as this, or more.
  double limit = 25 * seconds_for(forward, Taking::after_each_push, 60);
  for (int late : {0, 1, 1000, height / 2, height - 1000}) {
    seconds_for(delay_first(forward, late), Taking::after_each_push, limit);
  }
  seconds_for(forward, Taking::at_the_end, limit);
  seconds_for(backward, Taking::after_each_push, limit);
  seconds_for(backward, Taking::at_the_end, limit);
  std::puts("backlog_test: passed");
}
