// Tests that a pass takes at most three times as long when its tiles can't come in order.
#include <random>

#include "timed_pass.hpp"

using namespace strip;

namespace {

int check_lateness(const std::string &name, Pass pass, int max_lateness) {
  Pass prompt = pass;
  prompt.max_lateness = 16;
  pass.max_lateness = max_lateness;
  return check_pace(name, pass, prompt);
}

void test_a_lossy_link(Taking taking) {
  Pass pass{narrow_flight, taking};
  pass.lost_per_thousand = 10;
  CHECK(check_lateness("a lossy link", pass, 16'000) == 147'500);
}

// Draws a camera and a lossy link. The seeds take turns at each way of taking the tiles.
Pass draw_pass(std::mt19937 &rng, int seed) {
  auto below = [&](int limit) { return int(rng() % limit); };
  Flight flight{1 + below(3), 1 + below(4), 32 + below(100), below(9), below(100), below(700), 0};
  flight.rows = 120'000 / (flight.sensors * flight.bands);

  Pass pass{flight, Taking(seed % (int(Taking::at_the_end) + 1)), 4 << below(3)};
  pass.lost_per_thousand = 1 << below(7);
  return pass;
}

void test_a_drawn_lateness(int seed) {
  std::mt19937 rng(seed);
  Pass pass = draw_pass(rng, seed);
  check_lateness("lateness " + std::to_string(seed), pass, pass.flight.rows / (1 + rng() % 8));
}

}  // namespace

int main() {
  for (int seed = 0; seed < 10; seed++) test_a_drawn_lateness(seed);
  test_a_lossy_link(Taking::after_each_number);
  test_a_lossy_link(Taking::after_each_push);
  std::puts("pace_test: passed");
}
