// Tests that a pass takes at most three times as long when its tiles can't come in order.
// With any argument it runs the full-size passes instead, which take minutes.
#include <algorithm>
#include <random>

#include "timed_pass.hpp"

using namespace strip;

namespace {

int check_lateness(const std::string &name, Pass pass, int max_lateness) {
  Pass prompt = pass;
  prompt.max_lateness = 16;
  pass.max_lateness = max_lateness;
  return check_pace(name, pass, prompt);
}

void test_a_lossy_link(Taking taking) {
  Pass pass{narrow_flight, taking};
  pass.lost_per_thousand = 10;
  CHECK(check_lateness("a lossy link", pass, 16'000) == 147'500);
}

// Cuts the pass into files of one length, and returns it with those in this order.
Pass from_files(Pass pass, const std::vector<int> &files) {
  int length = pass.flight.length() / files.size();
  for (size_t at = 0; at < pass.order.size(); at++) {
    pass.order[at] = files[at / length] * length + at % length;
  }
  return pass;
}

void test_files_in_the_wrong_order() {
  Pass at_the_end{one_line_flight, Taking::at_the_end};
  CHECK(check_pace("two files", from_files(at_the_end, {1, 0}), at_the_end) == 25'000);

  Pass pass{one_line_flight, Taking::after_each_push};
  CHECK(check_pace("four files", from_files(pass, {3, 2, 1, 0}), at_the_end) == 25'000);

  pass.lost_row = 10;
  CHECK(check_pace("two files and a lost row", from_files(pass, {1, 0}), pass) == 25'000);
}

// Draws a camera and a lossy link. The seeds take turns at each way of taking the tiles.
Pass draw_pass(std::mt19937 &rng, int seed) {
  auto below = [&](int limit) { return int(rng() % limit); };
  Flight flight{1 + below(3), 1 + below(4), 32 + below(100), below(9), below(100), below(700), 0};
  flight.rows = 120'000 / (flight.sensors * flight.bands);

  Pass pass{flight, Taking(seed % (int(Taking::at_the_end) + 1)), 4 << below(3)};
  pass.lost_per_thousand = 1 << below(7);
  return pass;
}

void test_a_drawn_lateness(int seed) {
  std::mt19937 rng(seed);
  Pass pass = draw_pass(rng, seed);
  check_lateness("lateness " + std::to_string(seed), pass, pass.flight.rows / (1 + rng() % 8));
}

// Shares the rows out among two to ten files, in stretches of any length, and shuffles the files.
// They're read one after another, or side by side.
std::vector<int> draw_order(std::mt19937 &rng, int length) {
  std::vector<std::vector<int>> files(2 + rng() % 9);
  int stretches[] = {1, 1000, length / int(files.size()) + 1};
  int stretch = stretches[rng() % 3];
  for (int number = 0; number < length; number++) {
    files[number / stretch % files.size()].push_back(number);
  }
  std::shuffle(files.begin(), files.end(), rng);

  std::vector<int> order;
  size_t turn = rng() % 3 == 0 ? 1 : length;
  for (size_t from = 0; int(order.size()) < length; from += turn) {
    for (const std::vector<int> &file : files) {
      for (size_t at = from; at < std::min(from + turn, file.size()); at++) {
        order.push_back(file[at]);
      }
    }
  }
  return order;
}

void test_a_drawn_replay(int seed) {
  std::mt19937 rng(seed);
  Pass pass = draw_pass(rng, seed);
  if (rng() % 2 == 0) pass.lost_per_thousand = 0;

  Pass replay = pass;
  replay.order = draw_order(rng, pass.flight.length());
  check_pace("replay " + std::to_string(seed), replay, pass);
}

void test_full_size_passes() {
  Pass lossy{full_size_flight, Taking::after_each_number};
  lossy.lost_per_thousand = 10;
  CHECK(check_lateness("a lossy link", lossy, 16'000) == 2'360'000);

  Flight long_flight{/*sensors*/ 3, /*bands*/ 4, /*detectors*/ 1024, /*overlap*/ 0,
                     /*band_delay*/ 0, /*sensor_delay*/ 0, /*rows*/ 120'000};
  Pass pass{long_flight, Taking::after_each_push, /*tile_size*/ 256};
  check_pace("three files", from_files(pass, {2, 1, 0}), pass);

  pass.lost_row = 10;
  check_pace("two files and a lost row", from_files(pass, {1, 0}), pass);
  check_pace("ten files and a lost row", from_files(pass, {7, 2, 9, 0, 4, 6, 1, 8, 3, 5}), pass);
}

}  // namespace

int main(int argc, char **) {
  if (argc > 1) {
    test_full_size_passes();
    return 0;
  }

  for (int seed = 0; seed < 30; seed++) test_a_drawn_replay(seed);
  for (int seed = 0; seed < 10; seed++) test_a_drawn_lateness(seed);
  test_a_lossy_link(Taking::after_each_number);
  test_a_lossy_link(Taking::after_each_push);
  test_files_in_the_wrong_order();
  std::puts("pace_test: passed");
}
