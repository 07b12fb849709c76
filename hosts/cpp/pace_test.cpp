// Tests that a pass takes at most three times as long when its tiles can't come in order.
#include "timed_pass.hpp"

using namespace strip;

namespace {

int check_lateness(const std::string &name, Pass pass, int max_lateness) {
  Pass prompt = pass;
  prompt.max_lateness = 16;
  pass.max_lateness = max_lateness;
  return check_pace(name, pass, prompt);
}

void test_a_lossy_link(Taking taking) {
  Pass pass{narrow_flight, taking};
  pass.lost_per_thousand = 10;
  CHECK(check_lateness("a lossy link", pass, 16'000) == 147'500);
}

}  // namespace

int main() {
  test_a_lossy_link(Taking::after_each_number);
  test_a_lossy_link(Taking::after_each_push);
  std::puts("pace_test: passed");
}
