// The settings that the tests of a few rows start from.
#pragma once

#include "tiler.hpp"

namespace strip {

inline Settings small_settings() {
  Settings settings{};
  settings.tile_size = 4;
  settings.first_row = 100;
  settings.max_gap = {1, 1};
  settings.max_lateness = 0;
  settings.max_skip = 10;
  return settings;
}

}  // namespace strip
