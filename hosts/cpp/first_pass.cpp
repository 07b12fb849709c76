#include <cstdio>
#include "tiler.hpp"

int main() {
  // One sensor at ground column 0, with four detectors. Its second band is 3 rows behind its first.
  std::vector<strip::Detector> detectors(4, {/*gain*/ 2.0f, /*dark*/ 10.0f, /*is_dead*/ false});
  detectors[1].is_dead = true;
  strip::Camera camera{{/*first_column*/ 0, {{/*delay*/ 0, detectors}, {/*delay*/ 3, detectors}}}};

  strip::Settings settings{};  // The braces set every field to 0.
  settings.tile_size = 4;
  settings.max_gap = {/*columns*/ 2, /*rows*/ 2};
  settings.max_lateness = 8;
  settings.max_skip = 100;
  settings.saturation_level = 4095;
  strip::Tiler tiler(camera, settings);

  // Prints one pixel of each tile that's ready, with a "?" if it's an estimate.
  auto take_tiles = [&] {
    while (auto tile = tiler.next_tile()) {
      bool estimated = tile->quality(/*band*/ 1, /*x*/ 1, /*y*/ 0) == strip::Quality::estimated;
      std::printf("row %d: %d%s\n", int(tile->top()), tile->pixel(1, 1, 0), estimated ? "?" : "");
    }
  };

  for (uint32_t number = 0; number < 8; number++) {
    for (int band = 0; band < 2; band++) {
      auto status = tiler.push_row(/*sensor*/ 0, band, number, {60, 0, 80, 90});
      if (status != strip::RowStatus::stored && status != strip::RowStatus::before_strip) {
        std::printf("row %u was refused\n", number);
      }
      take_tiles();
    }
  }

  tiler.finish();
  take_tiles();
}
