// A small ground station. It flies a made-up camera over farmland and a cloud, sends the rows
// through a bad radio link, and pastes the tiles into two pictures: the strip, and its masks.
#include <algorithm>
#include <cmath>
#include <cstdio>
#include <fstream>
#include <random>

#include "tiler.hpp"

using namespace strip;

namespace {

// ---- The satellite, which a real station wouldn't have ----

constexpr int sensor_width = 280, overlap = 36, pass_length = 600;
constexpr int full_scale = 4095;  // The detectors have 12 bits.
constexpr int exposure = 14;      // Counts for each shade, so that no farmland saturates.

// Returns how bright the ground is in red, green or blue, from 0 to 4095.
double ground(int band, double x, double y) {
  static const int water[3] = {50, 85, 120}, track[3] = {215, 205, 180};
  static const int crops[5][3] = {
      {80, 125, 55}, {195, 170, 90}, {125, 95, 65}, {50, 95, 50}, {150, 165, 80}};

  double river = 330 + 110 * std::sin(y / 90.0) + 25 * std::sin(y / 23.0);
  if (std::abs(x - river) < 10) return exposure * water[band];

  int u = int(x + y / 5 + 1000), v = int(y - x / 5 + 1000);
  if (u % 90 < 2 || v % 70 < 2) return exposure * track[band];

  int field = (u / 90 * 37 + v / 70 * 101) % 23;
  bool in_pivot = field % 4 == 0 && std::hypot(u % 90 - 46, v % 70 - 36) < 31;
  double furrows = 1 + 0.04 * std::sin(field % 2 ? u : v);
  return exposure * crops[in_pivot ? 3 : field % 5][band] * furrows;
}

// Returns how much light a cloud adds. It lies across the first overlap, and its middle is brighter
// than any detector can read.
double cloud(double x, double y) {
  double distance = std::hypot((x - 250) / 130.0, (y - 190) / 85.0);
  double billows = 0.08 * std::sin(x / 13.0 + y / 29.0) + 0.06 * std::sin(y / 11.0 - x / 31.0);
  return 12'000 * std::max(1 - distance + billows, 0.0);
}

// Three sensors, of which the middle one is mounted behind the others and 1.25 columns off. Red is
// 12.4 rows behind blue and 0.3 of a column to its right, and green 6.2 rows and 0.6 of a column.
Camera make_camera(std::mt19937 &random) {
  const uint32_t delays[3] = {12, 6, 0};
  const uint8_t delay_fractions[3] = {102, 51, 0};
  const uint16_t column_offsets[3] = {77, 154, 0};

  Camera camera;
  for (uint32_t sensor = 0; sensor < 3; sensor++) {
    camera.push_back({sensor * (sensor_width - overlap), {}});
    for (uint32_t band = 0; band < 3; band++) {
      std::vector<Detector> detectors(sensor_width);
      for (Detector &detector : detectors) {
        detector = {0.8f + random() % 400 / 1000.0f, float(random() % 100), random() % 200 == 0};
      }
      uint32_t delay = sensor % 2 * 60 + delays[band];
      uint16_t column_offset = sensor % 2 * 320 + column_offsets[band];
      camera[sensor].bands.push_back({delay, detectors, delay_fractions[band], column_offset});
    }
  }

  // This run is too wide to patch.
  for (int i = 150; i < 156; i++) camera[2].bands[1].detectors[i].is_dead = true;
  return camera;
}

struct Packet {
  int sensor, band;
  uint32_t number;
  std::vector<uint16_t> samples;
};

Packet expose(const Camera &camera, int sensor, int band, uint32_t number) {
  const Band &line = camera[sensor].bands[band];
  Packet packet{sensor, band, number, {}};
  double x = camera[sensor].first_column + line.column_offset / 256.0;
  double y = double(number) - line.delay - line.delay_fraction / 256.0;
  for (const Detector &detector : line.detectors) {
    double reading = (ground(band, x, y) + cloud(x, y)) / detector.gain + detector.dark;
    packet.samples.push_back(detector.is_dead ? 0 : std::min<double>(reading, full_scale));
    x++;
  }
  return packet;
}

// The link loses one packet in 200, fades out once, and shuffles each burst of packets.
std::vector<Packet> downlink(const Camera &camera, std::mt19937 &random) {
  std::vector<Packet> packets;
  for (uint32_t number = 0; number < pass_length; number++) {
    for (int line = 0; line < 9; line++) {
      bool is_lost = random() % 200 == 0 || (400 <= number && number < 406);
      if (!is_lost) packets.push_back(expose(camera, line / 3, line % 3, number));
    }
  }

  for (size_t at = 0; at + 18 <= packets.size(); at += 18) {
    std::shuffle(packets.begin() + at, packets.begin() + at + 18, random);
  }
  return packets;
}

// ---- The station ----

// Pastes the tiles into a PPM file. `shade` gives one color of one of a tile's pixels.
template <typename Shade>
void save(const std::string &path, const Tiler &tiler, const std::vector<Tile> &tiles,
          Shade shade) {
  int64_t width = tiler.width(), height = tiler.height();
  std::string bytes(width * height * 3, 0);
  for (const Tile &tile : tiles) {
    for (int64_t y = 0; y < std::min(tile.size(), height - tile.top()); y++) {
      for (int64_t x = 0; x < std::min(tile.size(), width - tile.left()); x++) {
        int64_t at = (tile.top() + y) * width + tile.left() + x;
        for (int band = 0; band < 3; band++) bytes[3 * at + band] = char(shade(tile, band, x, y));
      }
    }
  }

  std::ofstream file(path, std::ios::binary);
  file << "P6\n" << width << " " << height << "\n255\n" << bytes << std::flush;
  if (!file) throw std::runtime_error("can't write " + path);
}

void run(const std::string &folder) {
  std::mt19937 random(1);
  Camera camera = make_camera(random);

  Settings settings{};
  settings.tile_size = 128;
  settings.max_gap = {3, 2};
  settings.max_lateness = 10;
  settings.max_skip = 100;
  settings.saturation_level = full_scale;
  Tiler tiler(camera, settings);

  std::vector<Tile> tiles;
  auto take_tiles = [&](const std::string &when) {
    while (std::optional<Tile> tile = tiler.next_tile()) {
      std::printf("%s: tile at (%d, %d)\n", when.c_str(), int(tile->left()), int(tile->top()));
      tiles.push_back(std::move(*tile));
    }
  };

  int refused = 0;
  for (const Packet &packet : downlink(camera, random)) {
    RowStatus status = tiler.push_row(packet.sensor, packet.band, packet.number, packet.samples);
    if (status != RowStatus::stored && status != RowStatus::before_strip) refused++;
    take_tiles("row " + std::to_string(packet.number));
  }

  tiler.finish();
  take_tiles("end of pass");
  std::printf("%zu tiles, %d rows refused\n", tiles.size(), refused);

  save(folder + "/strip.ppm", tiler, tiles, [](const Tile &tile, int band, int x, int y) {
    return std::min(tile.pixel(band, x, y) / exposure, 255);
  });

  // Each band lights its own color: dimly where it's estimated, fully where it's missing, and in
  // slanting stripes where it's saturated.
  save(folder + "/mask.ppm", tiler, tiles, [](const Tile &tile, int band, int x, int y) {
    Quality quality = tile.quality(band, x, y);
    if (quality == Quality::saturated) return (x + y) % 8 < 4 ? 220 : 160;
    return quality == Quality::measured ? 0 : quality == Quality::estimated ? 110 : 255;
  });
}

}  // namespace

int main(int argc, char **argv) {
  if (argc != 2) {
    std::fputs("usage: ground_station FOLDER\n", stderr);
    return 2;
  }

  try {
    run(argv[1]);
  } catch (const std::exception &error) {
    std::fprintf(stderr, "ground_station: %s\n", error.what());
    return 1;
  }
}
