// Tests a station that follows README.md. test/readme.sh copies the .inc files out of that page.
#include <algorithm>
#include <map>
#include <random>

#include "check.hpp"
#include "flight.hpp"

using namespace strip;

namespace {

// One row on the radio, of a line with four detectors. Its number may be corrupt.
struct Packet {
  int band;
  uint32_t number;
  uint16_t sample;
};

using Pixel = std::pair<uint16_t, Quality>;

// What became of a pass.
struct Outcome {
  int stored = 0, tiles = 0;
  std::vector<uint32_t> too_late, too_far_ahead, skips;
  // The first pixel of each band and ground row.
  std::map<std::pair<int, int64_t>, Pixel> ground;

  Pixel row(int64_t y) const { return ground.at({0, y}); }
};

// Stands in for the tiler in README.md's code, and notes what that does with it.
struct WatchedTiler {
  Tiler tiler;
  Outcome outcome{};

  RowStatus push_row(int sensor, int band, uint32_t number, const std::vector<uint16_t> &samples) {
    RowStatus status = tiler.push_row(sensor, band, number, samples);
    if (status == RowStatus::stored) outcome.stored++;
    if (status == RowStatus::too_late) outcome.too_late.push_back(number);
    if (status == RowStatus::too_far_ahead) outcome.too_far_ahead.push_back(number);
    return status;
  }

  void skip_to(uint32_t number) {
    outcome.skips.push_back(number);
    tiler.skip_to(number);
  }

  Outcome finish() {
    tiler.finish();
    while (std::optional<Tile> tile = tiler.next_tile()) {
      CHECK(++outcome.tiles < 10'000);  // A bad skip may have made a billion.
      for (size_t band = 0; band < tile->band_count(); band++) {
        for (int y = 0; y < tile->size(); y++) {
          Pixel pixel{tile->pixel(band, 0, y), tile->quality(band, 0, y)};
          outcome.ground[{band, tile->top() + y}] = pixel;
        }
      }
    }
    return outcome;
  }
};

Settings usual_settings() {
  Settings settings{};
  settings.tile_size = 4;
  settings.max_gap = {2, 2};
  settings.max_lateness = 8;
  settings.max_skip = 100;
  return settings;
}

Outcome receive_pass(const std::vector<Packet> &packets, Settings settings = usual_settings(),
                     int band_count = 1) {
  Band band{0, std::vector<Detector>(4, {1.0f, 0.0f, false})};
  WatchedTiler tiler{Tiler({{0, std::vector<Band>(band_count, band)}}, settings)};
#include "outage.inc"
  for (Packet packet : packets) {
    receive({0, packet.band, packet.number, std::vector<uint16_t>(4, packet.sample)});
  }
  return tiler.finish();
}

// Returns the rows of these numbers, each of which reads its own number.
std::vector<Packet> packets_of(const std::vector<uint32_t> &numbers) {
  std::vector<Packet> packets;
  for (uint32_t number : numbers) packets.push_back({0, number, uint16_t(number)});
  return packets;
}

// Returns rows 0 to 999 in order, but with a corrupt number on row 10.
std::vector<Packet> pass_with_a_corrupt_number() {
  std::vector<Packet> packets;
  for (uint16_t y = 0; y < 1000; y++) packets.push_back({0, y == 10 ? 1'048'586u : y, y});
  return packets;
}

void test_a_corrupt_number_costs_one_row() {
  Outcome outcome = receive_pass(pass_with_a_corrupt_number());
  CHECK(outcome.skips.empty() && outcome.stored == 999 && outcome.tiles == 250);
  for (int y = 0; y < 1000; y++) {
    CHECK(outcome.row(y) == Pixel(y, y == 10 ? Quality::estimated : Quality::measured));
  }
}

void test_a_real_outage_is_skipped() {
  std::vector<Packet> packets = pass_with_a_corrupt_number();
  packets.erase(packets.begin() + 300, packets.begin() + 600);

  Outcome outcome = receive_pass(packets);
  CHECK(outcome.too_far_ahead == std::vector<uint32_t>({1'048'586, 600, 601}));
  CHECK(outcome.skips == std::vector<uint32_t>{600});
  CHECK(outcome.stored == 699 && outcome.tiles == 250);
  for (int y = 300; y < 600; y++) CHECK(outcome.row(y) == Pixel(0, Quality::missing));
  for (int y = 600; y < 1000; y++) CHECK(outcome.row(y) == Pixel(y, Quality::measured));
}

void test_a_late_row_costs_an_outages_first() {
  Outcome outcome = receive_pass(packets_of({0, 1, 2, 3, 4, 5, 6, 7, 9, 600, 8, 601, 602, 603}));
  CHECK(outcome.skips == std::vector<uint32_t>{601});
  CHECK(outcome.stored == 13 && outcome.tiles == 151);
  for (int y : {8, 601, 602, 603}) CHECK(outcome.row(y) == Pixel(y, Quality::measured));
  CHECK(outcome.row(600) == Pixel(0, Quality::missing));
}

void test_two_corrupt_numbers_that_agree_are_believed() {
  std::vector<Packet> packets = packets_of({0, 1, 2, 3, 4, 5, 6, 7, 8, 9, 10, 11, 12, 13});
  packets[10].number = 5000;
  packets[11].number = 5001;

  Outcome outcome = receive_pass(packets);
  CHECK(outcome.skips == std::vector<uint32_t>{5000});
  CHECK(outcome.too_late == std::vector<uint32_t>({12, 13}));
  CHECK(outcome.stored == 12 && outcome.tiles == 1251);
  CHECK(outcome.row(10) == Pixel(0, Quality::missing));
  CHECK(outcome.row(5000) == Pixel(10, Quality::measured));
  CHECK(outcome.row(5001) == Pixel(11, Quality::measured));
}

// Sends stretches of rows, with outages between them and lone corrupt numbers within them. The
// station has to skip at just the outages, and get the same ground as one that has no limit on
// skipping and never hears the corrupt rows.
void test_a_drawn_pass(int seed) {
  std::mt19937 rng(seed);
  auto below = [&](uint32_t limit) { return uint32_t(rng() % limit); };

  Settings settings = usual_settings();
  settings.first_row = below(2) * below(1 << 30);
  settings.max_lateness = below(2) * below(300);
  settings.max_skip = 1 + below(150);
  int band_count = 1 + below(3);

  std::vector<Packet> heard, good;
  std::vector<uint32_t> outage_ends;
  uint32_t number = settings.first_row;
  for (int stretches = 1 + below(4); stretches > 0; stretches--) {
    if (below(2) == 0) {
      number += settings.max_skip + 1 + below(2) * below(300);
      outage_ends.push_back(number);
    }

    // At an outage's very edge, a corrupt number can't always be told from a real one.
    int count = band_count * (5 + below(20)), corrupt = 2 + below(count - 3);
    for (int at = 0; at < count; at++) {
      Packet packet{at % band_count, number + at / band_count, uint16_t(below(4000))};
      if (at == corrupt) {
        uint32_t least = heard.back().number + settings.max_skip + 2;
        uint32_t choices[] = {least, least + below(300), least + (1 << below(31)), UINT32_MAX};
        packet.number = choices[below(4)];
      } else {
        good.push_back(packet);
      }
      heard.push_back(packet);
    }
    number += count / band_count;
  }

  Outcome outcome = receive_pass(heard, settings, band_count);
  CHECK(outcome.skips == outage_ends && outcome.stored == int(good.size()));

  settings.max_skip = UINT32_MAX;
  CHECK(outcome.ground == receive_pass(good, settings, band_count).ground);
}

// Returns where the station skips to when it hears these numbers.
std::vector<uint32_t> skips_for(const std::vector<uint32_t> &numbers) {
  return receive_pass(packets_of(numbers)).skips;
}

void test_which_numbers_agree() {
  for (uint32_t second : {499, 600, 701}) CHECK(skips_for({0, 600, second}) == std::vector{600u});
  for (uint32_t second : {498, 702}) CHECK(skips_for({0, 600, second}).empty());
  CHECK(skips_for({0, UINT32_MAX, 102}).empty());
  CHECK(skips_for({0, 5000, 600, 601}) == std::vector{600u});

  // Any other answer parts two refusals.
  for (uint32_t between : {0, 1}) CHECK(skips_for({0, 600, between, 601}).empty());
}

// One row of one line, in a file.
struct Record {
  int sensor, band;
  uint32_t number;
};

// Returns every row of the flight, with each line's rows before the next line's.
std::vector<Record> line_by_line(const Flight &flight, uint32_t first_row) {
  std::vector<Record> records;
  for (int sensor = 0; sensor < flight.sensors; sensor++) {
    for (int band = 0; band < flight.bands; band++) {
      for (int y = 0; y < flight.rows; y++) {
        records.push_back({sensor, band, first_row + flight.delay(sensor, band) + y});
      }
    }
  }
  return records;
}

std::vector<Record> highest_first(std::vector<Record> records) {
  std::sort(records.begin(), records.end(), [](Record a, Record b) { return a.number > b.number; });
  return records;
}

Settings replay_settings(const Flight &flight) {
  Settings settings = usual_settings();
  settings.tile_size = 16;
  uint32_t ground_rows = flight.rows, greatest_delay = flight.greatest_delay();
#include "replay.inc"
  return settings;
}

// Returns how many of the rows are stored.
size_t replay(const Flight &flight, const Settings &settings, const std::vector<Record> &records) {
  Tiler tiler(flight.camera(), settings);
  std::vector<uint16_t> samples(flight.detectors);
  return std::count_if(records.begin(), records.end(), [&](Record record) {
    return tiler.push_row(record.sensor, record.band, record.number, samples) == RowStatus::stored;
  });
}

void test_a_replay_loses_no_row() {
  Settings settings = replay_settings(narrow_flight);
  std::vector<Record> records = line_by_line(narrow_flight, 0);
  CHECK(replay(narrow_flight, settings, records) == 480'000);
  CHECK(replay(narrow_flight, settings, highest_first(records)) == 480'000);
  CHECK(settings.max_lateness == 40'870 && settings.max_skip == 40'870);
}

// No order may lose a row. The hardest ones begin with the last number, or end with the first.
void test_a_drawn_replay(int seed) {
  std::mt19937 rng(seed);
  auto below = [&](int limit) { return int(rng() % limit); };
  Flight flight{1 + below(3), 1 + below(3), 4, 1, below(20), below(50), 1 + below(40)};
  Settings settings = replay_settings(flight);
  settings.first_row = below(2) * below(1 << 30);

  std::vector<Record> records = line_by_line(flight, settings.first_row), shuffled = records;
  std::shuffle(shuffled.begin(), shuffled.end(), rng);
  for (const std::vector<Record> &order : {records, highest_first(records), shuffled}) {
    CHECK(replay(flight, settings, order) == records.size());
  }
}

}  // namespace

int main() {
  for (int seed = 0; seed < 2000; seed++) test_a_drawn_pass(seed);
  test_a_corrupt_number_costs_one_row();
  test_a_real_outage_is_skipped();
  test_a_late_row_costs_an_outages_first();
  test_two_corrupt_numbers_that_agree_are_believed();
  test_which_numbers_agree();
  for (int seed = 0; seed < 2000; seed++) test_a_drawn_replay(seed);
  test_a_replay_loses_no_row();
  std::puts("advice_test: passed");
}
