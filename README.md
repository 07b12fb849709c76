# Satellite Strip Tiler
This library turns the rows from a scanning satellite camera into square image tiles, for a ground station that's written in C++. The camera sweeps the ground one row at a time, with several overlapping sensors, and each color, or *band*, sees the same spot a known number of rows later.

The library corrects each detector's gain, lines up the colors, joins the overlaps, and fills in dead columns and lost rows. It gives back each tile as soon as nothing more can change it, with a mask that says whether each pixel is measured, saturated, estimated or missing. Its main rules are [proved](#whats-proved), and the rest are [only tested](#whats-only-tested).

## Run a first pass
A station describes its camera, pushes each row as it arrives, takes the tiles that are ready, and calls `finish` at the end. This is hosts/cpp/first_pass.cpp:
```cpp
#include <cstdio>
#include "tiler.hpp"

int main() {
  // One sensor at ground column 0, with four detectors. Its second band is 3 rows behind its first.
  std::vector<strip::Detector> detectors(4, {/*gain*/ 2.0f, /*dark*/ 10.0f, /*is_dead*/ false});
  detectors[1].is_dead = true;
  strip::Camera camera{{/*first_column*/ 0, {{/*delay*/ 0, detectors}, {/*delay*/ 3, detectors}}}};

  strip::Settings settings{};  // The braces set every field to 0.
  settings.tile_size = 4;
  settings.max_gap = {/*columns*/ 2, /*rows*/ 2};
  settings.max_lateness = 8;
  settings.max_skip = 100;
  settings.saturation_level = 4095;
  strip::Tiler tiler(camera, settings);

  // Prints one pixel of each tile that's ready, with a "?" if it's an estimate.
  auto take_tiles = [&] {
    while (auto tile = tiler.next_tile()) {
      bool estimated = tile->quality(/*band*/ 1, /*x*/ 1, /*y*/ 0) == strip::Quality::estimated;
      std::printf("row %d: %d%s\n", int(tile->top()), tile->pixel(1, 1, 0), estimated ? "?" : "");
    }
  };

  for (uint32_t number = 0; number < 8; number++) {
    for (int band = 0; band < 2; band++) {
      auto status = tiler.push_row(/*sensor*/ 0, band, number, {60, 0, 80, 90});
      if (status != strip::RowStatus::stored && status != strip::RowStatus::before_strip) {
        std::printf("row %u was refused\n", number);
      }
      take_tiles();
    }
  }

  tiler.finish();
  take_tiles();
}
```
Run these commands from the project's top. They build the library, compile the example and run it.
```sh
stet build tiler.stet --lib c -o dist/c   # To ship it, write `release` in place of `build`.
c++ -std=c++17 -O2 -Idist/c hosts/cpp/first_pass.cpp dist/c/libtiler.a -pthread -o dist/first_pass
dist/first_pass
```
The example prints this:
```text
row 0: 120?
row 4: 120?
```
The first tile comes with row 6, which the delayed band needs, and the second after `finish`. The dead detector is estimated as 120, between its neighbors' 100 and 140.

In your own station, include hosts/cpp/tiler.hpp, which wraps the C interface in dist/c/tiler.h, and link with libtiler.a.

## Describe your camera
A camera is a list of sensors. Each has a `first_column` on the ground, and the same bands in the same order. One band of one sensor is called a *line*. It has a `delay` in rows, and a gain and a dark level for each of its detectors.

A detector's pixel is `(sample - dark) * gain`, in 16 bits. A line's row `number` shows ground row `number - first_row - delay`, and its detector `i` shows ground column `first_column + i`.

**Zero your settings first, as `Settings settings{}` does.** They have no defaults, so otherwise `cut_overlaps`, or any other that you leave out, is whatever was in memory.

| Setting | What it means |
|-|-|
| `tile_size` | A tile is this many pixels wide, from 1 to 8,192. |
| `first_row` | A line with no delay sees the strip's first ground row in the row of this number. |
| `max_gap.columns`, `max_gap.rows` | Runs of dead detectors, and of lost rows, are filled in up to these lengths. |
| `max_lateness` | A row is lost once its number is more than this behind the highest so far, on any line. It's then refused as `too_late`. |
| `max_skip` | This many numbers may be skipped at once. A row that's further ahead is refused as `too_far_ahead`. |
| `saturation_level` | A detector is saturated from this raw sample up, such as 4095 for 12 bits. 0 means that no level is given. |
| `cut_overlaps` | If this is true, each pixel of an overlap comes from one sensor alone, instead of a blend. |

## Read the tiles
Tiles are always whole squares, on a grid that starts at ground column 0 and row 0. What hangs over the strip, or lies between sensors, is missing. The tiler's `width()` and `height()` say where to crop the last ones.

Each pixel of each band has one of these marks, from best to worst. Where sensors overlap, only those with the best mark count, and the mask gives that one.

| Mark | Number | What it means |
|-|-|-|
| `measured` | 2 | A live detector saw it, and wasn't saturated. A value that's clipped to 0 counts. |
| `saturated` | 3 | A live detector saw it, but its raw sample was at or above `saturation_level`, or its corrected value is 65,535. It keeps that value, though the ground may be brighter. |
| `estimated` | 1 | It was filled in across dead columns or lost rows. The gap's sides may be saturated. |
| `missing` | 0 | Nothing is known, and the value is 0. |

## Try the demo
```sh
hosts/cpp/build.sh dist ground_station
dist/ground_station dist
```
The demo flies a made-up camera over farmland and a cloud, with dead detectors and a bad radio link. It lists the tiles, and writes dist/strip.ppm and dist/mask.ppm, where the saturated pixels are striped.

## Before a real pass
- **Take the tiles as you go.** They may come in any order, and taking them is what frees the rows. The tiler then holds about `tile_size + max_lateness + max_gap.rows` rows of each line, plus the spread of the delays, and one more with a `delay_fraction`. Running out of memory aborts the process.
- **Count columns from your leftmost sensor.** The strip begins at column 0, and the empty ground up to the first sensor is tiled too, which takes time. With that sensor at column 500,000, the full-size pass below gives 34 times as many tiles.
- **Setup refuses a tile size above 8,192, and a strip that's more than 1,048,576 tiles across,** each with its own reason. Any other fault is given first. A tile takes 3 bytes for each pixel of each band, so the largest takes about 200 MB a band.
- **If the radio goes quiet,** `give_up_before(number)` counts the rows before that as lost.
- **Check your packets' checksums.** A corrupt row number that's within `max_skip` is believed. Its pixels show at the wrong ground row as if they were real, and the real row of that number is refused as `duplicate`. It also makes every row that's more than `max_lateness` behind it `too_late`, on every line: with a `max_lateness` of 8, row 1 arriving as 65 costs the rows up to 56. A `max_lateness` above `max_skip` keeps one such number from making in-order rows late.
- **Row numbers don't wrap.** If your counter may wrap during a pass, subtract the pass's first number from each, in unsigned 32 bits, and set `first_row` to 0. Drop any row from before that first number: it would come out near 2^32, and a `skip_to` for it would lose the rest of the pass.
- **One tiler does one strip,** on one thread at a time.

## Go on after a long outage
After an outage that's longer than `max_skip`, every row is refused as `too_far_ahead` until you call `skip_to`. But a corrupt number is refused that way too, and skipping to one would lose the rest of the pass. So skip only when two pushes in a row are refused that way, with numbers at most `max_skip` + 1 apart. Then skip to the first one's number, and push both again. Copy this, and give each row to `receive`:
```cpp
struct Row { int sensor, band; uint32_t number; std::vector<uint16_t> samples; };
auto push = [&](const Row &r) { return tiler.push_row(r.sensor, r.band, r.number, r.samples); };

std::optional<Row> first;  // The last row that was pushed, if it was too far ahead.
auto receive = [&](const Row &row) {
  if (push(row) != strip::RowStatus::too_far_ahead) {
    first.reset();
  } else if (first && std::abs(int64_t(row.number) - first->number) <= settings.max_skip + 1LL) {
    tiler.skip_to(first->number);
    (void)push(*first);
    (void)push(row);
    first.reset();
  } else {
    first = row;
  }
};
```
One corrupt number that's too far ahead then costs just its row. The rows just before the new ones may still come, within `max_lateness`.
- **Two corrupt numbers in a row that agree still lose the pass.** So does one that's pushed twice. If a packet has one number for several lines, give `receive` only its first row, and the others to `push`.
- **A refused row is dropped unless the very next push agrees with it.** So an outage's first row is lost if a late or corrupt row comes right after it. And a corrupt number at an outage's edge is believed if it agrees with the real one beside it, like any that's within `max_skip`.

## Replay a pass from files
To push a pass's rows in any order, set `max_lateness` and `max_skip` to its length. That's its ground rows plus the greatest `delay` of any line, since the row numbers run that much further. The full-size pass below has delays of up to 870, so its length is 40,870.
```cpp
settings.max_lateness = settings.max_skip = ground_rows + greatest_delay;
```
The tiler may then hold all of it. Up to ten files, each in order, take at most about three times as long in any order as in the right one, with or without lost rows. Wholly shuffled rows may take about ten times as long.

## Line up the colors to a fraction of a pixel
Each band has a `delay_fraction`, from 0 to 255, and a `column_offset`, from 0 to 65,535. Both are in 256ths of a pixel, and 0 unless you set them. The first is added to the line's delay, and the second to its columns. If red is 12.4 rows behind blue, and 0.3 of a column to its right:
```cpp
strip::Band blue{/*delay*/ 0, blue_detectors};
strip::Band red{/*delay*/ 12, red_detectors};
red.delay_fraction = 102;  // 0.4 * 256, rounded. If that gives 256, add 1 to the delay instead.
red.column_offset = 77;    // 0.3 * 256, rounded.
```
An offset only moves a line right, so count each sensor's offsets from its leftmost band.

A line is first corrected and its gaps are filled, in its own detectors and rows. Those pixels are its *sources*. Each ground pixel is then the mean of the one, two or four sources around it, weighted by how near they are, and takes the worst of their marks.
- **This softens the band a little, and widens its marks by a pixel** in each direction that has a fraction. One dead detector then gives two estimated columns. The softening is greatest at half a pixel.
- **Nothing is made up beyond a line's ends.** It covers the whole ground columns from its first detector's position to its last one's, so with a fraction of a column it covers one fewer than it has detectors. Sensors that only just touch then leave a missing column between them.
- **With a `delay_fraction`, tiles wait for one more row** of that line, and it's missing from the strip's last row.

## Cut the overlaps instead of blending them
Neighboring sensors pass over the same ground a moment apart, so a blend shows a moving boat twice, and dimly. To have each pixel from one sensor alone, set this before you make the tiler:
```cpp
settings.cut_overlaps = true;
```
Of the lines with the best kind of pixel at a spot, the one with the greatest weight then gives its value and its mark. A line's weight is the column's distance from the nearer end of the columns that it covers, counting from 1. If weights are equal, the sensor that's listed first in the camera wins. The choice is made for each pixel of each band, after the lines are corrected, filled and shifted. Statuses, the strip's size and when each tile comes are the same either way.
- **A difference in brightness between two sensors shows as a step,** where a blend would fade from one to the other.
- **Something that moves across the cut may still appear twice, or not at all.**
- **The cut isn't always a straight line.** A line's missing pixel is passed over. So is a saturated one if another line measured that spot, and an estimated one if another line has a real reading there, saturated or not.

## Time and memory
The *full-size pass* has 3 sensors × 4 bands × 5,120 detectors × 40,000 ground rows. On one core of a Xeon, it takes about 6 s and 105 MB in tiles of 256, which is some 400 million samples a second.
- With half of it saturated, it takes up to a tenth longer, and `cut_overlaps` makes it no slower.
- With a `delay_fraction` and a `column_offset` on every line, it takes about 1.7 times as long, in the same memory.
- In tiles of 16 it takes about 25 s. On a link that loses 1% of its rows, a `max_lateness` of 16,000 makes that about 33 s and 2 GB.

## What's proved
`stet prove --thorough` proves these for every camera, every setting and every order of calls. Each tile is judged against all the raw rows that were accepted, by the rules in src/recording.stet. A *source* is a line's pixel before it's shifted.
- **Calls.** Every call ends, and none panics, unless memory runs out.
- **Setup.** A tiler is made exactly when its setup has none of the faults that tiler.h lists under `BadSetup`. It uses the camera and the settings as you gave them.
- **Rows.** A row is refused exactly when it's malformed, too late, too far ahead or a repeat of a stored one, and the answer says which. A refused row changes nothing. Any other is stored at the place that its own number gives, unless that's before the strip. So a lost row shifts nothing. `skip_to` makes no row too late.
- **Tiles.** The strip reaches just to the rightmost detector's position, rounded down, and to the last row that was stored. Each ground pixel lies in exactly one tile, and no tile is given twice. After `finish`, `next_tile` gives all that are left.
- **Timing.** A tile is ready as soon as none of the lines that cover its columns is waiting for a row, and `next_tile` gives a tile whenever one is ready. A line waits only for a row that isn't too late yet, and that would be part of the tile or let a gap in it be filled. No row that's accepted afterward would have changed the tile.
- **Accuracy.** A live detector's source is within 0.52 of `(sample - dark) * gain`, clipped to 0 to 65,535, whether or not it's saturated. So it's the nearest whole number, unless the product is within 0.02 of a half, when it may round either way.
- **Gaps.** A run of dead detectors is filled in exactly when it's within its limit and has a live detector on both sides. So is a run of lost rows, between two stored rows. The estimates lie on the straight line between the two sides, saturated or not, rounded with halves going up.
- **Shifts.** A line's pixel is the weighted mean of the sources around it, rounded once with halves going up. It lies between the least and the greatest of them, and has the worst of their marks. With no `delay_fraction` or `column_offset`, it's just its own source.
- **Masks.** A source is measured or saturated exactly when a live detector gave it, in a row that was stored. It's estimated if it was filled in, and otherwise missing. A tile's mask gives the best mark that any line has at that pixel, and a missing pixel is 0.
- **Overlaps.** Only the lines with that best mark count toward the pixel. So a saturated sample has no part in a measured pixel, and an estimate has none in a measured or saturated one.
- **Blends.** Without `cut_overlaps`, the pixel is the weighted mean of those lines, to the nearest whole number. The weights are the same as for a cut.
- **Cuts.** With `cut_overlaps`, a pixel that isn't missing has exactly one line's value and mark. That line is chosen as described above.
- **Seams.** The same rows give a ground pixel the same mask for every tile size, and the same value unless it's a blend that falls exactly on a half.

### Where the proofs stop
- They take each row's number as true, and know nothing of what's on the ground. So "measured" doesn't rule out a corrupt row number. And a bright thing that moves can vanish anywhere in an overlap, cut or blended, since each sensor's saturated pixel gives way to the background that the other measured.
- The 0.52 is proved for gains up to a million and dark levels within a million of 0. It's the distance from the product worked out in 64-bit floats, from the 32-bit gain and dark level that you pass. The proof assumes that a 32-bit float holds a sample exactly.
- The 0.52 is for one detector. Estimates, shifts and blends are made from those rounded pixels, and round again.
- A blend's value is proved while its weights add up to at most 2^32. To pass that, the sensors that overlap would need 8 billion detectors between them.
- Nothing is proved about time or memory, or about the C interface and the C++ wrapper.

## What's only tested
`stet test --thorough --scripts` runs the tests, in Stet and in C++, and `slow/full_pace.sh` times passes that take minutes. These things are tested and not proved:
- The 0.52 holds for larger gains and dark levels. That's tried on every sample, for a few extreme calibrations.
- A blend that falls exactly on a half is rounded up, and so leaves no seam either.
- The marks have the numbers in the table.
- A `max_lateness` above `max_skip` keeps one corrupt number from making in-order rows late.
- The code above for outages skips at each real one, and never for a lone corrupt number.
- A replay with the settings above loses no row, in any order.
- A bad setup is refused for the right reason.
- Rows are freed. That none is freed too soon is proved.
- A pass stays quick when it comes backward, or when its tiles are left until the end.
- A large `max_lateness` on a lossy link, or up to ten files in the wrong order, make a pass take at most three times as long, whenever the tiles are taken.
- Each call, value and status gets through the C interface and the C++ wrapper.

The tests compare over two thousand random cameras and bad links with a slow model, blended and cut, for every answer, every pixel and the moment when each tile comes. The C++ tests check every pixel of the full-size pass, with and without saturation, shifts and cuts. They also check millions of random pixels.
