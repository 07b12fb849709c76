# Reviews

## 2027-01-07, of 4d99bf6
One bug, which costs time. I found no wrong status, pixel or mark, no tile at the wrong moment, and no panic.

### Bug: with a large `max_lateness`, a link that loses rows takes minutes to tile
**Input.** The full-size pass of hosts/cpp/long_pass_test.cpp (3 sensors × 4 bands × 5,120 detectors × 40,000 rows, with its overlaps, delays and gap limits), in tiles of 16, with `max_lateness` 16,000. The rows come in order, and each line loses 1% of them at random. After each row number's 12 pushes, the station takes all the tiles that are ready.

**Right answer.** About 20 to 35 s, since that's what the same tiles take with a smaller or a larger `max_lateness`. README.md tells a station to take its tiles as it goes, and asks for that after every push only with tiles under 16. It also suggests a `max_lateness` above `max_skip`, so a station that rides out long outages would have a large one. It gives no cost for that but memory.

**What it did.** It took nearly 5 minutes. These are processor times from the release build:

| `max_lateness` | Tiles are taken | Time |
|-|-|-|
| 16,000 | after each row number | **293 s** |
| 16,000 | after every push | 75 s |
| 16,000 | only at the end | 17 s |
| 16 | after each row number | 19 s |
| 50,000 | after each row number | 35 s |

With `stet build`, a `max_lateness` of 4,096 took 91 s. At 16,384, tiles of 32 took 45 s, and tiles of 256 weren't slowed.

**To see it with a one-line change,** set `settings.max_lateness = 16000` in long_pass_test.cpp, and run `long_pass_test 8`. That takes the tiles after every push, just as README.md advises, and spends 220 to 290 s in the library, against about 40 s unchanged. Its pixels are all right.

### For the owner to decide
Each of these follows README.md or NOTES.md, and I saw each one happen.
1. **A bright boat can vanish from an overlap, though both sensors saw it.** Take the ticket's case 1, with the boat reading 4095 in place of 900. All eight columns come out as 100 and measured, cut or blended, since each sensor's saturated pixel gives way to the other's sea. Nothing in the mask shows it. The ticket asks for this rule, but its customers count ships. README.md warns only of things that move across a cut, and this can happen anywhere in an overlap.
2. **In a cut, a reading beats an estimate of greater weight,** though the ticket passes over only missing and saturated pixels. Take its case 2, with the first sensor's third detector dead. Column 2 is 2000 and measured, where the ticket's words give 1000 and estimated. This is the open question in NOTES.md.
3. **One corrupt row number within `max_skip` shows the wrong ground as measured.** With README.md's settings, row 1 arriving as 65 put its pixels in row 65. The real row 65 was refused, and so were 55 good rows, as too late.
4. **A row counter that wraps loses the rest of the pass,** unless the station renumbers its rows. After 4,294,967,295, rows 0 and 1 were refused as too late.
5. **Sensors that only just touch leave a missing column** if they have a fractional `column_offset`. Two of four detectors, at columns 0 and 4 with offsets of 128, left column 4 missing.

### What I tried
- 70,000 random passes through the C++ wrapper, against a separate model, for every status, pixel and mark, and when each tile comes. 10,000 of them used the release build, and I ran 1,000 again with the sanitizers on the caller and the runtime. They had up to five sensors, tied weights, cuts and blends, shifts, dead detectors, saturation, outages, repeats, malformed and corrupt rows, `skip_to`, `give_up_before`, and numbers and limits at 2^32 - 1.
- Extreme gains and dark levels, a tile of 65,535, README.md's example and the demo.
- Tiles made on one thread and freed on another, and four tilers at once. Memory stayed flat.
- Times for the full-size pass, changing one thing at a time: its order (backward, line by line, two halves at once, shuffled), a silent or lagging sensor, long delays, 40 sensors, 200 bands, full overlap, and tile sizes from 1 to 4,096 (on a shorter pass below 8). Only the bug above stood out.

## 2027-01-07, of e60435e
A second review of the same code, which looked where the first didn't. One more bug, which also costs time. I found no wrong status, pixel or mark, and no panic. The bug above still has no fix, and I didn't run it again.

### Bug: a long pass that's replayed from two or three files, in the wrong order, takes minutes
**Input.** 3 sensors side by side × 4 bands × 1,024 detectors × 120,000 rows, which is fewer samples than the full-size pass. There are no delays, tiles are 256, and both gap limits are 2. `max_lateness` and `max_skip` are 120,000, as README.md says for a replay. The pass is in two files of 60,000 rows, each in order, and the second is pushed first. Row 10 was lost on every line. The tiles are taken after every push.

**Right answer.** About 10 s, which is what it takes with the files in order, or with no row lost. README.md lists as tested that a pass stays quick when "its second half comes first". NOTES.md lets only a wholly shuffled pass be slow, and here the row number goes back just once.

**What it did.** It took 207 s. The pixels that I sampled, one in each row of each tile's bands, were right. These are processor times from the release build:

| Detectors × rows | Order of the files | Row 10 | Time |
|-|-|-|-|
| 1,024 × 120,000 | 2, 1 | lost | **207 s** |
| 1,024 × 120,000 | 2, 1 | there | 9 s |
| 1,024 × 120,000 | 1, 2 | lost | 10 s |
| 1,024 × 120,000 | 3, 2, 1 | there | **91 s** |
| 1,024 × 210,000 | 1, 3, 2 | lost | **552 s** |
| 1,024 × 210,000 | 1, 2, 3 | lost | 13 s |
| 5,120 × 40,000 | 2, 1 | lost | 22 s |
| 5,120 × 40,000 | 1, 2 | lost | 10 s |

**To see it with one more line,** add `run_pass(delay_first(forward, height / 2), Taking::at_the_end, 500);` to backlog_test.cpp's `main`. That loses no row, and only combines two things that the test tries apart. It takes 107 s, against 0.1 s for the forward pass.

### For the owner to decide
I saw each of these happen. None breaks a stated rule.
1. **README.md's advice for outages lets one corrupt row number lose the rest of the pass.** It says to call `skip_to` with the refused row's number, and only tiler.h adds "if that outage was real". With README.md's settings and 1,000 rows, row 10 arrived with bit 20 set. A station that calls `skip_to` on each `too_far_ahead` had the other 989 rows refused as too late, and got 262,147 tiles in place of 250. One that doesn't lost just that row. README.md gives the cost of a corrupt number only within `max_skip`.
2. **For a replay, "its length" has to include the delays,** which README.md doesn't say. It calls the full-size pass 40,000 rows, but the numbers run to 40,869. With `max_lateness` and `max_skip` at 40,000, pushing it line by line had 2,936 rows refused as too late, and left 14.7 million pixels missing. Backward, 4,010 were refused as too far ahead. Line by line at 40,870, none was.
3. **Empty ground to the left of the camera is tiled too, and each empty tile costs about as much as a full one.** With the first sensor at column 500,000, as on a map's grid, the full-size pass took 213 s in place of 7, and gave 316,041 tiles in place of 9,263. NOTES.md says that the grid starts at column 0, but README.md doesn't tell a station to count from its leftmost sensor.
4. **`cut_overlaps` is only off by default if the station zeroes its settings.** `strip::Settings` has no defaults, so an older station that sets each field of an uninitialized one gets whatever was in memory. Over bytes of 1 or 0xAA, the ticket's case 1 came out cut. README.md's example writes `settings{}`, but doesn't say that it matters.

### What I tried
- 30,000 random passes on the release build, against a model of my own, for every pixel and mark. Their rows had up to 700 detectors, with dead runs of up to 80, to reach the vector code. They ran on the code for three kinds of x86-64 processor, and with the caller flushing subnormals, rounding up or toward zero, or trapping floating-point faults. Samples lay at odd addresses and against unreadable pages, and were overwritten after each push. 60 more ran under valgrind.
- The wrapper: empty and bad cameras, negative and huge indexes, a null row, a moved tiler, tiles pushed back in as rows, C++20 and 23, and a shared object. The demo with a missing folder and a full disk.
- Times and memory, for a sensor of 40,000 detectors, a million rows, half of the rows lost or the detectors dead, every row sent twice, lost rows resent at the end, even rows before odd ones, files in alphabetical or random order, a line that dies with no limit on gaps, one tile taken for each push, and `give_up_before` at each row number. Only files in the wrong order took minutes.
