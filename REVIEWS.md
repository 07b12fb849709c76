# Reviews

## 2027-01-07, of 4d99bf6
One bug, which costs time. I found no wrong status, pixel or mark, no tile at the wrong moment, and no panic.

### Bug: with a large `max_lateness`, a link that loses rows takes minutes to tile
**Input.** The full-size pass of hosts/cpp/long_pass_test.cpp (3 sensors × 4 bands × 5,120 detectors × 40,000 rows, with its overlaps, delays and gap limits), in tiles of 16, with `max_lateness` 16,000. The rows come in order, and each line loses 1% of them at random. After each row number's 12 pushes, the station takes all the tiles that are ready.

**Right answer.** About 20 to 35 s, since that's what the same tiles take with a smaller or a larger `max_lateness`. README.md tells a station to take its tiles as it goes, and asks for that after every push only with tiles under 16. It also suggests a `max_lateness` above `max_skip`, so a station that rides out long outages would have a large one. It gives no cost for that but memory.

**What it did.** It took nearly 5 minutes. These are processor times from the release build:

| `max_lateness` | Tiles are taken | Time |
|-|-|-|
| 16,000 | after each row number | **293 s** |
| 16,000 | after every push | 75 s |
| 16,000 | only at the end | 17 s |
| 16 | after each row number | 19 s |
| 50,000 | after each row number | 35 s |

With `stet build`, a `max_lateness` of 4,096 took 91 s. At 16,384, tiles of 32 took 45 s, and tiles of 256 weren't slowed.

**To see it with a one-line change,** set `settings.max_lateness = 16000` in long_pass_test.cpp, and run `long_pass_test 8`. That takes the tiles after every push, just as README.md advises, and spends 220 to 290 s in the library, against about 40 s unchanged. Its pixels are all right.

### For the owner to decide
Each of these follows README.md or NOTES.md, and I saw each one happen.
1. **A bright boat can vanish from an overlap, though both sensors saw it.** Take the ticket's case 1, with the boat reading 4095 in place of 900. All eight columns come out as 100 and measured, cut or blended, since each sensor's saturated pixel gives way to the other's sea. Nothing in the mask shows it. The ticket asks for this rule, but its customers count ships. README.md warns only of things that move across a cut, and this can happen anywhere in an overlap.
2. **In a cut, a reading beats an estimate of greater weight,** though the ticket passes over only missing and saturated pixels. Take its case 2, with the first sensor's third detector dead. Column 2 is 2000 and measured, where the ticket's words give 1000 and estimated. This is the open question in NOTES.md.
3. **One corrupt row number within `max_skip` shows the wrong ground as measured.** With README.md's settings, row 1 arriving as 65 put its pixels in row 65. The real row 65 was refused, and so were 55 good rows, as too late.
4. **A row counter that wraps loses the rest of the pass,** unless the station renumbers its rows. After 4,294,967,295, rows 0 and 1 were refused as too late.
5. **Sensors that only just touch leave a missing column** if they have a fractional `column_offset`. Two of four detectors, at columns 0 and 4 with offsets of 128, left column 4 missing.

### What I tried
- 70,000 random passes through the C++ wrapper, against a separate model, for every status, pixel and mark, and when each tile comes. 10,000 of them used the release build, and I ran 1,000 again with the sanitizers on the caller and the runtime. They had up to five sensors, tied weights, cuts and blends, shifts, dead detectors, saturation, outages, repeats, malformed and corrupt rows, `skip_to`, `give_up_before`, and numbers and limits at 2^32 - 1.
- Extreme gains and dark levels, a tile of 65,535, README.md's example and the demo.
- Tiles made on one thread and freed on another, and four tilers at once. Memory stayed flat.
- Times for the full-size pass, changing one thing at a time: its order (backward, line by line, two halves at once, shuffled), a silent or lagging sensor, long delays, 40 sensors, 200 bands, full overlap, and tile sizes from 1 to 4,096 (on a shorter pass below 8). Only the bug above stood out.
