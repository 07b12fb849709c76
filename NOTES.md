# Notes

## Open questions about the spec
- **When is a row lost, and not just late?** The spec doesn't say. Here the station sets `max_lateness`, in rows, and can also give up on rows itself.
- **Is "the set limit" one limit?** Here there are two, one for dead columns and one for lost rows. Each applies to a gap as one sensor saw it, so a gap that's too large stays unfilled even if another sensor covers a part of it.
- **Does a saturated pixel need a mark?** The masks only say missing or estimated. A value that its gain takes past 65,535 is clipped, and still counts as measured.
- **Should a repeated row from before the strip be refused?** A delayed line's first rows belong to no tile, so nothing is kept of them. A repeat of one is answered `before_strip` again, and not `duplicate` as rule 7 would have it. It changes nothing either way.
- **Can a corrupt row number get past the station?** One that's within `max_skip` is believed. With a `max_skip` of 100 and a `max_lateness` of 8, row 1 arriving as 65 has 57 good rows refused, and its pixels show at row 65 as measured. The alternative is to hold a jump back until a second row confirms it, which would delay tiles.
- **Can the camera's row counter wrap during a pass?** Here every row after a wrap is refused as `too_late`, so the station has to count from the start of the pass itself.
- **Should a gap at the edge be filled from what lies beyond it?** A lost first row stays missing even if the row before the strip arrived. So does a sensor's dead last detector, even if the next sensor begins right beside it.

## Rules that must always hold
1. Every ground pixel belongs to exactly one tile, and no tile comes out twice.
2. A lost row never shifts the rows after it.
3. Only gaps within the set limit are filled in.
4. Every estimated pixel is marked in the mask, and so is every missing one.
5. A tile comes out as soon as every band has covered it, and never while a row that could change it may still be accepted.
6. An estimate never dilutes a real measurement from an overlapping sensor.
7. A row that is malformed, repeated, too late or too far ahead is refused, changes nothing, and doesn't stop the station.
8. A live detector's pixel is within 0.52 of `(sample - dark) * gain`, once that's clipped to 0 to 65,535.
9. Going on after a long outage costs no row that comes within `max_lateness`.

## Other rules
- Estimates lie on a straight line between the good pixels on both sides. So a gap at a sensor's edge, or at the strip's start or end, stays missing.
- A gap that's over its limit is left missing as a whole.
- Dead columns are patched first, so a pixel where one crosses a filled row is estimated too.
- In an overlap, each sensor's weight is its detector's distance from its own nearer end, counting from 1.
- Values are rounded to the nearest, with halves going up. But gains are applied in 32-bit floats, so a product that's within 0.02 of a half may go either way. A missing pixel is 0.
- Tiles are always whole squares, on a grid that starts at ground column 0 and row 0. What hangs over the strip, or lies between sensors, is missing.
- The strip ends at the last ground row that any line has seen, so the delayed bands are missing from its last rows.
- A long outage inside the strip still gives its tiles, all missing, once a later row has come.
- Of two rows with the same number on one line, the first is kept.
- Row numbers have 32 bits and don't wrap. Delays and sensor positions are whole pixels, and fixed for the strip.
