# Notes

## Open questions about the spec
None.

## Rules that must always hold
1. Every ground pixel belongs to exactly one tile, and no tile comes out twice.
2. A lost row never shifts the rows after it.
3. Only gaps within the set limit are filled in.
4. Every estimated pixel is marked in the mask, and so is every missing one.
5. A tile comes out as soon as every band has covered it, and never while a row that could change it may still be accepted.
6. An estimate never dilutes or replaces a real reading from an overlapping sensor, saturated or not.
7. A row that is malformed, repeated, too late or too far ahead is refused, changes nothing, and doesn't stop the station. "Repeated" means a repeat of a stored row.
8. A live detector's pixel is within 0.52 of `(sample - dark) * gain`, once that's clipped to 0 to 65,535, whether or not it's saturated.
9. Going on after a long outage costs no row that comes within `max_lateness`.
10. No pixel that's marked measured owes any of its value to a saturated sample.
11. A pass with no saturated pixel gives exactly the tiles that it gave before saturation was marked.
12. In a mask, missing is 0, estimated 1, measured 2 and saturated 3, since stations write masks to files.

## Other rules
- A live detector's pixel is saturated if its raw sample is at or above `saturation_level`, unless that's 0. Whatever the level, it's also saturated if its corrected value is 65,535. One that's clipped to 0 is measured.
- A saturated pixel is corrected like any other, and keeps that value. Saturation has no effect on any row's status, or on when a tile comes.
- `max_lateness`, `max_skip` and `give_up_before` decide when a row is lost.
- There are two gap limits, one for dead columns and one for lost rows. Each applies to a gap as one sensor saw it, even if another sensor covers a part of it.
- Estimates lie on a straight line between the real readings on both sides. A side may be saturated, and what's filled in is still marked estimated.
- A gap at a sensor's edge, or at the strip's start or end, stays missing, whatever lies beyond it.
- A gap that's over its limit is left missing as a whole.
- Dead columns are patched first, so a pixel where one crosses a filled row is estimated too.
- In an overlap, measured beats saturated, saturated beats estimated, and estimated beats missing. Only the sensors of the best kind at a pixel are blended, and the mask gives that kind.
- In a blend, each sensor's weight is its detector's distance from its own nearer end, counting from 1.
- Values are rounded to the nearest, with halves going up. But gains are applied in 32-bit floats, so a product that's within 0.02 of a half may go either way. A missing pixel is 0.
- Tiles are always whole squares, on a grid that starts at ground column 0 and row 0. What hangs over the strip, or lies between sensors, is missing.
- The strip ends at the last ground row that any line has seen, so the delayed bands are missing from its last rows.
- A long outage inside the strip still gives its tiles, all missing, once a later row has come.
- Of two rows with the same number on one line, the first is kept. Nothing is kept of a row from before the strip, so a repeat of one is answered `before_strip` again.
- A corrupt row number within `max_skip` is believed, since checksums are the station's job.
- Row numbers have 32 bits and don't wrap. Delays and sensor positions are whole pixels, and fixed for the strip.
- A wholly shuffled pass, and very small tiles, may be as slow as README.md says.
