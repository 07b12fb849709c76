# Notes

## Open questions about the spec
There are none.

## Rules that must always hold
1. Every ground pixel belongs to exactly one tile, and no tile comes out twice. The pixel's value and mask are the same for every tile size, so tile borders leave no seam.
2. A lost row never shifts the rows after it.
3. Only gaps within the set limit are filled in.
4. Every estimated pixel is marked in the mask, and so is every missing one. Stations write masks to files, so missing is always 0, estimated 1, measured 2 and saturated 3.
5. A tile comes out as soon as every band has all that it needs for it, and never while a row that could change it may still be accepted.
6. In a blend or a cut, an estimate never dilutes or replaces a real reading from an overlapping sensor, saturated or not. No pixel that's marked measured owes any of its value to a saturated sample.
7. A row that is malformed, too late, too far ahead or a repeat of a stored one is refused, changes nothing, and doesn't stop the station.
8. A live detector's source (its pixel before the line is shifted) is within 0.52 of `(sample - dark) * gain`, once that's clipped to 0 to 65,535, whether or not it's saturated.
9. After `skip_to`, the tiler accepts each row within `max_lateness` that's pushed, or pushed again, so going on after a long outage costs none of those. One lone corrupt number never makes a station that follows README.md skip ahead.
10. A line's pixel lies between the least and the greatest of its sources, and is never marked better than the worst of them.
11. With `cut_overlaps` on, each pixel that isn't missing has exactly the value and the mark that one line has there.

## Other rules
These are the ones that neither SPEC.md nor README.md gives.
- The camera and the settings are fixed for the strip.
- A row with several faults is refused for the first of `unknown_band`, `unknown_sensor`, `wrong_width`, `too_late`, `too_far_ahead` and `duplicate`.
- Nothing is kept of a row from before the strip, so a repeat of one is answered `before_strip` again. Its number still counts toward `max_lateness` and `max_skip`.
- Saturation, `delay_fraction` and `column_offset` affect no row's status, and not the strip's height. Saturation doesn't affect when a tile comes, either.
- A gap limit applies to the gap as one sensor saw it, even if another sensor covers a part of it.
- Dead columns are patched before lost rows are filled, so a pixel where the two cross is estimated too.
- In each direction, a source that's right on a ground pixel's spot is used alone, and otherwise the two on either side are each weighted by one minus their distance. The two directions' weights multiply.
- With a `delay_fraction`, a tile waits for the extra row even if the row before it is missing.
- A lone detector between two columns covers none, but still counts toward the strip's width. A camera whose width doesn't fit in 32 bits is refused as too wide.
- The strip ends at the last ground row that any line has seen, so the delayed bands are missing from its last rows.
- A long outage inside the strip still gives its tiles, all missing, once a later row has come.
- With a `delay_fraction` and a `column_offset` on every line, the full-size pass may take up to about twice as long as without.
