# Notes

## Open questions about the spec
- **Should a station that follows README.md keep a refused row that the next push doesn't agree with?** The advice for outages is as the ticket words it, so it drops that row. If the row was real, such as an outage's first with a late one right behind it, it's lost although rule 9 would let it be pushed again after the skip. Keeping such rows would also keep the corrupt ones, and a later skip could store those as measured ground.

## Rules that must always hold
1. Every ground pixel belongs to exactly one tile, and no tile comes out twice.
2. A lost row never shifts the rows after it.
3. Only gaps within the set limit are filled in.
4. Every estimated pixel is marked in the mask, and so is every missing one.
5. A tile comes out as soon as every band has covered it, and never while a row that could change it may still be accepted.
6. An estimate never dilutes or replaces a real reading from an overlapping sensor, saturated or not, in a blend or a cut.
7. A row that is malformed, repeated, too late or too far ahead is refused, changes nothing, and doesn't stop the station. "Repeated" means a repeat of a stored row.
8. A live detector's source (its pixel before the line is shifted) is within 0.52 of `(sample - dark) * gain`, once that's clipped to 0 to 65,535, whether or not it's saturated.
9. Going on after a long outage costs no row that comes within `max_lateness`: after `skip_to`, the tiler accepts each one that's pushed, or pushed again.
10. No pixel that's marked measured owes any of its value to a saturated sample.
11. With `cut_overlaps` off, a pass with no saturated pixel gives exactly the tiles that it gave before saturation was marked.
12. In a mask, missing is 0, estimated 1, measured 2 and saturated 3, since stations write masks to files.
13. A line's pixel lies between the least and the greatest of its sources, and is never marked better than the worst of them.
14. Tile borders leave no seam: a ground pixel's value and mask are the same for every tile size.
15. With `cut_overlaps` off, and `delay_fraction` and `column_offset` 0 on every line, all statuses and tiles, and when the tiles come, are as they were before those two were added.
16. With `cut_overlaps` on, each pixel that isn't missing has exactly the value and the mark that one line has there.
17. With `cut_overlaps` off, every status and tile is as it was before that setting was added.
18. One lone corrupt number never makes a station that follows README.md skip ahead.

## Other rules
- A line is first corrected, and its gaps filled, with the limits counted in its own detectors and rows. Those pixels are its sources.
- A line covers the whole ground columns from its first detector's position to its last one's, so a lone detector between two columns covers none.
- A line's pixel comes from the one, two or four sources around its spot. In each direction, a source right on the spot is used alone, and otherwise the two on either side are each weighted by one minus their distance. The two directions' weights multiply, and the sum is rounded once.
- That pixel's kind is the worst of its sources' kinds, so it's only a real reading if all of them are.
- A tile waits only for lines that cover one of its columns, and for each of their rows that it draws on. With a `delay_fraction` that's one row more, even if the row before it is missing.
- The strip's last column is the rightmost detector's position, rounded down, even if that line covers no column. A camera whose width then doesn't fit in 32 bits is refused as too wide.
- Neither `delay_fraction` nor `column_offset` affects any row's status, or the strip's height. So a line with a `delay_fraction` is missing from the strip's last row.
- A live detector's source is saturated if its raw sample is at or above `saturation_level`, unless that's 0. Whatever the level, it's also saturated if its corrected value is 65,535. One that's clipped to 0 is measured.
- A saturated pixel is corrected like any other, and keeps that value. Saturation has no effect on any row's status, or on when a tile comes.
- `max_lateness`, `max_skip` and `give_up_before` decide when a row is lost.
- There are two gap limits, one for dead columns and one for lost rows. Each applies to a gap as one sensor saw it, even if another sensor covers a part of it.
- Estimates lie on a straight line between the real readings on both sides. A side may be saturated, and what's filled in is still marked estimated.
- A gap at a sensor's edge, or at the strip's start or end, stays missing, whatever lies beyond it.
- A gap that's over its limit is left missing as a whole.
- Dead columns are patched first, so a pixel where one crosses a filled row is estimated too.
- In an overlap, measured beats saturated, saturated beats estimated, and estimated beats missing. Only the lines of the best kind at a pixel count, and the mask gives that kind.
- Those lines are blended by weight, unless `cut_overlaps` is set, which is fixed for the strip. Then the one with the greatest weight is used alone, and of equal weights, the one whose sensor is listed first. It's chosen afresh for each pixel of each band, after the lines are corrected, filled and shifted.
- In a blend or a cut, a line's weight is the ground column's distance from the nearer end of the columns that the line covers, counting from 1.
- Values are rounded to the nearest, with halves going up. But gains are applied in 32-bit floats, so a product that's within 0.02 of a half may go either way. A missing pixel is 0.
- Tiles are always whole squares, on a grid that starts at ground column 0 and row 0. What hangs over the strip, or lies between sensors, is missing.
- The strip ends at the last ground row that any line has seen, so the delayed bands are missing from its last rows.
- A long outage inside the strip still gives its tiles, all missing, once a later row has come.
- Of two rows with the same number on one line, the first is kept. Nothing is kept of a row from before the strip, so a repeat of one is answered `before_strip` again.
- A corrupt row number within `max_skip` is believed, since checksums are the station's job.
- Row numbers have 32 bits and don't wrap. Delays and positions are in 256ths of a pixel, and fixed for the strip.
- With both numbers above 0 on every line, the full-size pass may take about twice as long as without, in about the same memory.
- The full-size pass is about as quick with `cut_overlaps` on as off.
- On a lossy link, a pass with a large `max_lateness` takes at most about three times as long as with 16, whenever the tiles are taken.
- A wholly shuffled pass may be as slow as README.md says.
