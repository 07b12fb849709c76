# Notes

## Open questions about the spec
- **When is a row lost, and not just late?** The spec doesn't say. Here the station sets `max_lateness`, in rows, and can also give up on rows itself.
- **Is "the set limit" one limit?** Here there are two, one for dead columns and one for lost rows. Each applies to a gap as one sensor saw it, so a gap that's too large stays unfilled even if another sensor covers a part of it.
- **Does a saturated pixel need a mark?** The masks only say missing or estimated. A value that its gain takes past 65,535 is clipped, and still counts as measured.

## Rules that must always hold
1. Every ground pixel belongs to exactly one tile, and no tile comes out twice.
2. A lost row never shifts the rows after it.
3. Only gaps within the set limit are filled in.
4. Every estimated pixel is marked in the mask, and so is every missing one.
5. A tile comes out as soon as every band has covered it, and never while a row that could change it may still be accepted.
6. An estimate never dilutes a real measurement from an overlapping sensor.
7. A bad row from the radio is refused, changes nothing, and doesn't stop the station.
