// Rules about several calls. Nothing runs these functions: they're here for their claims.

import ./src/rows { Row, Rows }

// Nothing that arrives later changes a row that's covered, so no tile is released too early.
pub fn covered_rows_are_final(
  take rows: Rows,
  take row: Row,
  top: Size,
  bottom: Size,
  y: Int,
) -> ProofOnly<Bool> {
  require row.pixels.size == rows.width and rows.is_awaiting(row.y)
  require top <= y < bottom and rows.covers(top, bottom)
  claim result

  before = copy rows
  rows.add(row)
  proof_only(rows.source(y) == before.source(y))
}

// Freeing rows changes nothing about the ones that are still needed.
pub fn forgetting_is_harmless(take rows: Rows, floor: Int, y: Int) -> ProofOnly<Bool> {
  require floor <= y
  claim result

  before = copy rows
  rows.forget_before(floor)
  proof_only(rows.source(y) == before.source(y))
}
