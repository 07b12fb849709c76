// Returns the `y` of each row that takes up memory on the shelf.
pub fn ys_on(shelf: Shelf) -> List<u32> {
  shelf.pages.map(page => page.rows.map(row => row.y)).flat_map(ys => ys)
}
