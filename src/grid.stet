// Cuts the strip into squares, and remembers which have been released. Staggered sensors finish
// their parts of a row at different times, so each column of squares goes at its own pace.

pub type TileSize = u16 where it >= 1

// A square's place, as the ground column and row of its top left pixel.
pub data Corner { left: Size, top: Size }

pub type Grid {
  pub readonly size: TileSize,
  // For each column of squares, the top of the next one to release.
  pub readonly tops: List<Size>,
}

pub fn Grid.new(size: TileSize, width: Size) -> Grid {
  claim result.size == size and result.tops.size * size >= width
  claim every x: Int {
    every y: Int { not result.is_released(x, y) }
  }

  Grid { size, tops: List.filled(width.ceil_div(size), 0) }
}

pub spec fn Grid.is_released(self, x: Int, y: Int) -> Bool {
  x >= 0 and x / @size < @tops.size and 0 <= y < @tops[x / @size]
}

pub spec fn is_in_square(x: Int, y: Int, left: Int, top: Int, size: Int) -> Bool {
  left <= x < left + size and top <= y < top + size
}

pub fn Grid.next_in(self, column: Size) -> Corner {
  require column < @tops.size

  Corner { left: column * @size, top: @tops[column] }
}

// Marks the column's next square as released.
pub fn Grid.release(edit self, column: Size) {
  require column < @tops.size

  // None of its pixels was in an earlier square, and no other pixel is passed over.
  claim every x: Int {
    every y: Int {
      if is_in_square(x, y, column * @size, (old @tops)[column], @size) {
        @is_released(x, y) and not (old self).is_released(x, y)
      } else {
        @is_released(x, y) == (old self).is_released(x, y)
      }
    }
  }

  @tops[column] += @size
}

// Returns the first ground row that has a pixel still to release, from column `left` to `right`.
pub fn Grid.first_needed_row(self, left: Size, right: Size) -> Size {
  require left < right <= @tops.size * @size
  claim every x in left..right {
    every y in 0..result { @is_released(x, y) }
  }

  @tops[left / @size..=(right - 1) / @size].min() else never
}
