// Moves a line by a fraction of a pixel, by mixing the sources around each ground pixel.

import ./pixels { Quality }
import ./recording { mean_of, worse }

// A part of one of a line's own rows, corrected and with its gaps filled.
pub data Sources { pixels: List<u16>, mask: List<Quality> }

// How far each ground pixel lies past its first source, in 256ths of a pixel.
pub data Shift { across: u8, down: u8 }

// A spot that lies between two sources draws on one more than a spot that's right on one.
pub fn Shift.extra_columns(self) -> Size {
  if @across > 0 { 1 } else { 0 }
}

pub fn Shift.extra_rows(self) -> Size {
  if @down > 0 { 1 } else { 0 }
}

pub fn Shift.is_zero(self) -> Bool { @across == 0 and @down == 0 }

// Makes a part of a ground row from the sources above and below it. If it's right on a row, pass
// that row as both.
pub simd fn Shift.mix(
  self,
  above: Sources,
  below: Sources,
  edit pixels: [u16],
  edit mask: [Quality],
) {
  require mask.size == pixels.size
  require above.pixels.size == pixels.size + @extra_columns(), above.mask.size == above.pixels.size
  require below.pixels.size == above.pixels.size, below.mask.size == above.pixels.size

  spec next = @extra_columns()

  claim every at, quality in mask {
    quality == worse(
      worse(above.mask[at], above.mask[at + next]),
      worse(below.mask[at], below.mask[at + next]),
    )
  }

  claim every at, pixel in pixels {
    mean = mean_of(
      above.pixels[at],
      above.pixels[at + next],
      below.pixels[at],
      below.pixels[at + next],
      @across,
      @down,
    )
    pixel == if mask[at] == :missing { 0 } else { mean }
  }

  // Masks and pixels have a loop each, so that a vector holds as many of either as it can.
  step = @extra_columns()
  for at in 0..mask.size {
    mask[at] =
      worst_of(above.mask[at], above.mask[at + step], below.mask[at], below.mask[at + step])
  }

  for at in 0..pixels.size {
    top = weigh(above.pixels[at], above.pixels[at + step], @across)
    bottom = weigh(below.pixels[at], below.pixels[at + step], @across)
    mean = u16((weigh(top, bottom, @down) + 32_768) >> 16)
    pixels[at] = if mask[at] == :missing { 0 } else { mean }
  }
}

// Comparing priorities would look each one up in a table, which isn't vectorized.
inline fn worst_of(a: Quality, b: Quality, c: Quality, d: Quality) -> Quality {
  if a == :missing or b == :missing or c == :missing or d == :missing { return :missing }
  if a == :estimated or b == :estimated or c == :estimated or d == :estimated { return :estimated }
  if a == :saturated or b == :saturated or c == :saturated or d == :saturated { return :saturated }
  :measured
}

// Returns 256 times the value that's `past` 256ths of the way from `first` to `last`.
inline fn weigh(first: u32, last: u32, past: u32) -> u32 { first * (256 - past) + last * past }
