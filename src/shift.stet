// Moves a line by a fraction of a pixel, by mixing the sources around each ground pixel.

import ./pixels { Quality }
import ./recording { mean_of, worse }

// A part of one of a line's own rows, corrected and with its gaps filled.
pub data Sources { pixels: List<u16>, mask: List<Quality> }

// How far each ground pixel lies past its first source, in 256ths of a pixel.
pub data Shift { across: u8 }

// A spot that lies between two sources draws on one more than a spot that's right on one.
pub fn Shift.extra_columns(self) -> Size {
  if @across > 0 { 1 } else { 0 }
}

pub fn Shift.is_zero(self) -> Bool { @across == 0 }

// Makes a part of a ground row from the sources around it.
pub simd fn Shift.mix(self, row: Sources, edit pixels: [u16], edit mask: [Quality]) {
  require mask.size == pixels.size
  require row.pixels.size == pixels.size + @extra_columns(), row.mask.size == row.pixels.size

  spec next = @extra_columns()

  claim every at, quality in mask { quality == worse(row.mask[at], row.mask[at + next]) }
  claim every at, pixel in pixels {
    mean = mean_of(row.pixels[at], row.pixels[at + next], @across)
    pixel == if mask[at] == :missing { 0 } else { mean }
  }

  step = @extra_columns()
  for at in 0..pixels.size {
    mask[at] = worst_of(row.mask[at], row.mask[at + step])
    total = weigh(row.pixels[at], row.pixels[at + step], @across)
    pixels[at] = if mask[at] == :missing { 0 } else { u16((total + 128) >> 8) }
  }
}

inline fn worst_of(a: Quality, b: Quality) -> Quality {
  if a.priority() < b.priority() { a } else { b }
}

// Returns 256 times the value that's `past` 256ths of the way from `first` to `last`.
inline fn weigh(first: u32, last: u32, past: u32) -> u32 { first * (256 - past) + last * past }
