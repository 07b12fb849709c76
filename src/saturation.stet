// Which of a row's pixels are saturated. That can't be told from the corrected values, so it's kept
// beside them, at one bit a pixel. A whole mask for each row would take half as much memory again.

import masks
import ./pixels { Quality }
import ./recording { is_saturated }

pub type Saturation { words: List<u32> }

pub spec fn Saturation.has(self, at: Int) -> Bool {
  at >= 0 and @words.get(at / 32) is some(word) and has_bit32(word, at % 32)
}

// Finds the saturated pixels from a row's raw samples and corrected values, as if every detector
// were alive. A `level` of 0 means that none is given.
pub simd fn Saturation.new(samples: [u16], pixels: [u16], level: u16) -> Saturation {
  require pixels.size == samples.size
  claim every at, sample in samples { result.has(at) == is_saturated(sample, pixels[at], level) }

  highest_good: u16 = if level == 0 { 65_535 } else { level - 1 }
  var words = List.filled(samples.size.ceil_div(32), u32(0))
  for index in 0..words.size {
    start = 32 * index

    // Only the first branch is vectorized, so the test for the row's end is kept out of it.
    words[index] = if start + 32 <= samples.size {
      masks.bitmask_x32(k => is_over(samples[start + k], pixels[start + k], highest_good))
    } else {
      masks.bitmask_x32(k => {
        start + k < samples.size and is_over(samples[start + k], pixels[start + k], highest_good)
      })
    }
  }

  Saturation { words }
}

inline fn is_over(sample: u16, pixel: u16, highest_good: u16) -> Bool {
  sample > highest_good or pixel == 65_535
}

// Marks the saturated pixels in a part of the row's mask, which starts at detector `from`. Only a
// measured pixel can change, so a dead detector's samples count for nothing.
pub simd fn Saturation.mark(self, from: u32, edit mask: [Quality]) {
  claim every at, quality in mask {
    before = (old mask)[at]
    quality == if before == :measured and @has(from + at) { :saturated } else { before }
  }

  to = Int(from) + mask.size
  for index in Int(from) / 32..min(to.ceil_div(32), @words.size) {
    word = @words[index]
    if word == 0 { continue }

    start = 32 * index
    for k in max(from - start, 0)..min(to - start, 32) {
      quality = mask[start + k - from]
      is_set = (word >> k) & 1 == 1
      mask[start + k - from] = if is_set and quality == :measured { :saturated } else { quality }
    }
  }
}

pub fn Saturation.prefetch(self, at: u32) { @words.prefetch(at / 32) }
