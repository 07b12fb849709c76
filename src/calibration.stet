// Turns one line's raw samples into pixels, by correcting each gain and patching dead columns.

import ./camera { Detector }
import ./pixels { Gap, Quality }
import ./recording { corrected, pixel_in_row, quality_in_row }

// Gains and dark levels are in separate lists, so that they can be loaded as vectors.
pub type Calibration {
  gains: List<F32>,
  darks: List<F32>,
  // The runs of dead detectors that are narrow enough to patch.
  patches: List<Gap>,
  // The quality of each pixel in a corrected row, before the saturated ones are marked.
  pub readonly mask: List<Quality>,
  // What it was made from.
  pub readonly detectors: ProofOnly<List<Detector>>,
  pub readonly max_gap: ProofOnly<u32>,
}
  claim @gains.size == @mask.size and @darks.size == @mask.size
  claim every gap in @patches { gap.after < @mask.size }

  // Patching never touches a pixel that the mask doesn't call estimated.
  claim every gap in @patches {
    every at in gap.before + 1..gap.after { @mask[at] == :estimated }
  }

  // And it reaches each one that is, from the live detectors on either side.
  claim every gap in @patches { is_patch(gap, @detectors, @max_gap) }
  claim every at, quality in @mask {
    if quality == :estimated {
      any gap in @patches { gap.before < at < gap.after }
    }
  }

  claim @detectors.size == @mask.size and every at, detector in @detectors {
    @mask[at] == quality_in_row(@detectors, @max_gap, at)
      and identical(@gains[at], if detector.is_dead { 0.0 } else { detector.gain })
      and identical(@darks[at], if detector.is_dead { 0.0 } else { detector.dark })
  }

// Runs of up to `max_gap` dead detectors will be patched, if there's a live one on each side.
pub fn Calibration.new(detectors: [Detector], max_gap: u32) -> Calibration {
  require detectors.size <= u32.max_value()
  claim identical(result.detectors, detectors) and result.max_gap == max_gap
  claim result.mask.size == detectors.size
  claim every at, detector in detectors { (result.mask[at] == :measured) == not detector.is_dead }

  // A pixel is only estimated between two live detectors that are close enough.
  claim every at, quality in result.mask {
    if quality == :estimated { is_bridged(detectors, at, max_gap) }
  }

  // And then it always is.
  claim every left in 0..detectors.size {
    every right in left + 1..detectors.size {
      if is_bridge(detectors, left, right, max_gap) {
        every at in left..right { result.mask[at] != :missing }
      }
    }
  }

  var mask = List.filled(detectors.size, Quality.missing), patches = List<Gap>()
  var last_live: u32? = none
  for at, detector in detectors {
    invariant every quality in mask { quality != :saturated }
    invariant if last_live is some(live) { live < at and not detectors[live].is_dead }
    invariant every i in 0..at {
      detectors[i].is_dead or (last_live is some(live) and i <= live)
    }

    if detector.is_dead { continue }

    if last_live is some(before) and 1 <= at - before - 1 <= max_gap {
      mask[before + 1..at].fill(:estimated)
      patches.push(Gap { before, after: u32(at) })
    }

    mask[at] = :measured
    last_live = u32(at)
  }

  // With no gain, a dead detector gives 0 until it's patched.
  Calibration {
    gains: detectors.map(detector => if detector.is_dead { 0.0 } else { detector.gain }),
    darks: detectors.map(detector => if detector.is_dead { 0.0 } else { detector.dark }),
    patches,
    mask,
    detectors: proof_only(detectors),
    max_gap: proof_only(max_gap),
  }
}

spec fn is_bridge(detectors: [Detector], left: Int, right: Int, max_gap: Int) -> Bool {
  0 <= left < right < detectors.size
    and right - left - 1 <= max_gap
    and not detectors[left].is_dead
    and not detectors[right].is_dead
}

spec fn is_patch(gap: Gap, detectors: [Detector], max_gap: Int) -> Bool {
  is_bridge(detectors, gap.before, gap.after, max_gap)
    and every at in gap.before + 1..gap.after { detectors[at].is_dead }
}

spec fn is_bridged(detectors: [Detector], at: Int, max_gap: Int) -> Bool {
  any left in 0..at {
    any right in at + 1..detectors.size { is_bridge(detectors, left, right, max_gap) }
  }
}

pub fn Calibration.correct(self, samples: [u16]) -> List<u16> {
  require samples.size == @mask.size
  claim result.size == samples.size
  claim every at, pixel in result { pixel == pixel_in_row(samples, @detectors, @max_gap, at) }

  var row = apply_gains(samples, @gains, @darks)
  for done, gap in @patches {
    invariant every at, pixel in row {
      if @mask[at] != :estimated or any past in @patches[..done] { past.before < at < past.after } {
        pixel == pixel_in_row(samples, @detectors, @max_gap, at)
      }
    }

    (first, last) = (row[gap.before], row[gap.after])
    for at in Int(gap.before) + 1..gap.after { row[at] = gap.interpolate(at, first, last) }
  }

  row
}

// Rounds each pixel to the nearest, and clips it to what a pixel can hold.
simd fn apply_gains(samples: [u16], gains: [F32], darks: [F32]) -> List<u16> {
  require gains.size == samples.size, darks.size == samples.size
  claim result.size == samples.size
  claim every at, pixel in result { pixel == corrected(samples[at], gains[at], darks[at]) }

  var row = List.filled(samples.size, u16(0))
  for at in 0..samples.size {
    row[at] = u16(((F32(samples[at]) - darks[at]) * gains[at] + 0.5).to_int_clamped(0, 65_535))
  }

  row
}
