// The arithmetic for one sample. It's all in 16 bits, so that a loop over it is a few vector
// instructions. The wrapping operators save a guard in each lane, and the claims show that nothing
// wraps for a real volume and position.

must only panic explicitly

import ./model { limited, times }
import ./ramp { full }

// Multiplies a value by gain / 32,768, and rounds to the nearest. x86-64 does this in one
// instruction, pmulhrsw, which the compiler finds from the shape of the expression.
pub inline fn scale(value: i16, gain: i16) -> i16 {
  claim if gain >= 0 { result == times(value, gain) }
  claim if gain >= 0 { 0 <= result <= value or value <= result <= 0 }

  i16.wrap((i32(value) * i32(gain) + 0x4000) >> 15)
}

// Adds a sample, at some gain, to what a speaker already has.
pub inline fn add_scaled(sum: i16, sample: i16, gain: i16) -> i16 {
  claim result == min(max(Int(sum) + scale(sample, gain), -32_768), 32_767)
  claim if gain >= 0 { result == limited(sum + times(sample, gain)) }

  // However loud the sum is, a sample never pushes it the wrong way.
  claim if gain >= 0 and sample >= 0 { result >= sum }
  claim if gain >= 0 and sample <= 0 { result <= sum }

  sum.saturating_add(scale(sample, gain))
}

// Returns the left and right gains. A speaker's share is 1 - d², where d is the sound's distance
// from it, and the other speaker is at 1. That keeps the total power within 0.6 dB wherever the
// sound is, and unlike a sine it takes only one multiplication for both speakers.
pub inline fn speaker_gains(volume: i16, pan: i16) -> (i16, i16) {
  claim if 0 <= volume <= full and 0 <= pan <= full {
    0 <= result.0 <= volume
      and 0 <= result.1 <= volume
      and result.0 == times(volume, full - pan + times(pan, full - pan))
      and result.1 == times(volume, pan + times(pan, full - pan))
  }

  claim if pan == 0 { result.1 == 0 }
  claim if pan == full { result.0 == 0 }
  claim if pan == full / 2 { result.0 == result.1 }

  // With p + q = 1, the left share 1 - p² is q + pq, and the right share 1 - q² is p + pq.
  from_right = full -% pan
  bulge = scale(pan, from_right)
  (scale(volume, from_right +% bulge), scale(volume, pan +% bulge))
}
