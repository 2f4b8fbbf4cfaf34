// Turns the numbers that a game gives into the whole levels and frames that the mixer works in.

must only panic explicitly

import ./ramp { Level, full }
import ./speed { SampleRate }

pub type Volume = F64 where 0.0 <= it <= 1.0
pub type Pan = F64 where -1.0 <= it <= 1.0

pub fn volume_level(volume: Volume) -> Level {
  claim (F64(result) - 32_766.0 * volume).abs() <= 0.500_01

  nearest_level(volume)
}

pub fn pan_level(pan: Pan) -> Level {
  claim (F64(result) - 16_383.0 * (pan + 1.0)).abs() <= 0.500_01

  nearest_level((pan + 1.0) / 2.0)
}

fn nearest_level(fraction: F64) -> Level {
  proved require 0.0 <= fraction <= 1.0
  claim never panics
  claim (F64(result) - fraction * F64(full)).abs() <= 0.500001

  i16(nearest(fraction * F64(full), 0, full))
}

// The whole number from `low` to `high` that's nearest to `exact`. Doubling a float is exact, so
// this rounds just as `round` does, and is quicker.
pub inline fn nearest(exact: F64, low: u32, high: u32) -> Int {
  require low <= high

  halves = (2.0 * exact).to_int_clamped(2 * Int(low), 2 * Int(high))
  (halves + 1) / 2
}

// The whole frames in a time.
pub spec fn frames_for(time: Duration, rate: SampleRate) -> Int {
  min(max(time.micros(), 0) * rate / 1_000_000, Int.max_value())
}

pub inline fn frames_in(time: Duration, rate: SampleRate) -> Int {
  claim same as frames_in_any
  claim result == frames_for(time, rate)

  // Up to half an hour, the product fits in 64 bits.
  micros = time.micros()
  if 0 <= micros < 1 << 31 { micros * rate / 1_000_000 } else { frames_in_any(time, rate) }
}

// A time with more frames than an Int can count is as good as forever.
fn frames_in_any(time: Duration, rate: SampleRate) -> Int {
  max(time.micros(), 0).mul_div(rate, 1_000_000, :floor) else Int.max_value()
}
