// How fast a voice moves through its recording.

must only panic explicitly

// A factor for how fast a sound plays. At 2, it's an octave higher and half as long.
pub type Pitch = F64 where 0.125 <= it <= 8.0

// A mixer's frames in a second, or a recording's samples.
pub type SampleRate = u32 where it > 0

// The distance that a voice moves in one frame, in 65,536ths of a sample.
pub type Speed = u32 where slowest <= it <= fastest

pub const normal_speed = 65_536
pub const slowest = normal_speed / 256
pub const fastest = normal_speed * 256

// The pitch times the ratio of the rates, to the nearest speed that there is.
pub fn speed_of(pitch: Pitch, sound_rate: SampleRate, mixer_rate: SampleRate) -> Speed {
  spec exact = pitch * F64(sound_rate) / F64(mixer_rate) * 65_536.0

  claim never panics
  claim (F64(result) - exact.clamp(256.0, 16_777_216.0)).abs() <= 0.500_01

  nearest_speed(pitch * F64(sound_rate) / F64(mixer_rate) * F64(normal_speed))
}

// Doubling a float is exact, so this rounds just as `round` does, and is quicker.
fn nearest_speed(exact: F64) -> Speed {
  halves = (2.0 * exact).to_int_clamped(2 * slowest, 2 * fastest)
  u32((halves + 1) / 2)
}
