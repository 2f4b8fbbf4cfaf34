// Makes up the demo's sound effects from oscillators and noise.

import math { tau }
import mixer { Sound }
import random

pub const sample_rate = 48_000

// A thud, with the crunch of gravel on top.
pub fn footstep(edit rng: random.Rng) -> Sound {
  pitch = 70.0 + 50.0 * rng.float()
  crunch = noise(edit rng, 0.25, 0.3)
  one_shot(wave(0.25, (i, t) => sine(pitch * t) * decay(t, 0.04) + crunch[i] * decay(t, 0.05)))
}

// A tone that falls quickly.
pub fn laser(edit rng: random.Rng) -> Sound {
  sweep = 120.0 + 180.0 * rng.float()
  one_shot(wave(0.5, (_, t) => {
    cycles = 180.0 * t + sweep * (1.0 - decay(t, 0.09))
    (sine(cycles) + 0.3 * sine(3.0 * cycles)) * decay(t, 0.12)
  }))
}

// The ring of struck metal, whose overtones aren't in tune.
pub fn clang(edit rng: random.Rng) -> Sound {
  pitch = 400.0 + 500.0 * rng.float()
  one_shot(wave(1.0, (_, t) => {
    [1.0, 2.76, 5.4].sum(overtone => sine(pitch * overtone * t) * decay(t * overtone, 0.3))
  }))
}

// A crack, and then a long rumble.
pub fn explosion(edit rng: random.Rng) -> Sound {
  crack = noise(edit rng, 3.0, 0.4)
  rumble = noise(edit rng, 3.0, 0.015)
  one_shot(wave(3.0, (i, t) => crack[i] * decay(t, 0.12) + 8.0 * rumble[i] * decay(t, 0.7)))
}

// A throbbing drone. It has a whole number of cycles in its one second, so it loops with no seam.
pub fn engine(edit rng: random.Rng) -> Sound {
  pitch = F64(rng.between(40, 95))
  throb = F64(rng.between(7, 19))
  Sound(to_samples(wave(1.0, (_, t) => {
    drone = [1.0, 2.0, 3.0, 4.0, 5.0, 7.0].sum(harmonic => sine(pitch * harmonic * t) / harmonic)
    drone * (0.75 + 0.25 * sine(throb * t))
  })))
}

fn sine(cycles: F64) -> F64 { (tau * cycles).sin() }

fn decay(seconds: F64, time_constant: F64) -> F64 { (-seconds / time_constant).exp() }

fn frames_in(seconds: F64) -> Size {
  (seconds * F64(sample_rate)).to_int() else panic("an effect's length is finite")
}

// Calls `value` with each frame's index, and its time in seconds.
fn wave(seconds: F64, value: fn(Int, F64) -> F64) -> List<F64> {
  List.filled_by(frames_in(seconds), i => value(i, F64(i) / F64(sample_rate)))
}

// White noise through a low-pass filter, which lets it all through if `brightness` is 1. It starts
// at zero, since the mixer plays a sound's start as it was recorded.
fn noise(edit rng: random.Rng, seconds: F64, brightness: F64) -> List<F64> {
  var values = List<F64>(), filtered = 0.0
  for _ in 0..frames_in(seconds) {
    values.push(filtered)
    filtered += brightness * (2.0 * rng.float() - 1.0 - filtered)
  }

  values
}

// The mixer plays a sound's end as it was recorded, so this tapers it to silence.
fn one_shot(take values: List<F64>) -> Sound {
  size = values.size
  for i in 0..size { values[i] *= min(10.0 * F64(size - 1 - i) / F64(size), 1.0) }
  Sound(to_samples(values))
}

// Scales a wave so that its peak is as loud as a sample can be.
fn to_samples(values: [F64]) -> List<i16> {
  var peak = 0.0
  for value in values { peak = max(peak, value.abs()) }
  values.map(value => i16((value / peak * 32_767.0).to_int() else panic("no effect is silent")))
}
