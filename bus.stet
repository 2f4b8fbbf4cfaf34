// The running sum of the voices, and the vector loops that add to it.

must only panic explicitly

import ./gain { add_scaled, speaker_gains }
import ./ramp { Ramp }

// The frames in a row, which is one AVX-512 vector, two of AVX2's or four of arm64's. The loops
// only work on whole rows. They silence the lanes that are past the end of a run, and adding
// silence changes nothing, so all that they need is a spare row at the end of the bus and of the
// samples.
pub const lanes = 32

// The most frames that are mixed in one pass. Both channels stay in the first-level cache.
pub const capacity = 1024

type Row = [i16; lanes]
type Channel = [i16; capacity + lanes]

pub type Bus { left: Channel, right: Channel }

pub fn Bus.silent() -> Bus {
  Bus { left: [0; capacity + lanes], right: [0; capacity + lanes] }
}

// Adds the first `count` samples to the frames from `at` on. The ramps are as they stand at the
// first of those frames, and neither may reach its target before the last.
pub fn Bus.add(edit self, at: Size, samples: [i16], count: Size, volume: Ramp, pan: Ramp) {
  require at + count <= capacity, count + lanes <= samples.size
  proved require volume.straight_frames(count) == count and pan.straight_frames(count) == count

  if not volume.is_resting() or not pan.is_resting() {
    @add_gliding(at, samples, count, volume, pan)
  } else if volume.level() > 0 {
    (left_gain, right_gain) = speaker_gains(volume.level(), pan.level())
    @add_steady(at, samples, count, left_gain, right_gain)
  }
}

simd fn Bus.add_steady(
  edit self,
  at: Size,
  samples: [i16],
  count: Size,
  left_gain: i16,
  right_gain: i16,
) {
  require at + count <= capacity, count + lanes <= samples.size

  left_gains = [left_gain; lanes]
  right_gains = [right_gain; lanes]
  var done: Size = 0
  while done + lanes <= count {
    @add_row(at + done, load_row(samples, done), left_gains, right_gains)
    done += lanes
  }

  if done < count {
    @add_row(at + done, load_part_row(samples, done, count - done), left_gains, right_gains)
  }
}

simd fn Bus.add_gliding(edit self, at: Size, samples: [i16], count: Size, volume: Ramp, pan: Ramp) {
  require at + count <= capacity, count + lanes <= samples.size

  var volumes = RampRow.of(volume), pans = RampRow.of(pan), done: Size = 0
  while done + lanes <= count {
    @add_panned_row(at + done, load_row(samples, done), volumes.levels, pans.levels)
    volumes.advance()
    pans.advance()
    done += lanes
  }

  if done < count {
    row = load_part_row(samples, done, count - done)
    @add_panned_row(at + done, row, volumes.levels, pans.levels)
  }
}

inline fn Bus.add_panned_row(edit self, at: Size, row: Row, volumes: Row, pans: Row) {
  require at <= capacity

  var left_gains: Row = [0; lanes], right_gains: Row = [0; lanes]
  for k in 0..lanes {
    (left_gains[k], right_gains[k]) = speaker_gains(volumes[k], pans[k])
  }

  @add_row(at, row, left_gains, right_gains)
}

inline fn Bus.add_row(edit self, at: Size, row: Row, left_gains: Row, right_gains: Row) {
  require at <= capacity

  for k in 0..lanes {
    @left[at + k] = add_scaled(@left[at + k], row[k], left_gains[k])
  }

  for k in 0..lanes {
    @right[at + k] = add_scaled(@right[at + k], row[k], right_gains[k])
  }
}

inline fn load_row(samples: [i16], at: Size) -> Row {
  require at + lanes <= samples.size

  var row: Row = [0; lanes]
  for k in 0..lanes { row[k] = samples[at + k] }
  row
}

// Loads `count` samples, and leaves the other lanes silent.
inline fn load_part_row(samples: [i16], at: Size, count: Size) -> Row {
  require at + lanes <= samples.size, count < lanes

  var row = load_row(samples, at)
  for k in 0..lanes {
    row[k] = if i16(k) < i16(count) { row[k] } else { 0 }
  }

  row
}

// A ramp's 32-bit value at each frame of a row, split into its high and low halves so that all the
// work is in 16-bit lanes. A lane that's past the ramp's target may wrap, but its sample is silent.
type RampRow {
  levels: Row,
  fractions: Row,  // These are offset by 32,768, since x86-64 compares signed lanes fastest.
  level_step: i16,
  fraction_step: i16,
}

inline fn RampRow.of(ramp: Ramp) -> RampRow {
  start = i32(ramp.current)
  slope = ramp.slope()
  var levels: Row = [0; lanes], fractions: Row = [0; lanes]
  for k in 0..lanes {
    value = start +% slope *% i32(k)
    levels[k] = i16(value >> 16)
    fractions[k] = i16.wrap(value ^ 0x8000)
  }

  step = slope *% lanes
  RampRow { levels, fractions, level_step: i16(step >> 16), fraction_step: i16.wrap(step) }
}

// Moves on to the next row's frames.
inline fn RampRow.advance(edit self) {
  for k in 0..lanes {
    fraction = @fractions[k] +% @fraction_step
    carry: i16 = if fraction < @fractions[k] { -1 } else { 0 }
    @levels[k] = @levels[k] +% @level_step -% carry
    @fractions[k] = fraction
  }
}

// Fills `out` with the first frames, each as a left sample and then a right one.
pub simd fn Bus.write_to(self, edit out: [i16]) {
  require out.size <= 2 * capacity

  for frame in 0..out.size / 2 {
    out[2 * frame] = @left[frame]
    out[2 * frame + 1] = @right[frame]
  }
}
