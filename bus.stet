// The running sum of the voices for a few rows of frames, and the vector code that adds to it. A
// bus is small enough to stay in registers while every voice is added, so all of this is inlined.

must only panic explicitly

import ./gain { add_scaled, speaker_gains }
import ./model { Stereo }
import ./ramp { Frame, Level, Ramp, full, levels_are_high_halves }

// The frames in a row, which is one AVX-512 vector, two of AVX2's or four of arm64's.
pub const lanes = 32

// The most rows that a bus may have. Four timed best, as eight leave few registers for the ramps.
pub const most_rows = 4

type Row = [i16; lanes]
type WideRow = [i32; lanes / 2]

pub type Bus<rows> { left: [Row; rows], right: [Row; rows] }

pub spec fn Bus.frame(self, i: Size) -> Stereo {
  require i < rows * lanes

  Stereo { left: @left[i / lanes][i % lanes], right: @right[i / lanes][i % lanes] }
}

pub inline fn Bus.silent() -> Bus<rows> {
  claim every i in 0..rows * lanes { result.frame(i) == Stereo { left: 0, right: 0 } }

  Bus { left: [[0; lanes]; rows], right: [[0; lanes]; rows] }
}

// Adds a voice whose volume and position are both at rest.
pub inline fn Bus.add_steady(edit self, samples: [i16], left_gain: i16, right_gain: i16) {
  require rows * lanes <= samples.size
  proved require left_gain >= 0 and right_gain >= 0
  claim every i in 0..rows * lanes {
    @frame(i) == (old self).frame(i).plus_scaled(samples[i], left_gain, right_gain)
  }

  for r in 0..rows {
    invariant @has_rest_of(old self, r * lanes)
    invariant every i in 0..r * lanes {
      @frame(i) == (old self).frame(i).plus_scaled(samples[i], left_gain, right_gain)
    }

    @add_row(r, samples, [left_gain; lanes], [right_gain; lanes])
  }
}

// Adds a voice whose position is at rest, and whose volume stays on its line for `count` frames.
// It may add anything to the frames after those.
pub inline fn Bus.add_fading(
  edit self,
  samples: [i16],
  count: ProofOnly<Size>,
  now: Frame,
  volume: Ramp,
  pan: Level,
) {
  require rows * lanes <= samples.size
  proved require count <= rows * lanes and volume.is_straight(now, count)
  claim @has_added(old self, samples, count, now, volume, Ramp.resting_at(pan))

  proof levels_are_high_halves(volume, now, rows * lanes)
  var volumes = Line.of(volume, now)
  for r in 0..rows {
    invariant volumes.is_at(volume, now + r * lanes) and @has_rest_of(old self, r * lanes)
    invariant @has_added(
      old self,
      samples,
      min(count, r * lanes),
      now,
      volume,
      Ramp.resting_at(pan),
    )

    @add_panned_row(r, samples, volumes.next_row(), [pan; lanes])
  }
}

// Adds a voice whose volume and position both stay on their lines for `count` frames. It may add
// anything to the frames after those.
pub inline fn Bus.add_moving(
  edit self,
  samples: [i16],
  count: ProofOnly<Size>,
  now: Frame,
  volume: Ramp,
  pan: Ramp,
) {
  require rows * lanes <= samples.size
  proved require count <= rows * lanes
    and volume.is_straight(now, count)
    and pan.is_straight(now, count)
  claim @has_added(old self, samples, count, now, volume, pan)

  proof {
    levels_are_high_halves(volume, now, rows * lanes)
    levels_are_high_halves(pan, now, rows * lanes)
  }

  var volumes = Line.of(volume, now), pans = Line.of(pan, now)
  for r in 0..rows {
    invariant volumes.is_at(volume, now + r * lanes) and pans.is_at(pan, now + r * lanes)
    invariant @has_rest_of(old self, r * lanes)
    invariant @has_added(old self, samples, min(count, r * lanes), now, volume, pan)

    @add_panned_row(r, samples, volumes.next_row(), pans.next_row())
  }
}

// Adds the first `count` samples of any voice, even one whose ramps arrive partway through.
pub inline fn Bus.add_any(
  edit self,
  samples: [i16],
  count: Size,
  now: Frame,
  volume: Ramp,
  pan: Ramp,
) {
  require count <= rows * lanes <= samples.size
  proved require volume.is_valid_at(now) and pan.is_valid_at(now)
  claim @has_added(old self, samples, count, now, volume, pan) and @has_rest_of(old self, count)

  proof {
    levels_are_high_halves(volume, now, rows * lanes)
    levels_are_high_halves(pan, now, rows * lanes)
  }

  var volumes = Line.of(volume, now), pans = Line.of(pan, now)
  volume_frames = i16(min(volume.frames_left(now), rows * lanes))
  pan_frames = i16(min(pan.frames_left(now), rows * lanes))
  for r in 0..rows {
    invariant volumes.is_at(volume, now + r * lanes) and pans.is_at(pan, now + r * lanes)
    invariant @has_rest_of(old self, min(count, r * lanes))
    invariant @has_added(old self, samples, min(count, r * lanes), now, volume, pan)

    levels = target_after(volumes.next_row(), r, volume_frames, volume.target)
    positions = target_after(pans.next_row(), r, pan_frames, pan.target)
    @add_panned_row(r, samples, target_after(levels, r, i16(count), 0), positions)
  }
}

// Each of the first `count` frames has had its sample added, at the levels that the ramps have
// then.
pub spec fn Bus.has_added(
  self,
  before: Bus<rows>,
  samples: [i16],
  count: Size,
  now: Frame,
  volume: Ramp,
  pan: Ramp,
) -> Bool {
  count <= rows * lanes <= samples.size and every i in 0..count {
    @frame(i) == before.frame(i).plus(samples[i], volume.level(now + i), pan.level(now + i))
  }
}

pub spec fn Bus.has_rest_of(self, before: Bus<rows>, from: Size) -> Bool {
  every i in from..rows * lanes { @frame(i) == before.frame(i) }
}

// Replaces the levels in row `r` with the target, apart from those in the bus's first frames.
inline fn target_after(levels: Row, r: Size, frames: i16, target: Level) -> Row {
  require r < 256
  claim every k in 0..lanes {
    result[k] == if r * lanes + k < frames { levels[k] } else { target }
  }

  var replaced: Row = [0; lanes]
  for k in 0..lanes {
    replaced[k] = if i16(r * lanes + k) < frames { levels[k] } else { target }
  }

  replaced
}

inline fn Bus.add_panned_row(edit self, r: Size, samples: [i16], volumes: Row, pans: Row) {
  require r < rows, rows * lanes <= samples.size
  claim @has_other_rows_of(old self, r)
  claim every i in r * lanes..(r + 1) * lanes {
    if 0 <= volumes[i - r * lanes] <= full and 0 <= pans[i - r * lanes] <= full {
      @frame(i) == (old self).frame(i).plus(samples[i], volumes[i - r * lanes], pans[i - r * lanes])
    }
  }

  var left_gains: Row = [0; lanes], right_gains: Row = [0; lanes]
  for k in 0..lanes {
    (left_gains[k], right_gains[k]) = speaker_gains(volumes[k], pans[k])
  }

  @add_row(r, samples, left_gains, right_gains)
}

inline fn Bus.add_row(edit self, r: Size, samples: [i16], left_gains: Row, right_gains: Row) {
  require r < rows, rows * lanes <= samples.size
  claim @has_other_rows_of(old self, r)
  claim every i in r * lanes..(r + 1) * lanes {
    if left_gains[i - r * lanes] >= 0 and right_gains[i - r * lanes] >= 0 {
      @frame(i) == (old self).frame(i)
        .plus_scaled(samples[i], left_gains[i - r * lanes], right_gains[i - r * lanes])
    }
  }

  // The recordings don't fit in the cache, and the processor's own reading ahead comes too late.
  // So this asks for the end of the same row of the next bus.
  samples.prefetch((rows + r + 1) * lanes - 1)

  var row: Row = [0; lanes]
  for k in 0..lanes { row[k] = samples[r * lanes + k] }
  for k in 0..lanes { @left[r][k] = add_scaled(@left[r][k], row[k], left_gains[k]) }
  for k in 0..lanes {
    @right[r][k] = add_scaled(@right[r][k], row[k], right_gains[k])
  }
}

spec fn Bus.has_other_rows_of(self, before: Bus<rows>, r: Size) -> Bool {
  every i in 0..rows * lanes {
    r * lanes <= i < (r + 1) * lanes or @frame(i) == before.frame(i)
  }
}

// Frame `i` of a block of output.
pub spec fn frame_of(pairs: [i16], i: Size) -> Stereo {
  require 2 * i + 1 < pairs.size

  Stereo { left: pairs[2 * i], right: pairs[2 * i + 1] }
}

// Starts from frames that `write_to` wrote.
pub inline fn Bus.read_from(pairs: [i16]) -> Bus<rows> {
  require pairs.size <= 2 * rows * lanes
  claim every i in 0..pairs.size / 2 { result.frame(i) == frame_of(pairs, i) }

  var whole = [i16(0); 2 * rows * lanes], bus = Bus<rows>.silent()
  whole[..pairs.size].copy_from(pairs)
  for r in 0..rows {
    for k in 0..lanes { bus.left[r][k] = whole[2 * (r * lanes + k)] }
    for k in 0..lanes { bus.right[r][k] = whole[2 * (r * lanes + k) + 1] }
  }

  bus
}

// Fills `out` with the first frames, each as a left sample and then a right one.
pub inline fn Bus.write_to(self, edit out: [i16]) {
  require out.size <= 2 * rows * lanes
  claim every i in 0..out.size / 2 { frame_of(out, i) == @frame(i) }

  if out.size == 2 * rows * lanes {
    @write_whole(edit out)
  } else {
    var whole = [i16(0); 2 * rows * lanes]
    @write_whole(edit whole)
    out.copy_from(whole[..out.size])
  }
}

inline fn Bus.write_whole(self, edit out: [i16]) {
  require out.size == 2 * rows * lanes
  claim every i in 0..rows * lanes { frame_of(out, i) == @frame(i) }

  for r in 0..rows {
    var pairs = [i16(0); 2 * lanes]
    for k in 0..lanes {
      pairs[2 * k] = @left[r][k]
      pairs[2 * k + 1] = @right[r][k]
    }

    for k in 0..2 * lanes { out[2 * r * lanes + k] = pairs[k] }
  }
}

// A ramp's line at each frame of a row. A lane that's past the ramp's target may wrap.
type Line {
  evens: WideRow,  // Each two of these are swapped, for the sake of `next_row`.
  odds: WideRow,
  row_slope: i32,  // How far the line rises from one row to the next.
}

spec fn Line.lane(self, k: Size) -> i32 {
  require k < lanes

  if k % 2 == 1 { @odds[k / 2] } else { @evens[(k / 2) ^ 1] }
}

// The next row begins at this frame of the ramp's line.
spec fn Line.is_at(self, glide: Ramp, frame: Size) -> Bool {
  @row_slope == glide.slope * lanes
    and frame <= 1 << 20
    and every k in 0..lanes { @lane(k) == glide.line_at(frame + k) }
}

inline fn Line.of(ramp: Ramp, now: Frame) -> Line {
  claim result.is_at(ramp, now)

  var evens: WideRow = [0; lanes / 2], odds: WideRow = [0; lanes / 2]
  for k in 0..lanes / 2 {
    odds[k] = ramp.origin +% ramp.slope *% (i32(now) + i32(2 * k + 1))
  }

  for k in 0..lanes / 2 { evens[k] = odds[k ^ 1] -% ramp.slope }
  Line { evens, odds, row_slope: ramp.slope * lanes }
}

// Returns this row's levels, which are the high halves of its values, and moves on to the next row.
inline fn Line.next_row(edit self) -> Row {
  claim every k in 0..lanes { result[k] == (old self).lane(k) >> 16 }
  claim @row_slope == old @row_slope
    and every k in 0..lanes { @lane(k) == (old self).lane(k) +% @row_slope }

  // The odd frames' levels are in place already, and one masked shuffle of bytes brings in the
  // others. If the evens were in order, the compiler would use a shift and a blend instead.
  (evens, odds) = (bytes_of(@evens), bytes_of(@odds))
  var bytes = [u8(0); 2 * lanes], levels: Row = [0; lanes]
  for k in 0..2 * lanes {
    bytes[k] = if k % 4 < 2 { evens[k ^ 6] } else { odds[k] }
  }

  for k in 0..lanes {
    levels[k] = i16.wrap(u16(bytes[2 * k]) | (u16(bytes[2 * k + 1]) << 8))
  }

  for k in 0..lanes / 2 { @evens[k] = @evens[k] +% @row_slope }
  for k in 0..lanes / 2 { @odds[k] = @odds[k] +% @row_slope }
  levels
}

inline fn bytes_of(values: WideRow) -> [u8; 2 * lanes] {
  var bytes = [u8(0); 2 * lanes]
  for k in 0..2 * lanes { bytes[k] = u8.wrap(values[k / 4] >> (8 * (k % 4))) }
  bytes
}
