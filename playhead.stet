// Reads a recording at any speed, by drawing a straight line from each sample to the next.

must only panic explicitly

import ./model { Playback, on_line }
import ./speed { Speed, SpeedGlide }

// The frames in the largest bus.
const longest_read = 128

// A place in a recording, and the speed that it's moving at.
pub data Playhead {
  sample: Size,
  fraction: u16,  // The 65,536ths of the way to the next sample.
  speed: SpeedGlide,
}

// What the plain mixer has in place of this playhead.
pub spec fn Playhead.model(self, samples: [i16], looping: Bool) -> Playback {
  place = min(65_536 * @sample + @fraction, 65_536 * samples.size)
  Playback { samples, looping, place, speed: @speed.model() }
}

// These are the plain mixer's values from `start` on, and the playhead is where that has got to.
pub spec fn Playhead.has_read(self, start: Playback, values: [i16]) -> Bool {
  @model(start.samples, start.looping) == start.after(values.size)
    and every i in 0..values.size { values[i] == start.after(i).value() }
}

// Fills `values` with one value for each frame, and moves on. Those past the end are 0.
pub fn Playhead.read(edit self, samples: [i16], looping: Bool, edit values: [i16]) {
  require values.size <= longest_read
  proved require @model(samples, looping).is_valid()
  claim @has_read((old self).model(samples, looping), values)

  top = @speed.highest()
  reach = @reach(values.size, top)

  // The processor's own reading ahead comes too late, so this asks for the next read's samples.
  for quarter in 1..=4 { samples.prefetch(@sample + reach + reach * quarter / 4) }

  if @sample + reach >= samples.size {
    @read_any(samples, looping, edit values)
  } else if @speed.is_resting() {
    @read_steady(samples, proof_only(looping), top, edit values)
  } else {
    @read_gliding(samples, proof_only(looping), top, edit values)
  }
}

// Reads just the first `moving` values. For the other frames, only the speed changes.
pub fn Playhead.read_and_hold(
  edit self,
  samples: [i16],
  looping: Bool,
  moving: Size,
  edit values: [i16],
) {
  spec start = (old self).model(samples, looping)

  require moving <= values.size <= longest_read
  proved require @model(samples, looping).is_valid()
  claim every i in 0..moving { values[i] == start.after(i).value() }
  claim @model(samples, looping) == start.after(moving).held_for(values.size - moving)

  @read(samples, looping, edit values[..moving])
  @speed.advance(values.size - moving)
}

// The distance from this sample to the one that will be next, after some frames at a steady speed.
inline fn Playhead.reach(self, frames: Size, speed: Speed) -> Int {
  require frames <= longest_read

  ((@fraction + frames * speed) >> 16) + 1
}

// The samples have to be fetched one frame at a time, but the arithmetic is vector code.
simd fn Playhead.read_steady(
  edit self,
  samples: [i16],
  looping: ProofOnly<Bool>,
  speed: Speed,
  edit values: [i16],
) {
  require values.size <= longest_read, @sample + @reach(values.size, speed) < samples.size
  proved require @speed.is_resting() and speed == @speed.target
  claim @has_read((old self).model(samples, looping), values)

  spec start = @model(samples, looping)
  ahead = samples[@sample..]
  var pairs = [u32(0); longest_read], moved = Int(@fraction)
  for i in 0..values.size {
    invariant moved == @fraction + i * speed
    invariant start.after(i) == Playback { ..start, place: 65_536 * @sample + moved }
    invariant every j in 0..i {
      pair_value(pairs[j], (@fraction + j * speed) % 65_536) == start.after(j).value()
    }

    pairs[i] = pair_at(ahead, moved >> 16)
    moved += speed
  }

  for i in 0..values.size {
    values[i] = between_pair(pairs[i], u16.wrap(u32(@fraction) + u32(i) * speed))
  }

  (@sample, @fraction) = (@sample + (moved >> 16), u16.wrap(moved))
}

// The same, for a speed that's gliding and is never above `top`.
simd fn Playhead.read_gliding(
  edit self,
  samples: [i16],
  looping: ProofOnly<Bool>,
  top: Speed,
  edit values: [i16],
) {
  require values.size <= longest_read, @sample + @reach(values.size, top) < samples.size
  require @speed.highest() <= top
  claim @has_read((old self).model(samples, looping), values)

  spec start = @model(samples, looping)
  ahead = samples[@sample..]
  var pairs = [u32(0); longest_read], fractions = [u16(0); longest_read]
  var moved = Int(@fraction), glide = @speed
  for i in 0..values.size {
    invariant glide.highest() <= top
    invariant 0 <= moved <= @fraction + i * top
    invariant start.after(i)
      == Playback { ..start, place: 65_536 * @sample + moved, speed: glide.model() }
    invariant every j in 0..i { pair_value(pairs[j], fractions[j]) == start.after(j).value() }

    (pairs[i], fractions[i]) = (pair_at(ahead, moved >> 16), u16.wrap(moved))
    moved += glide.current()
    glide.step()
  }

  for i in 0..values.size { values[i] = between_pair(pairs[i], fractions[i]) }
  (@sample, @fraction, @speed) = (@sample + (moved >> 16), u16.wrap(moved), glide)
}

// Looks for the end of the recording at every frame.
fn Playhead.read_any(edit self, samples: [i16], looping: Bool, edit values: [i16]) {
  proved require @model(samples, looping).is_valid()
  claim @has_read((old self).model(samples, looping), values)

  spec start = @model(samples, looping)
  for i in 0..values.size {
    invariant @model(samples, looping) == start.after(i) and @model(samples, looping).is_valid()

    values[i] = @value(samples, looping)
    @step(samples, looping)
  }
}

inline fn Playhead.value(self, samples: [i16], looping: Bool) -> i16 {
  claim result == @model(samples, looping).value()

  if @sample + 1 < samples.size {
    between(samples[@sample], samples[@sample + 1], @fraction)
  } else if @sample < samples.size {
    between(samples[@sample], if looping { samples[0] } else { 0 }, @fraction)
  } else {
    0
  }
}

inline fn Playhead.step(edit self, samples: [i16], looping: Bool) {
  proved require @model(samples, looping).is_valid()
  claim @model(samples, looping) == (old self).model(samples, looping).step()
  claim @model(samples, looping).is_valid()

  length = samples.size
  moved = Int(@fraction) + @speed.current()
  @speed.step()
  next = @sample + (moved >> 16)
  if next < length {
    (@sample, @fraction) = (next, u16.wrap(moved))
  } else if looping and length > 0 {
    (@sample, @fraction) = (next % length, u16.wrap(moved))
  } else {
    (@sample, @fraction) = (length, 0)
  }
}

// A sample in the low half and the next in the high half, which the compiler makes a single load.
inline fn pair_at(samples: [i16], at: Size) -> u32 {
  proved require at + 1 < samples.size
  claim i16.wrap(result) == samples[at] and i16.wrap(result >> 16) == samples[at + 1]

  u32(u16.wrap(samples[at])) | (u32(u16.wrap(samples[at + 1])) << 16)
}

spec fn pair_value(pair: u32, fraction: Int) -> Int {
  on_line(i16.wrap(pair), i16.wrap(pair >> 16), fraction)
}

inline fn between_pair(pair: u32, fraction: u16) -> i16 {
  claim result == pair_value(pair, fraction)

  between(i16.wrap(pair), i16.wrap(pair >> 16), fraction)
}

// The value that's some 65,536ths of the way from one sample to the next. A half is rounded up. The
// rise may need 33 bits, but only its low 32 affect a result that has 16.
inline fn between(first: i16, second: i16, fraction: u16) -> i16 {
  claim result == on_line(first, second, fraction)

  rise = (i32(second) - i32(first)) *% i32(fraction) +% 0x8000
  i16.wrap(i32(first) + (rise >> 16))
}
