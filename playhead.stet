// Reads a recording at any speed, by drawing a straight line from each sample to the next.

must only panic explicitly

import ./model
import ./speed { Speed, SpeedGlide }

// The frames in the largest bus.
const longest_read = 128

// A place in a recording, and the speed that it's moving at.
pub data Playhead {
  sample: Size,
  fraction: u16,  // The 65,536ths of the way to the next sample.
  speed: SpeedGlide,
}

// Fills `values` with one value for each frame, and moves on. Those past the end are 0.
pub fn Playhead.read(edit self, samples: [i16], looping: Bool, edit values: [i16]) {
  require values.size <= longest_read

  top = @speed.highest()
  reach = @reach(values.size, top)

  // The processor's own reading ahead comes too late, so this asks for the next read's samples.
  for quarter in 1..=4 { samples.prefetch(@sample + reach + reach * quarter / 4) }

  if @sample + reach >= samples.size {
    @read_any(samples, looping, edit values)
  } else if @speed.is_resting() {
    @read_steady(samples[@sample..], top, edit values)
  } else {
    @read_gliding(samples[@sample..], top, edit values)
  }
}

// The distance from this sample to the one that will be next, after some frames at a steady speed.
inline fn Playhead.reach(self, frames: Size, stride: Speed) -> Int {
  require frames <= longest_read

  ((@fraction + frames * stride) >> 16) + 1
}

// `ahead` is the rest of the recording. Its samples have to be fetched one frame at a time, but the
// arithmetic is vector code.
simd fn Playhead.read_steady(edit self, ahead: [i16], stride: Speed, edit values: [i16]) {
  require values.size <= longest_read, @reach(values.size, stride) < ahead.size
  proved require @speed.is_resting() and stride == @speed.target

  var pairs = [u32(0); longest_read], moved = Int(@fraction)
  for i in 0..values.size {
    invariant moved == @fraction + i * stride

    pairs[i] = pair_at(ahead, moved >> 16)
    moved += stride
  }

  for i in 0..values.size {
    values[i] = between_pair(pairs[i], u16.wrap(u32(@fraction) + u32(i) * stride))
  }

  (@sample, @fraction) = (@sample + (moved >> 16), u16.wrap(moved))
}

// The same, for a speed that's gliding and is never above `top`.
simd fn Playhead.read_gliding(edit self, ahead: [i16], top: Speed, edit values: [i16]) {
  require values.size <= longest_read, @reach(values.size, top) < ahead.size
  require @speed.highest() <= top

  var pairs = [u32(0); longest_read], fractions = [u16(0); longest_read]
  var moved = Int(@fraction), glide = @speed
  for i in 0..values.size {
    invariant glide.highest() <= top
    invariant 0 <= moved <= @fraction + i * top

    (pairs[i], fractions[i]) = (pair_at(ahead, moved >> 16), u16.wrap(moved))
    moved += glide.current()
    glide.step()
  }

  for i in 0..values.size { values[i] = between_pair(pairs[i], fractions[i]) }
  (@sample, @fraction, @speed) = (@sample + (moved >> 16), u16.wrap(moved), glide)
}

// Looks for the end of the recording at every frame.
fn Playhead.read_any(edit self, samples: [i16], looping: Bool, edit values: [i16]) {
  for i in 0..values.size {
    values[i] = @value(samples, looping)
    @step(samples.size, looping)
  }
}

inline fn Playhead.value(self, samples: [i16], looping: Bool) -> i16 {
  if @sample + 1 < samples.size {
    between(samples[@sample], samples[@sample + 1], @fraction)
  } else if @sample < samples.size {
    between(samples[@sample], if looping { samples[0] } else { 0 }, @fraction)
  } else {
    0
  }
}

inline fn Playhead.step(edit self, length: Size, looping: Bool) {
  moved = Int(@fraction) + @speed.current()
  @speed.step()
  next = @sample + (moved >> 16)
  if next < length {
    (@sample, @fraction) = (next, u16.wrap(moved))
  } else if looping and length > 0 {
    (@sample, @fraction) = (next % length, u16.wrap(moved))
  } else {
    (@sample, @fraction) = (length, 0)
  }
}

// A sample in the low half and the next in the high half, which the compiler makes a single load.
inline fn pair_at(samples: [i16], at: Size) -> u32 {
  proved require at + 1 < samples.size

  u32(u16.wrap(samples[at])) | (u32(u16.wrap(samples[at + 1])) << 16)
}

inline fn between_pair(pair: u32, fraction: u16) -> i16 {
  between(i16.wrap(pair), i16.wrap(pair >> 16), fraction)
}

// The value that's some 65,536ths of the way from one sample to the next. A half is rounded up. The
// rise may need 33 bits, but only its low 32 affect a result that has 16.
inline fn between(first: i16, second: i16, fraction: u16) -> i16 {
  claim result == model.on_line(first, second, fraction)

  rise = (i32(second) - i32(first)) *% i32(fraction) +% 0x8000
  i16.wrap(i32(first) + (rise >> 16))
}
