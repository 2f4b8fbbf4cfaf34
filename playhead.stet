// Reads a recording at any speed, by drawing a straight line from each sample to the next.

must only panic explicitly

import ./speed { SpeedGlide }

// A place in a recording, and the speed that it's moving at.
pub data Playhead {
  sample: Size,
  fraction: u16,  // The 65,536ths of the way to the next sample.
  speed: SpeedGlide,
}

// Fills `values` with one value for each frame, and moves on. Those past the end are 0.
pub fn Playhead.read(edit self, samples: [i16], looping: Bool, edit values: [i16]) {
  for i in 0..values.size {
    values[i] = @value(samples, looping)
    @step(samples.size, looping)
  }
}

inline fn Playhead.value(self, samples: [i16], looping: Bool) -> i16 {
  if @sample + 1 < samples.size {
    between(samples[@sample], samples[@sample + 1], @fraction)
  } else if @sample < samples.size {
    between(samples[@sample], if looping { samples[0] } else { 0 }, @fraction)
  } else {
    0
  }
}

inline fn Playhead.step(edit self, length: Size, looping: Bool) {
  moved = Int(@fraction) + @speed.current()
  @speed.step()
  next = @sample + (moved >> 16)
  if next < length {
    (@sample, @fraction) = (next, u16.wrap(moved))
  } else if looping and length > 0 {
    (@sample, @fraction) = (next % length, u16.wrap(moved))
  } else {
    (@sample, @fraction) = (length, 0)
  }
}

// The value that's some 65,536ths of the way from one sample to the next. A half is rounded up.
inline fn between(first: i16, second: i16, fraction: u16) -> i16 {
  i16(first + (((Int(second) - first) * fraction + 0x8000) >> 16))
}
