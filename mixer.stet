// Mixes a game's sound effects into 16-bit stereo. Volume and position always glide, so changing
// them never clicks, and a mix that's too loud holds at the limit.

pub module

must only panic explicitly

import ./bus { Bus, capacity }
import ./ramp { Level, full }
import ./voice { Voice }

// A mono recording, made by `Sound(samples)`. Any number of voices can play it at once.
pub type Sound = voice.Sound

// A factor for a sound's samples, from silent at 0 to as recorded at 1.
pub type Volume = F64 where 0.0 <= it <= 1.0

// A position, from the left speaker at -1 to the right one at 1.
pub type Pan = F64 where -1.0 <= it <= 1.0

// Frames in a second. A frame is one sample for each speaker.
pub type SampleRate = u32 where it > 0

pub type Mixer { pub readonly sample_rate: SampleRate, voices: List<Voice> }

pub fn Mixer.new(sample_rate: SampleRate = 48_000) -> Mixer { Mixer { sample_rate, voices: [] } }

// Starts a sound at the next frame, gliding up from silence.
pub fn Mixer.play(
  edit self,
  sound: Sound,
  volume: Volume = 1.0,
  pan: Pan = 0.0,
  looping: Bool = false,
  fade_in: Duration = 0s,
) {
  started = Voice(sound, volume_level(volume), pan_level(pan), looping, @frames_in(fade_in))
  if not started.has_ended() { @voices.push(started) }
}

// The number of voices that are playing.
pub fn Mixer.voice_count(self) -> Size { @voices.size }

// Overwrites `out` with the next frames, each as a left sample and then a right one. It can be any
// even size, and the audio is the same however it's cut into blocks.
pub fn Mixer.mix(edit self, edit out: [i16]) {
  require out.size % 2 == 0
  claim never allocates

  for start in 0..out.size by 2 * capacity {
    end = min(start + 2 * capacity, out.size)
    var sum = Bus.silent()
    for edit playing in @voices { playing.add_to(edit sum, (end - start) / 2) }
    sum.write_to(edit out[start..end])
  }

  // This keeps the others in order, which decides the result when the sum saturates.
  @voices.retain(playing => not playing.has_ended())
}

// A time with more frames than an Int can count is as good as forever.
fn Mixer.frames_in(self, time: Duration) -> Int {
  max(time.micros(), 0).mul_div(@sample_rate, 1_000_000, :floor) else Int.max_value()
}

fn volume_level(volume: Volume) -> Level { nearest_level(volume) }

fn pan_level(pan: Pan) -> Level { nearest_level((pan + 1.0) / 2.0) }

fn nearest_level(fraction: F64) -> Level {
  i16((fraction * F64(full)).round().to_int(0, full) else panic("the fraction is from 0 to 1"))
}
