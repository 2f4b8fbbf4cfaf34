// The package and the plain mixer side by side, so that a test can make each call on both.

import mixer { Mixer, SampleRate, Sound, VoiceId }
import ./plain { PlainMixer }

// Times are in milliseconds. A voice is named by its index in `ids`, as in the plain mixer.
pub type Pair {
  pub real: Mixer,
  pub plain: PlainMixer,
  pub readonly ids: List<VoiceId> = [],
  frames_per_ms: u32,
}

pub fn Pair.new(frames_per_ms: u32, tag: Int = 0) -> Pair {
  rate = 1000 * frames_per_ms
  Pair { real: Mixer(rate, tag), plain: PlainMixer(rate), frames_per_ms }
}

pub fn Pair.play(
  edit self,
  samples: [i16],
  volume: F64,
  pan: F64,
  looping: Bool,
  fade_ms: Int,
  pitch: F64,
  rate: SampleRate?,
) {
  @ids.push(@real.play(Sound(samples, rate), volume, pan, looping, fade_ms * 1ms, pitch))
  fade_frames: Int? = if fade_ms > 0 { fade_ms * @frames_per_ms } else { none }
  @plain.play(samples, volume, pan, looping, fade_frames, pitch, rate)
}

pub fn Pair.set_volume(edit self, at: Size, volume: F64, ms: Int) {
  @real.set_volume(@ids[at], volume, ms * 1ms)
  @plain.set_volume(at, volume, ms * @frames_per_ms)
}

pub fn Pair.set_pan(edit self, at: Size, pan: F64, ms: Int) {
  @real.set_pan(@ids[at], pan, ms * 1ms)
  @plain.set_pan(at, pan, ms * @frames_per_ms)
}

pub fn Pair.set_pitch(edit self, at: Size, pitch: F64, ms: Int) {
  @real.set_pitch(@ids[at], pitch, ms * 1ms)
  @plain.set_pitch(at, pitch, ms * @frames_per_ms)
}

pub fn Pair.stop(edit self, at: Size, ms: Int) {
  @real.stop(@ids[at], ms * 1ms)
  @plain.stop(at, ms * @frames_per_ms)
}

pub fn Pair.stop_all(edit self, ms: Int) {
  @real.stop_all(ms * 1ms)
  for at in 0..@ids.size { @plain.stop(at, ms * @frames_per_ms) }
}

pub fn Pair.pause(edit self, at: Size, ms: Int) {
  @real.pause(@ids[at], ms * 1ms)
  @plain.pause(at, ms * @frames_per_ms)
}

pub fn Pair.resume(edit self, at: Size, ms: Int) {
  @real.resume(@ids[at], ms * 1ms)
  @plain.resume(at, ms * @frames_per_ms)
}

pub fn Pair.pause_all(edit self, ms: Int) {
  @real.pause_all(ms * 1ms)
  @plain.pause_all(ms * @frames_per_ms)
}

pub fn Pair.resume_all(edit self, ms: Int) {
  @real.resume_all(ms * 1ms)
  @plain.resume_all(ms * @frames_per_ms)
}
