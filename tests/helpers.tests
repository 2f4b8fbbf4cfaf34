// The sounds that the tests play, and their ways of listening to a mixer.

import mixer { Mixer, SampleRate, Sound, VoiceId }

// The output of a constant sound shows its gain.
pub fn constant(sample: i16, frames: Size = 100) -> Sound { Sound(List.filled(frames, sample)) }

pub fn flat() -> Sound { constant(20_000, 144_000) }

// The output of this one shows its place, since each sample is four times its index.
pub fn rising(rate: SampleRate? = none) -> Sound {
  Sound(List.filled_by(1000, i => i16(4 * i)), rate)
}

// Mixes the frames as one block, unless it's given the most frames that a block may have.
pub fn next_frames(edit speakers: Mixer, frames: Size, block: Size? = none) -> List<(i16, i16)> {
  var out = List.filled(2 * frames, i16(-1))
  if block is some(most) {
    for done in 0..frames by most {
      speakers.mix(edit out[2 * done..2 * min(done + most, frames)])
    }
  } else {
    speakers.mix(edit out)
  }

  List.filled_by(frames, i => (out[2 * i], out[2 * i + 1]))
}

// The left speaker's next samples, when the right one should be silent.
pub fn next_on_left(edit speakers: Mixer, frames: Size, block: Size? = none) -> List<i16> {
  out = next_frames(edit speakers, frames, block)
  expect out.all(frame => frame.1 == 0)
  out.map(frame => frame.0)
}

// Returns the left speaker's next samples, the last of which has to be the voice's last.
pub fn play_out(edit speakers: Mixer, voice: VoiceId, frames: Size) -> List<i16> {
  most = next_on_left(edit speakers, frames - 1)
  expect speakers.is_playing(voice)
  last = next_on_left(edit speakers, 1)
  expect not speakers.is_playing(voice) and next_on_left(edit speakers, 1) == [0]
  most + last
}
