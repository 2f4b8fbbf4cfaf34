// Calls on a mixer as data, so that a test can have them generated.

import mixer { Mixer, Pan, Pitch, VoiceId, Volume }

pub type Call =
  | set_volume(Volume)
  | set_pan(Pan)
  | set_pitch(Pitch)
  | stop
  | pause
  | resume
  | pause_all
  | resume_all

// A test mixes `frames_before`, and then makes the call that it takes `choice` to mean. `over` is
// in tenths of a millisecond.
pub data Move<Choice> { choice: Choice, over: u8, frames_before: u8 }

pub fn make(edit speakers: Mixer, voice: VoiceId, call: Call, tenths_of_ms: u8) {
  over = Int(tenths_of_ms) * 100us
  match call {
    :set_volume(volume) => speakers.set_volume(voice, volume, over)
    :set_pan(pan) => speakers.set_pan(voice, pan, over)
    :set_pitch(pitch) => speakers.set_pitch(voice, pitch, over)
    :stop => speakers.stop(voice, over)
    :pause => speakers.pause(voice, over)
    :resume => speakers.resume(voice, over)
    :pause_all => speakers.pause_all(over)
    :resume_all => speakers.resume_all(over)
  }
}
