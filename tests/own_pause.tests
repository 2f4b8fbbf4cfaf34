// Tries to wake a radio that was paused by its id, with any calls but resuming it by that id.

import mixer { Mixer, Sound, VoiceId }
import ./helpers { next_frames }

type Who = radio | other

type Call =
  | pause_all
  | resume_all
  | resume_other
  | pause(Who)
  | set_volume(Who, mixer.Volume)
  | set_pitch(Who, mixer.Pitch)
  | play
  | mix(frames: u8)

// `over` is in tenths of a millisecond.
data Move { call: Call, over: u8 }

// `ids` has one for each `Who`. Returns the frames that were mixed.
fn make(edit speakers: Mixer, ids: [VoiceId; 2], moves: [Move]) -> List<(i16, i16)> {
  var out = List<(i16, i16)>()
  for move in moves {
    over = Int(move.over) * 100us
    match move.call {
      :pause_all => speakers.pause_all(over)
      :resume_all => speakers.resume_all(over)
      :resume_other => speakers.resume(ids[Int(Who.other)], over)
      :pause(who) => speakers.pause(ids[Int(who)], over)
      :set_volume(who, volume) => speakers.set_volume(ids[Int(who)], volume, over)
      :set_pitch(who, pitch) => speakers.set_pitch(ids[Int(who)], pitch, over)
      :play => _ = speakers.play(Sound([1000]), pan: 1.0)
      :mix(frames) => out += next_frames(edit speakers, frames)
    }
  }

  out
}

// Only the radio is on the left.
test "a voice that's paused by its id stays held, whatever else is called" (
  before: List<Move>,
  after: List<Move>,
) {
  var speakers = Mixer()
  radio = speakers.play(Sound([20_000]), pan: -1.0, looping: true)
  ids = [radio, speakers.play(Sound([1000]), pan: 1.0, looping: true)]
  _ = make(edit speakers, ids, before)
  speakers.pause(radio)
  _ = next_frames(edit speakers, 1300)  // No fade here is longer.

  out = make(edit speakers, ids, after) + next_frames(edit speakers, 300)
  expect out.all(frame => frame.0 == 0) and speakers.is_playing(radio)
}
