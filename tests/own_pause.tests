// Tries to wake a radio that was paused by its id, with any calls but resuming it by that id.

import mixer { Mixer, Sound, VoiceId }
import ./helpers { next_frames }
import ./moves { Call, Move, make }

// A newcomer is a short sound that's played just before the call.
type Who = radio | other | newcomer
type Moves = List<Move<(Who, Call)>>

// The radio has to go on playing, and be alone on the left, and only a resume by its id may wake
// it.
fn is_allowed(who: Who, call: Call) -> Bool {
  call is not :set_pan(_) and not (who is :radio and call is :stop | :resume)
}

// Returns the frames that were mixed.
fn run(edit speakers: Mixer, radio: VoiceId, other: VoiceId, moves: Moves) -> List<(i16, i16)> {
  var out = List<(i16, i16)>()
  for move in moves {
    out += next_frames(edit speakers, move.frames_before)
    (who, call) = move.choice
    voice = match who {
      :radio => radio
      :other => other
      :newcomer => speakers.play(Sound([1000]), pan: 1.0)
    }

    if is_allowed(who, call) { make(edit speakers, voice, call, move.over) }
  }

  out
}

test "a voice that's paused by its id stays held, whatever else is called" (
  before: Moves,
  after: Moves,
) {
  var speakers = Mixer()
  radio = speakers.play(Sound([20_000]), pan: -1.0, looping: true)
  other = speakers.play(Sound([1000]), pan: 1.0, looping: true)
  _ = run(edit speakers, radio, other, before)
  speakers.pause(radio)
  _ = next_frames(edit speakers, 1300)  // No fade here is longer.

  out = run(edit speakers, radio, other, after) + next_frames(edit speakers, 300)
  expect out.all(frame => frame.0 == 0) and speakers.is_playing(radio)
}
