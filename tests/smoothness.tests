// Listens for clicks, both at changes and where one block meets the next.

import mixer { Mixer, Sound, VoiceId }
import ./helpers { constant, next_frames }

type Change = silence | full_volume | far_left | far_right | lower_pitch | stop | pause | resume

// `over` is in tenths of a millisecond.
data Move { change: Change, over: u8, frames_before: u8 }

fn make(edit speakers: Mixer, voice: VoiceId, move: Move) {
  over = Int(move.over) * 100us
  match move.change {
    :silence => speakers.set_volume(voice, 0.0, over)
    :full_volume => speakers.set_volume(voice, 1.0, over)
    :far_left => speakers.set_pan(voice, -1.0, over)
    :far_right => speakers.set_pan(voice, 1.0, over)
    :lower_pitch => speakers.set_pitch(voice, 0.7, over)
    :stop => speakers.stop(voice, over)
    :pause => speakers.pause(voice, over)
    :resume => speakers.resume(voice, over)
  }
}

// Plays a loop through the moves and then to its stop, asking for at most `block` frames at a time.
fn record(samples: [i16], moves: [Move], block: Size) -> List<(i16, i16)> {
  var speakers = Mixer(), out = List<(i16, i16)>()
  voice = speakers.play(Sound(samples), looping: true)
  for move in moves {
    out += next_frames(edit speakers, move.frames_before, block)
    make(edit speakers, voice, move)
  }

  speakers.stop(voice, over: 20ms)
  out += next_frames(edit speakers, 1100, block)
  out
}

// The sound is constant and as loud as can be, so all that changes is its gain. In a frame, a fade
// can move that by 128 and a pan by 256, and rounding adds a few more.
fn expect_no_jump(out: [(i16, i16)]) {
  for i in 1..out.size {
    expect (Int(out[i].0) - out[i - 1].0).abs() <= 390
    expect (Int(out[i].1) - out[i - 1].1).abs() <= 390
  }
}

test "no change moves a speaker by more than 1.2% in one frame" (moves: List<Move>) {
  out = record([i16.min_value(); 100], moves, 4096)
  expect out[0] == (0, 0) and out[out.size - 1] == (0, 0)
  expect_no_jump(out)
}

test "a sound that starts at its volume only glides from there" (
  early: List<Move>,
  later: List<Move>,
) {
  var speakers = Mixer(), out = List<(i16, i16)>()
  voice = speakers.play(constant(i16.min_value(), 256 * later.size + 300))
  for move in early { make(edit speakers, voice, move) }
  for move in later {
    out += next_frames(edit speakers, move.frames_before)
    make(edit speakers, voice, move)
  }

  out += next_frames(edit speakers, 300)
  expect out[0] == (-24_573, -24_573)
  expect_no_jump(out)
}

test "the size of the blocks doesn't change the audio" (moves: List<Move>, block: u8) {
  samples = List.filled_by(777, i => i16.wrap(i * 7919))
  expect record(samples, moves, Int(block) + 1) == record(samples, moves, 4096)
}
