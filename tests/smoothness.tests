// Listens for clicks, both at changes and where one block meets the next.

import mixer { Mixer, Sound }
import ./helpers { constant, next_frames }
import ./moves { Call, Move, make }

// The volumes and positions are the extremes, since the widest glides come nearest to a click.
table Change  | call: Call {
  silence     | :set_volume(0.0)
  full_volume | :set_volume(1.0)
  far_left    | :set_pan(-1.0)
  far_right   | :set_pan(1.0)
  lower_pitch | :set_pitch(0.7)
  stop        | :stop
  pause       | :pause
  resume      | :resume
}

// Plays a loop through the moves and then to its stop, asking for at most `block` frames at a time.
fn record(samples: [i16], moves: [Move<Change>], block: Size) -> List<(i16, i16)> {
  var speakers = Mixer(), out = List<(i16, i16)>()
  voice = speakers.play(Sound(samples), looping: true)
  for move in moves {
    out += next_frames(edit speakers, move.frames_before, block)
    make(edit speakers, voice, move.choice.call, move.over)
  }

  speakers.stop(voice, over: 20ms)
  out += next_frames(edit speakers, 1100, block)
  out
}

// The sound is constant and as loud as can be, so all that changes is its gain. In a frame, a fade
// can move that by 128 and a pan by 256, and rounding adds a few more.
fn expect_no_jump(out: [(i16, i16)]) {
  for i in 1..out.size {
    expect (Int(out[i].0) - out[i - 1].0).abs() <= 390
    expect (Int(out[i].1) - out[i - 1].1).abs() <= 390
  }
}

test "no change moves a speaker by more than 1.2% in one frame" (moves: List<Move<Change>>) {
  out = record([i16.min_value(); 100], moves, 4096)
  expect out[0] == (0, 0) and out[out.size - 1] == (0, 0)
  expect_no_jump(out)
}

test "a sound that starts at its volume only glides from there" (
  early: List<Move<Change>>,
  later: List<Move<Change>>,
) {
  var speakers = Mixer(), out = List<(i16, i16)>()
  voice = speakers.play(constant(i16.min_value(), 256 * later.size + 300))
  for move in early { make(edit speakers, voice, move.choice.call, move.over) }
  for move in later {
    out += next_frames(edit speakers, move.frames_before)
    make(edit speakers, voice, move.choice.call, move.over)
  }

  out += next_frames(edit speakers, 300)
  expect out[0] == (-24_573, -24_573)
  expect_no_jump(out)
}

test "the size of the blocks doesn't change the audio" (moves: List<Move<Change>>, block: u8) {
  samples = List.filled_by(777, i => i16.wrap(i * 7919))
  expect record(samples, moves, Int(block) + 1) == record(samples, moves, 4096)
}
