// Makes the same calls on the package and on the plain mixer, and compares every sample.

import mixer { Mixer, Sound, VoiceId }
import random
import ./pair { Pair }
import ./plain { PlainMixer }

type Percent = Int where 0 <= it <= 100
type Frames = Int where 0 <= it <= 1100

// A pitch, in thousandths.
type Pitch = Int where 125 <= it <= 8000

// On a mixer at 1,000, these reach both limits of speed.
type Rate = u32 where 1 <= it <= 50_000

// A step's `pick` chooses among all the voices so far, including those that have ended.
type Step =
  | play(length: Frames, volume: Percent, pan: Percent, looping: Bool, fade: Frames)
  | play_pitched(length: Frames, volume: Percent, looping: Bool, fade: Frames, pitch: Pitch)
  | play_at_rate(length: Frames, looping: Bool, pitch: Pitch, rate: Rate)
  | set_volume(pick: u8, volume: Percent, over: Frames)
  | set_pan(pick: u8, pan: Percent, over: Frames)
  | set_pitch(pick: u8, pitch: Pitch, over: Frames)
  | stop(pick: u8, over: Frames)
  | stop_all(over: Frames)
  | pause(pick: u8, over: Frames)
  | resume(pick: u8, over: Frames)
  | pause_all(over: Frames)
  | resume_all(over: Frames)
  | mix(Frames)

// In these games, a millisecond is one frame.
type Game { pair: Pair = Pair(frames_per_ms: 1), rng: random.Rng }

fn volume_of(percent: Percent) -> F64 { F64(percent) / 100.0 }

fn pan_of(percent: Percent) -> F64 { F64(percent) / 50.0 - 1.0 }

fn pitch_of(thousandths: Pitch) -> F64 { F64(thousandths) / 1000.0 }

fn Game.picked(self, pick: u8) -> Size? {
  if @pair.ids.is_empty() { none } else { @pair.ids.size - 1 - Int(pick) % @pair.ids.size }
}

fn Game.play(
  edit self,
  length: Size,
  volume: F64,
  pan: F64,
  looping: Bool,
  fade: Frames,
  pitch: F64 = 1.0,
  rate: Rate? = none,
) {
  var samples = List<i16>()
  for _ in 0..length { samples.push(i16.wrap(@rng.next())) }
  @pair.play(samples, volume, pan, looping, fade, pitch, rate)
}

fn Game.run(edit self, step: Step) {
  match step {
    :play(length, volume, pan, looping, fade) => {
      @play(length, volume_of(volume), pan_of(pan), looping, fade)
    }
    :play_pitched(length, volume, looping, fade, pitch) => {
      @play(length, volume_of(volume), 0.3, looping, fade, pitch_of(pitch))
    }
    :play_at_rate(length, looping, pitch, rate) => {
      @play(length, 0.2, -0.4, looping, 0, pitch_of(pitch), rate)
    }
    :set_volume(pick, volume, over) => if @picked(pick) is some(at) {
      @pair.set_volume(at, volume_of(volume), over)
    }
    :set_pan(pick, pan, over) => if @picked(pick) is some(at) {
      @pair.set_pan(at, pan_of(pan), over)
    }
    :set_pitch(pick, pitch, over) => if @picked(pick) is some(at) {
      @pair.set_pitch(at, pitch_of(pitch), over)
    }
    :stop(pick, over) => if @picked(pick) is some(at) { @pair.stop(at, over) }
    :stop_all(over) => @pair.stop_all(over)
    :pause(pick, over) => if @picked(pick) is some(at) { @pair.pause(at, over) }
    :resume(pick, over) => if @picked(pick) is some(at) { @pair.resume(at, over) }
    :pause_all(over) => @pair.pause_all(over)
    :resume_all(over) => @pair.resume_all(over)
    :mix(frames) => {
      var out = List.filled(2 * frames, i16(-1))
      @pair.real.mix(edit out)
      expect out == @pair.plain.mix(frames)
    }
  }

  expect @pair.real.voice_count() == @pair.plain.voice_count()
  for at, id in @pair.ids {
    expect @pair.real.is_playing(id) == @pair.plain.is_playing(at)
  }
}

test "any calls give the plain mixer's output" (steps: List<Step>, tag: Int) {
  var game = Game { pair: Pair(frames_per_ms: 1, tag: tag), rng: random.new(1) }
  for step in steps { game.run(step) }
  game.run(:mix(300))
}

fn Game.random_change(edit self) -> Step {
  pick = u8(@rng.below(50))
  percent = @rng.below(101)
  over = @rng.below(1101)
  match @rng.below(7) {
    0 => :stop(pick, over)
    1 | 2 => :set_volume(pick, percent, over)
    3 | 4 => :set_pitch(pick, @rng.between(125, 2000), over)
    else => :set_pan(pick, percent, over)
  }
}

// Generated lists of steps seldom have many voices at once, and these are loud enough to saturate.
test "fifty busy voices give the plain mixer's output" {
  var game = Game { rng: random.new(each(1, 2, 3)) }
  for _ in 0..30 {
    while game.pair.real.voice_count() < 50 {
      game.run(
        :play(
          game.rng.below(1101),
          game.rng.below(101),
          game.rng.below(101),
          game.rng.chance(0.5),
          0,
        )
      )
    }

    for _ in 0..10 { game.run(game.random_change()) }
    game.run(:mix(game.rng.below(200)))
  }

  game.run(:mix(1100))
}

// The mixer restarts its clock every 32,768 frames or so.
test "glides, loops and stops carry on while the mixer's clock restarts" {
  var game = Game { rng: random.new(1) }
  game.run(:play(777, 50, 20, true, 0))
  for _ in 0..29 { game.run(:mix(1100)) }
  game.run(:play(1100, 30, 90, false, 1100))
  game.run(:play(each(0, 5, 800), 60, 50, false, 0))
  game.run(:play(3, 20, 50, true, 0))
  game.run(:set_pan(3, 100, 1050))
  game.run(:mix(each(300, 740)))
  game.run(:stop(0, 900))
  for _ in 0..3 { game.run(:mix(500)) }
}

test "sounds that end at or near the edge of a block give the plain mixer's output" {
  var game = Game { rng: random.new(1) }
  block = each(31, 32, 33, 128, 129)
  for length in [1, 31, 32, 33, 127, 128, 129, 256, 257] {
    for looping in [false, true] { game.run(:play(length, 20, 30, looping, 0)) }
  }

  for _ in 0..400 by block { game.run(:mix(block)) }
}

// The mixer guesses where a voice is from its id, and voices that are 512 apart share a guess.
test "an id reaches its own voice among more than a thousand" {
  var speakers = Mixer(1000), plain = PlainMixer(1000), ids = List<VoiceId>(), out = [i16(0); 64]
  for at in 0..1100 {
    samples = [i16(at); 20]
    ids.push(speakers.play(Sound(samples), looping: at % 3 == 0))
    plain.play(samples, 1.0, 0.0, at % 3 == 0, none)
  }

  for first in [0, 1, 3] {
    for at in first..1100 by 32 {
      speakers.set_pan(ids[at], 1.0)
      plain.set_pan(at, 1.0, 0)
    }

    speakers.mix(edit out)
    expect out[..] == plain.mix(32)
    for at, id in ids { expect speakers.is_playing(id) == plain.is_playing(at) }
  }
}

// The mixer adds voices in groups of 64, for at most 1,024 frames at a time.
test "more voices than a group give the plain mixer's output" {
  var game = Game { rng: random.new(1) }
  for _ in 0..each(64, 65, 130) {
    game.run(
      :play(game.rng.below(1101), game.rng.below(40), game.rng.below(101), game.rng.chance(0.7), 0)
    )
  }

  for frames in [20, 1100, 150] { game.run(:mix(frames)) }
}

test "pitched sounds that end at or near the edge of a block give the plain mixer's output" {
  var game = Game { rng: random.new(1) }
  (block, pitch) = (each(1, 32, 33, 128, 129), each(125, 500, 999, 2000, 8000))
  for length in [1, 2, 16, 17, 63, 64, 65, 128, 129, 255, 256, 257, 258, 1024, 1025] {
    for looping in [false, true] { game.run(:play_pitched(length, 10, looping, 0, pitch)) }
  }

  for _ in 0..400 by block { game.run(:mix(block)) }
}

// It's back on a whole sample after the first of these glides, and between two after the second.
test "a voice goes from pitch 1 and back to it, while the mixer's clock restarts" {
  var game = Game { rng: random.new(1) }
  game.run(:play(777, 50, 20, true, 0))
  for _ in 0..29 { game.run(:mix(1100)) }
  game.run(:set_pitch(0, each(2000, 1234), 0))
  game.run(:mix(each(300, 740)))
  game.run(:set_pitch(0, 1000, 0))
  game.run(:play_at_rate(1100, false, 900, 441))
  for _ in 0..10 { game.run(:mix(100)) }
}

test "a glide between the limits of speed gives the plain mixer's output" {
  var game = Game { rng: random.new(1) }
  rate: Rate = each(10, 1000, 50_000)
  length = each(1, 3, 1100)
  for looping in [false, true] {
    game.run(:play_at_rate(length, looping, 125, rate))
    game.run(:set_pitch(0, 8000, 0))
  }

  game.run(:mix(300))
  game.run(:set_pitch(0, 125, 333))
  game.run(:mix(400))
}

test "any three calls on a voice that's pausing or held give the plain mixer's output" {
  calls: List<Step> = [
    :pause(0, 0),
    :pause(0, 600),
    :pause_all(100),
    :resume(0, 300),
    :resume_all(200),
    :stop(0, 0),
    :stop(0, 500),
    :set_volume(0, 0, 0),
    :set_volume(0, 40, 400),
    :set_pitch(0, 1300, 350),
  ]

  var game = Game { rng: random.new(1) }
  game.run(:play(1100, 90, 30, false, 0))
  game.run(if each(false, true) { :pause_all(400) } else { :pause(0, 400) })
  game.run(:mix(each(30, 410)))
  for _ in 0..3 {
    game.run(calls[each(0..calls.size)])
    game.run(:mix(40))
  }

  game.run(:mix(300))
  game.run(:resume(0, 0))
  game.run(:mix(300))
}

test "a voice is paused, held and resumed while the mixer's clock restarts" {
  var game = Game { rng: random.new(1) }
  game.run(:play_pitched(each(3, 777), 50, true, 0, each(1000, 1234)))
  for _ in 0..29 { game.run(:mix(1100)) }
  game.run(:pause(0, each(0, 1100)))
  game.run(:set_pan(0, 0, 1100))
  game.run(:mix(each(700, 1100)))
  game.run(:resume(0, 500))
  game.run(:mix(700))
}

test "a busy crowd that's paused and resumed gives the plain mixer's output" {
  var game = Game { rng: random.new(each(1, 2, 3)) }
  for round in 0..12 {
    while game.pair.real.voice_count() < 70 {
      game.run(:play(game.rng.below(1101), game.rng.below(60), 40, game.rng.chance(0.7), 0))
    }

    over = game.rng.below(500)
    game.run(if round % 3 == 2 { :resume_all(over) } else { :pause_all(over) })
    for _ in 0..20 { game.run(game.random_change()) }
    game.run(:mix(game.rng.below(500)))
  }
}

// After 100 frames, a glide of 400 ties with a new one of 300.
test "asking twice for one level gives the plain mixer's output" {
  var game = Game { rng: random.new(1) }
  game.run(:play(777, 80, 30, true, 400))
  percent = each(0, 80)
  for over in [each(0, 400), each(0, 299, 300, 301, 1100)] {
    game.run(:set_volume(0, percent, over))
    game.run(:set_pan(0, percent, over))
    game.run(:set_pitch(0, 1000 + percent, over))
    game.run(:mix(100))
  }

  game.run(:mix(1100))
}
