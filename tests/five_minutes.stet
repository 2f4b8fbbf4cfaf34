// Compares the package with the plain mixer on five minutes of fifty voices, and on some shorter
// loads. The other tests run vector code a lane at a time, and the proofs are about the source, so
// this is built as a program, to try the real instructions.

import mixer
import random
import ./pair { Pair }

const frames_per_ms = 48
const rates: List<mixer.SampleRate> = [100, 22_050, 44_100, 96_000, 3_000_000]

// A crowd is mixed in several groups, a short loop repeats within a bus, and a small block has a
// bus of one row. Each of those has its own vector code. In a pitched load, most voices have a
// pitch or a rate. In one with pauses, voices are paused and resumed as they play.
table Load | seconds: Int | voices: Size | longest_sound: Size | largest_block: Size | pitched: Bool
    | pauses: Bool {
  busy          | 300 | 50  | 10_000 | 2500 | false | false
  crowd         | 10  | 200 | 10_000 | 2500 | false | false
  short_loops   | 10  | 50  | 150    | 300  | false | false
  small_blocks  | 5   | 70  | 1000   | 40   | false | false
  pitched_busy  | 60  | 50  | 10_000 | 2500 | true  | false
  pitched_loops | 10  | 50  | 150    | 300  | true  | false
  pitched_small | 5   | 70  | 1000   | 40   | true  | false
  pausing_busy  | 30  | 50  | 10_000 | 2500 | false | true
  pausing_small | 5   | 70  | 1000   | 150  | true  | true
}

type Game {
  load: Load,
  pair: Pair = Pair(frames_per_ms),
  playing: List<Size> = [],  // Indexes of the pair's ids.
  rng: random.Rng = random.new(1),
}

// Most voices are quiet, so that the sum is only sometimes at its limit.
fn Game.any_volume(edit self) -> F64 { @rng.float().powi(6) }

fn Game.any_pan(edit self) -> F64 { 2.0 * @rng.float() - 1.0 }

fn Game.any_pitch(edit self) -> F64 {
  if @load.pitched and @rng.chance(0.8) { 0.125 + 7.875 * @rng.float().powi(3) } else { 1.0 }
}

fn Game.any_rate(edit self) -> mixer.SampleRate? {
  if @load.pitched and @rng.chance(0.5) { rates[@rng.below(rates.size)] } else { none }
}

fn Game.any_ms(edit self) -> Int {
  if @rng.chance(0.5) { 0 } else { @rng.below(3000) }
}

fn Game.start_voice(edit self) {
  var samples = List<i16>()
  for _ in 0..@rng.below(@load.longest_sound) { samples.push(i16.wrap(@rng.next())) }
  (volume, pan, looping, ms) = (@any_volume(), @any_pan(), @rng.chance(0.5), @any_ms())
  (pitch, rate) = (@any_pitch(), @any_rate())
  @playing.push(@pair.ids.size)
  @pair.play(samples, volume, pan, looping, ms, pitch, rate)
}

fn Game.change_voice(edit self) {
  at = @playing[@rng.below(@playing.size)]
  (volume, pan, ms) = (@any_volume(), @any_pan(), @any_ms())
  match @rng.below(if @load.pitched { 15 } else { 9 }) {
    0 => @pair.stop(at, ms)
    1..=4 => @pair.set_volume(at, volume, ms)
    9..=14 => @pair.set_pitch(at, @any_pitch(), ms)
    else => @pair.set_pan(at, pan, ms)
  }
}

fn Game.pause_or_resume(edit self) {
  (at, ms) = (@playing[@rng.below(@playing.size)], @any_ms())
  match @rng.below(100) {
    0 => @pair.pause_all(ms)
    1..=5 => @pair.resume_all(ms)
    6..=52 => @pair.pause(at, ms)
    else => @pair.resume(at, ms)
  }
}

fn agrees(load: Load) -> Bool {
  var game = Game { load }, done = 0, real_time = 0s, plain_time = 0s
  while done < load.seconds * 1000 * frames_per_ms {
    game.playing.retain(at => game.pair.plain.is_playing(at))
    while game.playing.size < load.voices { game.start_voice() }
    game.change_voice()
    if load.pauses { game.pause_or_resume() }

    frames = game.rng.below(load.largest_block)
    var out = List.filled(2 * frames, i16(-1))
    start = Clock.monotonic()
    game.pair.real.mix(edit out)
    middle = Clock.monotonic()
    expected = game.pair.plain.mix(frames)
    real_time += middle - start
    plain_time += Clock.monotonic() - middle

    if out != expected {
      Log.line("{load.name}: the mixers differ in the block that starts at frame {done}")
      return false
    }

    done += frames
  }

  Console.print("{load.name}: they agree, in {real_time} and {plain_time} for the plain one.")
  true
}

fn main() -> u8 {
  if Load.all.all(load => agrees(load)) { 0 } else { 1 }
}
