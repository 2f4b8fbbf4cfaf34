// Compares the package with the plain mixer on five minutes of fifty voices. The other tests run
// vector code a lane at a time, so this is built as a program, to try the real instructions.

import mixer { Mixer, Sound, VoiceId }
import random
import ./plain { PlainMixer }

const frames_per_ms = 48

type Game {
  real: Mixer = Mixer(1000 * frames_per_ms),
  plain: PlainMixer = PlainMixer(),
  ids: List<VoiceId> = [],
  // These are indexes of `ids`, which is how the plain mixer names voices.
  playing: List<Size> = [],
  rng: random.Rng = random.new(1),
}

// Most voices are quiet, so that the sum is only sometimes at its limit.
fn Game.any_volume(edit self) -> F64 { @rng.float().powi(6) }

fn Game.any_pan(edit self) -> F64 { 2.0 * @rng.float() - 1.0 }

fn Game.any_ms(edit self) -> Int {
  if @rng.chance(0.5) { 0 } else { @rng.below(3000) }
}

fn Game.start_voice(edit self) {
  var samples = List<i16>()
  for _ in 0..@rng.below(10_000) { samples.push(i16.wrap(@rng.next())) }
  (volume, pan, looping, ms) = (@any_volume(), @any_pan(), @rng.chance(0.5), @any_ms())
  @playing.push(@ids.size)
  @ids.push(@real.play(Sound(samples), volume, pan, looping, ms * 1ms))
  @plain.play(samples, volume, pan, looping, ms * frames_per_ms)
}

fn Game.change_voice(edit self) {
  at = @playing[@rng.below(@playing.size)]
  (volume, pan, ms) = (@any_volume(), @any_pan(), @any_ms())
  match @rng.below(9) {
    0 => {
      @real.stop(@ids[at], ms * 1ms)
      @plain.stop(at, ms * frames_per_ms)
    }
    1..=4 => {
      @real.set_volume(@ids[at], volume, ms * 1ms)
      @plain.set_volume(at, volume, ms * frames_per_ms)
    }
    else => {
      @real.set_pan(@ids[at], pan, ms * 1ms)
      @plain.set_pan(at, pan, ms * frames_per_ms)
    }
  }
}

fn main() -> u8 {
  var game = Game {}, done = 0, real_time = 0s, plain_time = 0s
  while done < 300_000 * frames_per_ms {
    game.playing.retain(at => game.plain.is_playing(at))
    while game.playing.size < 50 { game.start_voice() }
    game.change_voice()

    frames = game.rng.below(2500)
    var out = List.filled(2 * frames, i16(-1))
    start = Clock.monotonic()
    game.real.mix(edit out)
    middle = Clock.monotonic()
    expected = game.plain.mix(frames)
    real_time += middle - start
    plain_time += Clock.monotonic() - middle

    if out != expected {
      Log.line("the mixers differ in the block that starts at frame {done}")
      return 1
    }

    done += frames
  }

  Console.print("The mixers agree. The package took {real_time}, and the plain one {plain_time}.")
  0
}
