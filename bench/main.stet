// Times the mixer on a busy game's audio. It prints what it heard, which a change to the mixer
// mustn't alter, and logs the times.

import cli
import mixer { Mixer }
import ./game { Game, Pitches, sample_rate, updates_per_second }

// Mixes a stretch of a busy game's audio at each of four block sizes.
data Options {
  rounds: u16 = 5,             // how many times to go through the four sizes
  seconds: u16 = 300,          // the length of each stretch
  pitches: Pitches = :normal,  // whether the voices are pitched
}

Options is cli.Cli {
  rounds as "--rounds N", seconds as "--seconds N", pitches as "--pitches"
}

const block_sizes = [128, 256, 480, 1024]
const frames_per_update = sample_rate / updates_per_second

data Heard { checksum: u32 = 0, voices: Int = 0, most_voices: Int = 0, seconds: Int = 0 }

simd fn sum_of(block: [i16]) -> i16 {
  var sum: i16 = 0
  for sample in block { sum = sum +% sample }
  sum
}

fn run_stretch(
  edit game: Game,
  edit speakers: Mixer,
  frames: Size,
  seconds: u16,
  edit heard: Heard,
) {
  var block = List.filled(2 * frames, i16(0)), mixed = 0
  for update in 1..=Int(seconds) * updates_per_second {
    game.update(edit speakers)
    while mixed < update * frames_per_update {
      speakers.mix(edit block)
      heard.checksum = heard.checksum *% 31 +% u32.wrap(sum_of(block))
      mixed += frames
    }

    if update % updates_per_second == 0 {
      heard.voices += speakers.voice_count()
      heard.most_voices = max(heard.most_voices, speakers.voice_count())
      heard.seconds += 1
    }
  }
}

fn main() -> u8 {
  options = cli.read<Options>("bench") catch e { return cli.report(e) }
  var game = Game(options.pitches), speakers = Mixer(sample_rate), heard = Heard {}
  var best = [Duration.from_seconds(Int.max_value()); 4]
  for _ in 0..options.rounds {
    for i, frames in block_sizes {
      start = Clock.monotonic()
      run_stretch(edit game, edit speakers, frames, options.seconds, edit heard)
      best[i] = min(best[i], Clock.monotonic() - start)
    }
  }

  voices = (F64(heard.voices) / F64(heard.seconds)).to_fixed(1)
  Console.print(
    "{voices} voices on average, {heard.most_voices} at most, checksum {heard.checksum}"
  )
  for i, frames in block_sizes {
    Log.line("the best stretch in blocks of {frames} took {best[i].ms()} ms")
  }

  0
}
