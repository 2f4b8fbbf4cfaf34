// Mixes five minutes in one block and in short ones, and compares the audio and the times. Each
// load's voices end early, so one block is far slower if it goes on working on them.

import mixer { Mixer, Sound }

const frames = 14_400_000
const short_block = 480

// A load's loops are all stopped after one short block.
table Load      | voices: Size | samples: Size | rate: mixer.SampleRate? | looping: Bool {
  other_rate    | 200          | 4410          | 44_100                  | false
  stopped_loops | 200          | 4410          | 44_100                  | true
  own_rate      | 5000         | 4800          | none                    | false
}

fn started(load: Load) -> Mixer {
  var speakers = Mixer()
  sound = Sound(List.filled_by(load.samples, i => i16.wrap(7919 * i) / 256), load.rate)
  for _ in 0..load.voices { _ = speakers.play(sound, pan: -1.0, looping: load.looping) }
  if load.looping {
    var first = [i16(0); 2 * short_block]
    speakers.mix(edit first)
    speakers.stop_all()
  }

  speakers
}

// Takes the best of three tries, since the machine may be busy.
fn time_to_fill(edit out: [i16], load: Load, block: Size) -> Duration {
  var best = 1h
  for _ in 0..3 {
    var speakers = started(load)
    start = Clock.monotonic()
    for at in 0..out.size by 2 * block { speakers.mix(edit out[at..at + 2 * block]) }
    best = min(best, Clock.monotonic() - start)
  }

  best
}

fn main() -> u8 {
  var whole = List.filled(2 * frames, i16(-1)), pieces = List.filled(2 * frames, i16(1))
  var status: u8 = 0
  for load in Load.all {
    long = time_to_fill(edit whole, load, frames)
    short = time_to_fill(edit pieces, load, short_block)
    Console.print("{load.name}: {long.ms()} ms in one block, and {short.ms()} ms in short ones.")
    if whole != pieces or whole.all(sample => sample == 0) {
      Log.line("{load.name}: the audio differs, or is silent")
      status = 1
    }

    if long > 2 * short + 200ms {
      Log.line("{load.name}: one block is too slow")
      status = 1
    }
  }

  status
}
