// Mixes a made-up battle, reports how long that took, and can save it as a WAV file.

import cli
import io
import mixer { Mixer }
import ./effects { sample_rate }
import ./scene { Scene, ticks_per_second }

// Mixes a made-up battle, with about fifty sounds playing at once.
data Options {
  seconds: Seconds = 300,  // how much audio to mix
  out: cli.File?,          // save it as a WAV file
}

Options is cli.Cli { seconds as "--seconds N", out as "--out FILE" }

const bytes_per_frame = 4
const bytes_per_second = sample_rate * bytes_per_frame

// A WAV file's sizes have 32 bits, which is a little over six hours.
type Seconds = Int where 1 <= it <= (0xffff_ffff - 36) / bytes_per_second

data Totals { voices: Int = 0, saturated: Int = 0, mixing: Duration = 0s }

// Passes each tick's block of samples to `output`, as a game would to its audio device.
fn run_scene<E>(seconds: Seconds, output: fn([i16]) fails E) -> Totals fails E {
  var speakers = Mixer(sample_rate), battle = Scene(), totals = Totals {}
  var block = List.filled(2 * sample_rate / ticks_per_second, i16(0))
  ticks = seconds * ticks_per_second
  for tick in 0..ticks {
    // The last half second is a fade to silence.
    if tick < ticks - ticks_per_second / 2 {
      battle.update(edit speakers)
    } else {
      speakers.stop_all(over: 400ms)
    }

    totals.voices += speakers.voice_count()

    start = Clock.monotonic()
    speakers.mix(edit block)
    totals.mixing += Clock.monotonic() - start

    totals.saturated += block.count(
      sample => sample == i16.max_value() or sample == i16.min_value()
    )
    output(block)
  }

  totals
}

fn wav_header(seconds: Seconds) -> List<u8> {
  data_size = u32(seconds * bytes_per_second)
  var header = copy "RIFF".bytes
  header.put_le32(36 + data_size)
  header.extend("WAVEfmt ")
  header.put_le32(16)  // The size of the next six fields.
  header.put_le16(1)   // Integer samples.
  header.put_le16(2)   // Channels.
  header.put_le32(sample_rate)
  header.put_le32(bytes_per_second)
  header.put_le16(bytes_per_frame)
  header.put_le16(16)  // Bits in a sample.
  header.extend("data")
  header.put_le32(data_size)
  header
}

fn save_scene(seconds: Seconds, path: Path) -> Totals {
  var totals = Totals {}, bytes = List<u8>()
  io.save_with(path, durable: false, add => {
    add(wav_header(seconds))
    totals = run_scene(seconds, block => {
      bytes.clear()
      for sample in block { bytes.put_le16(u16.wrap(sample)) }
      add(bytes)
    })
  })

  totals
}

fn main() -> u8 {
  options = cli.read<Options>("demo") catch e { return cli.report(e) }
  seconds = options.seconds
  totals = if options.out is some(file) {
    save_scene(seconds, file.path()) catch e { return io.report(1, "demo: {e}") }
  } else {
    run_scene(seconds, _ => {})
  }

  voices = F64(totals.voices) / F64(seconds * ticks_per_second)
  Console.print("Mixed {seconds} s of stereo, with {voices.to_fixed(1)} voices on average.")
  Console.print("{totals.saturated.with_commas()} samples were held at the limit.")
  Console.print("Mixing took {totals.mixing.ms()} ms.")
  0
}
