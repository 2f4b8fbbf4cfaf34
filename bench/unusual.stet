// Times loads that are nothing like a busy game's, so that tuning for one doesn't slow the others.

import mixer { Mixer, Sound, VoiceId }

// Each voice loops a recording of its own, and one voice gets a new position before each block.
table Load            | voices: Size | sound_frames: Size | block_frames: Size | blocks: Size {
  silence             | 0            | 0                  | 256                | 1_000_000
  one_voice           | 1            | 48_000             | 1024               | 200_000
  one_frame_blocks    | 50           | 48_000             | 1                  | 200_000
  odd_blocks          | 50           | 48_000             | 37                 | 100_000
  huge_blocks         | 50           | 48_000             | 1_000_000          | 10
  one_sample_loops    | 50           | 1                  | 256                | 1000
  short_loops         | 50           | 100                | 256                | 20_000
  longer_loops        | 50           | 400                | 1024               | 10_000
  hundreds_of_voices  | 500          | 48_000             | 1024               | 1000
  thousands_of_voices | 5000         | 10_000             | 1024               | 100
}

fn run(load: Load) {
  var speakers = Mixer(), ids = List<VoiceId>(), checksum: u32 = 0
  samples = List.filled_by(load.sound_frames, i => i16.wrap(7919 * i + 1000))
  for _ in 0..load.voices { ids.push(speakers.play(Sound(samples), 0.01, looping: true)) }

  var block = List.filled(2 * load.block_frames, i16(0))
  start = Clock.monotonic()
  for n in 0..load.blocks {
    if ids.size > 0 { speakers.set_pan(ids[n % ids.size], F64(n % 7) / 7.0) }
    speakers.mix(edit block)
    checksum = checksum *% 31 +% u32.wrap(block[n % block.size])
  }

  Console.print("{load.name}: {(Clock.monotonic() - start).ms()} ms, checksum {checksum}")
}

fn main() {
  for load in Load.all { run(load) }
}
