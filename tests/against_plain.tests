// Makes the same calls on the package and on the plain mixer, and compares every sample.

import mixer { Mixer, Sound }
import random
import ./plain { PlainMixer }

type Percent = Int where 0 <= it <= 100
type Frames = Int where 0 <= it <= 1100

type Step =
  | play(length: Frames, volume: Percent, pan: Percent, looping: Bool, fade: Frames)
  | mix(Frames)

// At this rate, a millisecond is one frame.
type Pair { real: Mixer = Mixer(1000), plain: PlainMixer = PlainMixer(), rng: random.Rng }

fn volume_of(percent: Percent) -> F64 { F64(percent) / 100.0 }

fn pan_of(percent: Percent) -> F64 { F64(percent) / 50.0 - 1.0 }

fn Pair.run(edit self, step: Step) {
  match step {
    :play(length, volume, pan, looping, fade) => {
      var samples = List<i16>()
      for _ in 0..length { samples.push(i16.wrap(@rng.next())) }
      @real.play(Sound(samples), volume_of(volume), pan_of(pan), looping, fade * 1ms)
      @plain.play(samples, volume_of(volume), pan_of(pan), looping, fade)
    }
    :mix(frames) => {
      var out = List.filled(2 * frames, i16(-1))
      @real.mix(edit out)
      expect out == @plain.mix(frames)
    }
  }

  expect @real.voice_count() == @plain.voice_count()
}

test "any calls give the plain mixer's output" (steps: List<Step>) {
  var pair = Pair { rng: random.new(1) }
  for step in steps { pair.run(step) }
  pair.run(:mix(300))
}
