# mixer

A Stet package that mixes a game's sound effects into 16-bit stereo. Volume and position always glide, so changing them doesn't click, and a mix that's too loud holds at the limit. The ramps and the sums use vector instructions.

Add it to a project with `stet add PATH/TO/THIS/FOLDER game/mixer`, and then:

```stet
import game/mixer { Mixer, Sound }

fn main() {
  // A sound is a list of mono samples, at the mixer's rate. This one is a sawtooth wave.
  buzz = Sound(List.filled_by(400, i => i16(i * 100 - 20_000)))

  var speakers = Mixer(48_000)
  engine = speakers.play(buzz, volume: 0.5, pan: -1.0, looping: true)
  speakers.set_pan(engine, 1.0, over: 2s)

  var block = List.filled(2 * 480, i16(0))  // 10 ms, as left, right, left, right…
  var blocks = 0
  while speakers.is_playing(engine) {
    speakers.mix(edit block)  // A game would now send the block to its audio device.
    blocks += 1
    if blocks == 150 { speakers.stop(engine, over: 500ms) }
  }

  Console.print("The engine ran for {blocks} blocks.")  // 200
}
```

| Call | What it does |
|-|-|
| `Sound(samples)` | Copies a mono recording. Any number of voices can then share it. |
| `Mixer(sample_rate)` | Makes a mixer. The rate is 48,000 by default, and only serves to turn times into frames. |
| `play(sound, volume, pan, looping, fade_in)` | Starts a *voice*, which is one playing of a sound, and returns its `VoiceId`. By default it plays once, in the middle, at full volume. |
| `set_volume(id, volume, over)` | Glides to a volume from 0 to 1. |
| `set_pan(id, pan, over)` | Glides to a position from -1 (left) to 1 (right). |
| `stop(id, over)`, `stop_all(over)` | Fades out, and then ends the voice. |
| `is_playing(id)`, `voice_count()` | Say what's playing, which includes voices that are silent or fading out. |
| `mix(edit block)` | Overwrites a block of any even size with the next frames. |

- A change starts at the next frame that's mixed. Its time can be left out, and any time shorter than 256 frames (5.3 ms at 48 kHz) counts as 256.
- Each speaker gets 1 - d² of a sound, where d goes from 0 beside it to 1 beside the other. That's 75% each in the middle, and keeps the power within 0.6 dB.
- Once a voice has ended, calls with its id do nothing. Use an id only with the mixer that gave it.
- A volume or a position that's out of range panics, as does a block of odd size. Clamp a number that you compute, or test it with `mixer.Volume.of(x)` or `mixer.Pan.of(x)`.
- `mix` frees a sound when its last voice ends, unless you still hold the `Sound`. On an audio thread, hold on to it.

## The demo
    stet build demo/main.stet -o tmp/demo
    tmp/demo                                    # mixes five minutes, and says how long that took
    tmp/demo --seconds 30 --out tmp/battle.wav  # saves some to listen to

It makes up footsteps, lasers, clangs, engines and explosions, and keeps about fifty playing. On one core of a recent Xeon, mixing the five minutes takes about 50 ms with AVX-512, and 65 ms with AVX2.

## Speed
    stet build bench/main.stet -o tmp/bench && tmp/bench

That plays a busy game: about fifty voices from 200 recordings, with twenty of them moving. On the same core, five minutes take about 85 ms with AVX-512 and 120 ms with AVX2, in blocks of anything from 128 to 1,024 frames. That includes the game's calls. bench/unusual.stet times other loads, such as blocks of one frame and thousands of voices.

The mixer works on 128 frames at a time, which stay in registers while the voices are added. A sound takes two bytes for each sample and about 300 more, a voice takes 72, and a mixer about 1 KB.

## What's proved
- A voice starts from silence. No call to play, fade, pan or stop changes the level that any voice has reached, and a call with an id changes no other voice. An id is never reused.
- A ramp moves by at most 128 levels of 32,766 in a frame, never turns back or overshoots, and arrives within the frames that it was given (or 256). Mixing a voice doesn't change the course of its ramps.
- A stopped voice stays stopped, its fade can't be put off, and it has ended once the mixer's clock reaches the end of that fade.
- Adding one sample to a sum gives the exact total, or the limit if that's too loud. A speaker's gain is never negative, or above the voice's volume.
- A glide always starts from a level that's in range. `mix`, `set_volume`, `set_pan`, `stop` and `stop_all` never panic, and `mix` never allocates.

## What's only tested
- That the output is exactly a plain mixer's (tests/plain.stet), whatever the size of the blocks. That's what checks that the vector loops follow the proved ramps and sums, that the clock keeps step with the output, and that times, volumes and positions are converted correctly. It's tried on generated calls, and on five minutes of fifty voices in an optimized build, where the package is about 100 times as fast.
- That no sequence of changes moves a voice's gain by more than 1.2% of full scale in one frame.
- The shape of the panning curve.
- That `mix` lets go of every voice that has ended.
