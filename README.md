# mixer

This is a Stet package that mixes a game's sound effects into 16-bit stereo. The game starts, stops, fades, pans and pauses its sounds, and then asks for the next block of output to send to its audio device. Every change glides, so that it doesn't click, and a mix that's too loud stays at the limit and never wraps around. The work is done with vector instructions, so dozens of sounds take well under 1% of a core.

## Mixing a game's sounds
Add the package to your project with `stet add PATH/TO/THIS/FOLDER game/mixer`. Then put this in src/main.stet, and run it with `stet run`.

```stet
import game/mixer { Mixer, Sound }

fn main() {
  // A sound is a list of mono samples, and the rate that they were made at. This is a sawtooth wave.
  buzz = Sound(List.filled_by(400, i => i16(i * 100 - 20_000)), 44_100)

  var speakers = Mixer(48_000, tag: 1)  // Give each mixer its own tag.
  engine = speakers.play(buzz, volume: 0.5, pan: -1.0, looping: true)
  speakers.set_pan(engine, 1.0, over: 2s)
  speakers.set_pitch(engine, 1.5, over: 1s)

  var block = List.filled(2 * 480, i16(0))  // 10 ms, as left, right, left, right…
  var blocks = 0
  while speakers.is_playing(engine) {
    speakers.mix(edit block)  // A game would now send the block to its audio device.
    blocks += 1
    if blocks == 150 { speakers.stop(engine, over: 500ms) }
  }

  Console.print("The engine ran for {blocks} blocks.")
}
```

It prints `The engine ran for 200 blocks.`

A *voice* is one playing of a sound, and a *frame* is one sample for each speaker. These are all of the calls.

| Call | What it does |
|-|-|
| `Sound(samples, sample_rate)` | It copies a mono recording, which any number of voices can then share. If you give no rate, the sound has that of whichever mixer plays it. |
| `Mixer(sample_rate, tag)` | It makes a mixer. The rate is 48,000 by default, and serves to turn times into frames and pitches into speeds. The tag is any `Int`, and 0 by default. |
| `play(sound, volume, pan, looping, fade_in, pitch)` | It starts a voice, and returns its `VoiceId`. By default the sound plays once, in the middle, at full volume, with no fade-in, at pitch 1. |
| `mix(edit block)` | It overwrites a block of any even size with the next frames. |
| `set_volume(id, volume, over)` | The voice glides to a volume from 0 to 1. |
| `set_pan(id, pan, over)` | The voice glides to a position from -1 (left) to 1 (right). |
| `set_pitch(id, pitch, over)` | The voice glides to a pitch from 0.125 to 8. At 2, a sound is an octave higher and half as long. |
| `stop(id, over)`, `stop_all(over)` | The voice fades out, and then ends. |
| `pause(id, over)`, `pause_all(over)` | The voice fades out, and then waits where it is. |
| `resume(id, over)`, `resume_all(over)` | A paused voice carries on, and fades back in. |
| `is_playing(id)`, `voice_count()` | They say what's playing, which includes voices that are silent, paused or fading out. |

## The rules
Every game needs the first four subjects. The others are for games that pause sounds, change their pitch or use several mixers.

### Starting a sound
- A sound that plays once keeps its attack. It has its volume from its first frame, if its `fade_in` is left out, zero or negative. A change or a stop before the next block glides from that volume.
- Any `fade_in` above zero glides up from silence. A loop always does, since loops are often cut in mid-wave.
- A recording isn't faded at its own end, even during a stop. One that starts or ends loudly clicks, and that's for its author to trim.
- **A number that's out of range panics,** whether it's a volume, a position, a pitch or a rate. Clamp a number that you compute, or test it with `mixer.Volume.of(x)`, `mixer.Pan.of(x)`, `mixer.Pitch.of(x)` or `mixer.SampleRate.of(x)`.

### Asking for output
- The size of your blocks makes no difference to the audio, but a block of odd size panics.
- The sum is limited after each voice is added, oldest first, and that running sum is the one that SPEC.md means. So a later voice can pull it off the limit, even if the total of all the voices is too loud: 30,000 + 30,000 - 20,000 gives 12,767.
- `mix` frees a sound when its last voice ends, unless you still have the `Sound`. So keep it, if you mix on an audio thread.

### Changing a sound
- A change starts at the next frame that's mixed, and glides in a straight line from the level that the voice has reached. Its time can be left out. A time is rounded down to whole frames, and any that's shorter than 256 frames (5.3 ms at 48 kHz) counts as 256. That goes for fade-ins, stops, pauses and resumes too.
- It's safe to repeat a call on every tick. If a volume, a position or a pitch is already gliding to the level that you ask for, after rounding, it follows whichever glide arrives sooner, or the one under way if they tie. A fade-in and a resume's glide count too. Asking for any other level replaces the glide.
- A glide is never late. A slow one arrives early, and more so if the change is small. At 48 kHz, a one-minute fade to silence takes 59.97 s from full volume and 56 s from 0.01, and a ten-minute one takes 596 s and 448 s.
- A volume or a position goes to the nearest of 32,767 levels. Each speaker gets 1 - d² of a sound, where d goes from 0 beside it to 1 beside the other. That's 75% each in the middle, and keeps the power within 0.6 dB.

### Stopping a sound
- A stopped voice ends when its fade reaches silence, and ignores `set_volume` until then. So one that's stopped while it's silent ends at once, however long its fade. That includes a loop or a fade-in that hasn't been mixed yet.
- If a voice is already fading to volume 0, a stop follows whichever fade reaches silence sooner. A fade to any other volume is replaced.
- Once a voice has ended, calls with its id do nothing. An id is never reused, so it's safe to keep.

### Pausing and resuming
- A paused sound moves on as it fades out, and ends if its recording runs out. Once it's silent it's *held*, which means that its place in the recording doesn't move. One that's at volume 0 is held at once.
- Like a stop, a pause follows whichever fade reaches silence sooner, if the voice is already fading to volume 0. That includes an earlier pause, by id or of all. A fade to any other volume is replaced.
- A held voice keeps its turn in the sum. Its position and pitch can still be changed, and keep gliding.
- A resume carries on from where the voice was held, and glides to the volume that it was last played at or set to. So a slow fade that the pause interrupted doesn't carry on. A resume always takes its own time, even to volume 0, and does nothing to a voice that isn't paused.
- On a paused voice, even before it's held, `set_volume` only chooses the volume that it'll resume to, and its time is ignored. So setting it to 0 doesn't hurry the pause.
- `resume_all` leaves paused any voice that you paused by its id, whether before or after `pause_all`. `resume` wakes any paused voice, and undoes both kinds of pause. `pause_all` doesn't affect a sound that's played afterwards.
- **A pause doesn't save a stopped voice.** One that's both paused and stopped, in either order, follows whichever fade reaches silence sooner, and ends there, even if it's resumed. So stopping a held voice ends it at once.

### Pitch and sample rates
- A voice has its pitch from its first frame, even if it loops or fades in. `set_pitch` works on a voice that's stopped or silent. Times are counted in frames of output, so pitch never stretches a fade, a pan or a stop.
- A voice's *speed* is its pitch times the recording's rate, divided by the mixer's. It goes to the nearest 65,536th, and is limited to between 1/256 and 256. Each frame plays the value at the voice's *place* in its recording, which then moves on by the speed.
- Between two samples, that value is on the straight line from one to the next, rounded to the nearest, with a half going up. After the last sample comes the first in a loop, and 0 otherwise. A loop keeps its remainder when it wraps around, and any other sound ends when its place reaches its length.
- **Record layers of music at one rate.** Since speeds are rounded, recordings at different rates drift apart. On a mixer at 48,000, loops at 22,050 and 44,100 are 10 ms apart after ten minutes.
- **A sound whose pitch returns to 1 may stay between samples.** That dulls it, and can halve the peaks of a 12 kHz tone. It also still costs as much as a pitched voice.
- **Nothing filters out the aliasing at high speeds.** Above a speed of 1, whatever is raised past half the mixer's rate comes back as other, lower tones. Filter a bright recording first, if you'll play it fast.

### Using several mixers
- **Give each mixer its own tag,** which has no effect on the audio. Mixers with the same tag can't tell their ids apart, so one's id may change the other's voice. That includes two that were given no tag, and a mixer and its copy.
- Given an id from a mixer with a different tag, a call does nothing, and `is_playing` is false. Ids from such mixers are never equal.

## What's proved
**The output is exactly that of a plain mixer,** model.stet, which works one frame at a time in numbers that can't wrap. Every call is proved to do just what it does there, including `is_playing` and `voice_count`. That covers the vector code, loops, pauses, and every pitch and rate.

These promises follow from that, and the top of proved.stet says where each is proved. They're for any sounds, any calls and any number of voices, as long as no id goes to another mixer with the same tag.

- **Starting.** A sound that's played once with no fade-in has every frame added at the volume, position and pitch that you gave, from the first, until it's changed. At pitch 1 and the mixer's rate, those are its own samples. A loop or a fade-in glides up from silence within its time.
- **Output.** Cutting a block in two, anywhere, gives the same samples and leaves the same voices. Adding a voice gives the exact sum or the limit, and never wraps around.
- **Changing.** No call makes a volume, a position or a speed jump. A glide never turns back or overshoots, and arrives within its time, though `set_volume` starts none on a stopped or paused voice. Asking for the level that a sound is already heading for never makes it arrive later, whether you set it, stop it or pause it. A frame moves a voice's gain for either speaker by at most 1.2% of full scale, though the recording may have jumps of its own.
- **Stopping.** A stopped sound has ended once the stop's time has been mixed, and no later call puts that off or brings it back. After `stop_all`, the output is silent from then until something else is played.
- **Pausing.** A paused sound is held within the pause's time, unless it ends or is resumed first. It then adds nothing to the sum. Unless it's stopped, it doesn't end, and it resumes from exactly that place, fraction included, and to its volume. A pause by id lasts until a resume by id, or the voice's end.
- **Pitch.** Unless a sound is held or has ended, its place moves by exactly the sum of its frames' speeds, less whole turns of a loop, and no call moves it. So it never skips, stalls or drifts from its rounded speed, though it can drift from a recording at another rate. After `set_pitch`, a frame takes the speed at most a 256th of the way (rounded up), unless the call left an earlier glide to go on.
- **Ids.** A call with an id changes no other voice, and an id is never reused. One whose voice has ended changes nothing that's playing, and one from a mixer with a different tag changes nothing at all. A mixer's tag never changes.

It's also proved that `mix` always finishes and never allocates, and that neither it nor a call that sets, stops, pauses or resumes can panic on arguments that are in range. `Sound` and `play` allocate, and aren't claimed never to panic, though their indexes and sums are proved safe, apart from the count of ids.

The proofs are about the source, and not the machine code. They take model.stet's word for the panning curve, for the line between two samples and for how a product is rounded. The ranges of your arguments, and that a block's size is even, are checked at run time.

## What's only tested
- The optimized build is compared with a second plain mixer, tests/plain.stet, with and without AVX-512. That covers five minutes of fifty voices, where the package is about 100 times as fast, and also crowds, short loops, small blocks, pitched voices and pauses. The SSE code has only been through that comparison by hand. **The arm64 and Wasm builds compile, but have never been run.**
- Only tests show that model.stet is the mixer that this page describes. They compare the package with tests/plain.stet on generated calls, and with samples that were worked out by hand.
- One long block is timed against short ones, on three loads. What's proved is that a voice that has ended is dropped before the next 1,024 frames are begun.
- Tests check the values of arguments that are left out, and the shape and the power of the panning curve at every position.
- The proofs let a volume, a position or a speed that's almost exactly between two levels go to either. Which way it goes is only tested.

## The demo
    stet build demo/main.stet -o tmp/demo
    tmp/demo                                    # mixes five minutes, and says how long that took
    tmp/demo --seconds 30 --out tmp/battle.wav  # saves some to listen to

It makes up footsteps, lasers, clangs, engines and explosions, and keeps about fifty playing. The footsteps vary in pitch, and the engines drop in pitch as they pass. On one core of a recent Xeon, mixing the five minutes takes about 0.4 s with AVX-512, and 0.5 s with AVX2.

## How long mixing takes
    stet build bench/main.stet -o tmp/bench && tmp/bench

That plays a busy game: about fifty voices from 200 recordings, with twenty of them moving. On the same core, five minutes take about 85 ms with AVX-512 and 120 ms with AVX2, in blocks of anything from 128 to 1,024 frames. That includes the game's calls. bench/unusual.stet times other loads, such as blocks of one frame and thousands of voices.

With `--pitches varied` every voice is pitched, and **five minutes of fifty pitched voices take about 1 s** with AVX-512 and 1.2 s with AVX2, which is 0.3% or 0.4% of a core. With `--pitches gliding`, twenty of them are also always changing pitch, and it takes about 1.2 s and 1.5 s. A recording at another rate than the mixer's costs the same as a pitched one. A pitched loop that wraps around every 128 frames or sooner costs about three times as much, since it's read without vector code.

While a voice fades out for a pause, it costs as much as a pitched one. Once it's held, it costs about a quarter of that.

One long block takes about as long as the same audio in short ones, since voices that have ended are dropped every 1,024 frames.

The mixer works on 128 frames at a time, which stay in registers while the voices are added. A sound takes two bytes for each sample and about 300 more, a voice takes 96, and a mixer about 1 KB.

## Where the code is
| Files | What they do |
|-|-|
| mixer.stet | It has the public calls. Its parts are lookup.stet, which finds a voice from its id, passes.stet, which mixes a stretch of a block, and sweep.stet, which drops the voices that have ended. |
| units.stet | It turns volumes, positions and times into levels and frames. |
| sound.stet, voice.stet | They have a recording, and one playing of it. |
| ramp.stet, speed.stet, playhead.stet | They glide a level, glide a speed, and read a recording at any speed. A glide's *stride* is how far it moves in a frame. |
| group.stet, bus.stet, gain.stet | They add up the voices with vector code. |
| model.stet, proved.stet, proofs/ | They have the plain mixer, the rules that follow from it, and the lemmas. |
| tests/ | It has the tests of the public calls, which share helpers.tests, moves.tests and pair.stet. |

model.stet and tests/plain.stet mustn't use each other or the package's code, since one slip would then change both sides of a check.
