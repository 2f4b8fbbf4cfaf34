# mixer

A Stet package that mixes a game's sound effects into 16-bit stereo. A sound keeps its attack, changes of volume, position and pitch always glide so that they don't click, and a mix that's too loud holds at the limit. Recordings can be made at any rate, and a sound can be paused and resumed from the same place. The ramps and the sums use vector instructions.

Add it to a project with `stet add PATH/TO/THIS/FOLDER game/mixer`, and then:

```stet
import game/mixer { Mixer, Sound }

fn main() {
  // A sound is a list of mono samples, and the rate that they were made at. This is a sawtooth wave.
  buzz = Sound(List.filled_by(400, i => i16(i * 100 - 20_000)), 44_100)

  var speakers = Mixer(48_000, tag: 1)  // Give each mixer its own tag.
  engine = speakers.play(buzz, volume: 0.5, pan: -1.0, looping: true)
  speakers.set_pan(engine, 1.0, over: 2s)
  speakers.set_pitch(engine, 1.5, over: 1s)

  var block = List.filled(2 * 480, i16(0))  // 10 ms, as left, right, left, right…
  var blocks = 0
  while speakers.is_playing(engine) {
    speakers.mix(edit block)  // A game would now send the block to its audio device.
    blocks += 1
    if blocks == 150 { speakers.stop(engine, over: 500ms) }
  }

  Console.print("The engine ran for {blocks} blocks.")  // 200
}
```

| Call | What it does |
|-|-|
| `Sound(samples, sample_rate)` | Copies a mono recording. Any number of voices can then share it. If it's given no rate, it has that of whichever mixer plays it. |
| `Mixer(sample_rate, tag)` | Makes a mixer. The rate is 48,000 by default, and serves to turn times into frames and pitches into speeds. The tag is any `Int`, and 0 by default. It keeps mixers' ids apart, and has no effect on the audio. |
| `play(sound, volume, pan, looping, fade_in, pitch)` | Starts a *voice*, which is one playing of a sound, and returns its `VoiceId`. By default it plays once, in the middle, at full volume, with no fade-in, at pitch 1. |
| `set_volume(id, volume, over)` | Glides to a volume from 0 to 1. |
| `set_pan(id, pan, over)` | Glides to a position from -1 (left) to 1 (right). |
| `set_pitch(id, pitch, over)` | Glides to a pitch from 0.125 to 8. At 2, a sound is an octave higher and half as long. |
| `stop(id, over)`, `stop_all(over)` | Fades out, and then ends the voice. |
| `pause(id, over)`, `pause_all(over)` | Fades out, and then *holds* the voice: it's silent, and its place doesn't move. |
| `resume(id, over)`, `resume_all(over)` | Lets a paused voice move again, and glides to the volume that it was last played at or set to. |
| `is_playing(id)`, `voice_count()` | Say what's playing, which includes voices that are silent, held or fading out. |
| `mix(edit block)` | Overwrites a block of any even size with the next frames. |

- A change starts at the next frame that's mixed. Its time can be left out, and any time shorter than 256 frames (5.3 ms at 48 kHz) counts as 256.
- If a volume, a position or a pitch is already gliding to the level that you ask for, after rounding, it follows whichever glide arrives sooner, or the one under way if they tie. So it's safe to repeat a call on every tick. A fade-in and a resume's glide count too. Asking for any other level replaces the glide.
- If a voice is already fading to volume 0, a stop or a pause follows whichever fade reaches silence sooner, and the voice ends or is held there. A fade to any other volume is replaced. A resume always takes its own time, even to volume 0.
- A glide is never late. A slow one arrives early, and more so if the change is small. At 48 kHz, a one-minute fade to silence takes 59.97 s from full volume and 56 s from 0.01, and a ten-minute one takes 596 s and 448 s.
- A sound that plays once has its volume from its first frame, if its `fade_in` is left out, zero or negative. A change or a stop before the next block glides from that volume.
- Any `fade_in` above zero glides up from silence, with 256 frames as the shortest time. A loop always does, since loops are often cut in mid-wave.
- A voice that's stopped while it's silent ends at once, however long its fade. That includes a loop or a fade-in that hasn't been mixed yet, and a held voice.
- A paused sound moves on as it fades, and ends if its recording runs out. One that's at volume 0 is held at once. A held voice keeps its turn in the sum, and its position and pitch can still be changed, and keep gliding.
- On a paused voice, even before it's held, `set_volume` only chooses the volume that it'll resume to, and its time is ignored.
- Of two pauses, by id or of all, a voice follows whichever fade reaches silence sooner. Resuming one that isn't paused does nothing. `pause_all` doesn't affect a sound that's played afterwards.
- `resume_all` leaves paused any voice that you paused by its id, whether before or after `pause_all`. `resume` wakes any paused voice, and undoes both kinds of pause.
- **A pause doesn't save a stopped voice.** One that's both paused and stopped, in either order, follows whichever fade reaches silence sooner, and ends there, even if it's resumed.
- A voice's *speed* is its pitch times the recording's rate, divided by the mixer's. It goes to the nearest 65,536th, and is held between 1/256 and 256. Each frame plays the value at the voice's *place* in its recording, which then moves on by the speed.
- Between two samples, that value is on the straight line from one to the next, rounded to the nearest, with a half going up. After the last sample comes the first in a loop, and 0 otherwise. A loop keeps its remainder when it wraps around, and any other sound ends when its place reaches its length.
- **Nothing filters out the aliasing at high speeds.** Above a speed of 1, whatever is raised past half the mixer's rate comes back as other, lower tones. Filter a bright recording first, if you'll play it fast.
- A voice has its pitch from its first frame, even if it loops or fades in. `set_pitch` glides from the current speed, and works on a voice that's stopped or silent. Times are counted in frames of output, so pitch never stretches a fade, a pan or a stop.
- The sum is limited after each voice is added, oldest first, and that running sum is the one that SPEC.md means. So a later voice can pull it off the limit, even if the total of all the voices is too loud: 30,000 + 30,000 - 20,000 gives 12,767.
- A recording isn't faded at its own end, even during a stop. One that starts or ends loudly clicks, and that's for its author to trim.
- Each speaker gets 1 - d² of a sound, where d goes from 0 beside it to 1 beside the other. That's 75% each in the middle, and keeps the power within 0.6 dB.
- Once a voice has ended, calls with its id do nothing.
- Given an id from a mixer with a different tag, `set_volume`, `set_pan`, `set_pitch`, `stop`, `pause` and `resume` do nothing, and `is_playing` is false. Ids from such mixers are never equal.
- **Give each mixer its own tag.** Mixers with the same tag can't tell their ids apart, so one's id may change the other's voice. That includes two that were given no tag, and a mixer and its copy.
- A volume, a position, a pitch or a rate that's out of range panics, as does a block of odd size. Clamp a number that you compute, or test it with `mixer.Volume.of(x)`, `mixer.Pan.of(x)`, `mixer.Pitch.of(x)` or `mixer.SampleRate.of(x)`.
- `mix` frees a sound when its last voice ends, unless you still hold the `Sound`. On an audio thread, hold on to it.

## The demo
    stet build demo/main.stet -o tmp/demo
    tmp/demo                                    # mixes five minutes, and says how long that took
    tmp/demo --seconds 30 --out tmp/battle.wav  # saves some to listen to

It makes up footsteps, lasers, clangs, engines and explosions, and keeps about fifty playing. The footsteps vary in pitch, and the engines drop in pitch as they pass. On one core of a recent Xeon, mixing the five minutes takes about 0.4 s with AVX-512, and 0.5 s with AVX2.

## Speed
    stet build bench/main.stet -o tmp/bench && tmp/bench

That plays a busy game: about fifty voices from 200 recordings, with twenty of them moving. On the same core, five minutes take about 85 ms with AVX-512 and 120 ms with AVX2, in blocks of anything from 128 to 1,024 frames. That includes the game's calls. bench/unusual.stet times other loads, such as blocks of one frame and thousands of voices.

With `--pitches varied` every voice is pitched, and **five minutes of fifty pitched voices take about 1 s** with AVX-512 and 1.2 s with AVX2, which is 0.3% or 0.4% of a core. With `--pitches gliding`, twenty of them are also always changing pitch, and it takes about 1.2 s and 1.5 s. A recording at another rate than the mixer's costs the same as a pitched one. A pitched loop that wraps around every 128 frames or sooner costs about three times as much, since it's read without vector code.

While a voice fades out for a pause, it costs as much as a pitched one. Once it's held, it costs about a quarter of that.

One long block takes about as long as the same audio in short ones, since voices that have ended are dropped every 1,024 frames.

The mixer works on 128 frames at a time, which stay in registers while the voices are added. A sound takes two bytes for each sample and about 300 more, a voice takes 96, and a mixer about 1 KB.

## What's proved
model.stet is a plain mixer, which works one frame at a time in numbers that can't wrap. mixer.stet's claims say that each call does just what that plain mixer does, and proved.stet has the rules that follow. They hold for any sounds, any calls and any number of voices, as long as no id goes to another mixer with the same tag.

In these rules, a glide's *time* is the one that you gave, rounded down to whole frames, and at least 256. A volume or a position goes to the nearest of 32,767 levels, and a speed to the nearest 65,536th within its limits. One that's almost exactly between two may go to either.

- **The output is exactly the plain mixer's,** with the voices added oldest first. That covers every pitch and rate, pauses, the vector code, loops, and the restarting of the mixer's clock. `mix` moves each voice on by exactly the frames that it wrote, and keeps just those that are still playing. `is_playing` and `voice_count` agree with the plain mixer too.
- **`play` starts the sound that you asked for,** at its first sample, with the given volume, position, speed and looping. A loop or a fade-in glides up to that volume from silence.
- **A change arrives at the level that you asked for,** in a straight line and within its time, though a slow glide is early. But a stopped voice ignores `set_volume`, and a paused one keeps that volume for its resume.
- **Asking for the level that a sound is already heading for never makes it arrive later,** whether you set its volume, position or pitch, stop it or pause it. One that was fading to silence has ended, or is held, by the time that it would have got there.
- **A sound keeps its attack.** One that's played once with no fade-in has each of its frames added at the given volume, position and pitch, from the first, until it's changed. At pitch 1 and the mixer's rate, those are its own samples.
- **A sound never skips, stalls or drifts, unless it's held.** Until it ends or is held, its place moves by exactly the sum of its frames' speeds, less whole turns of a loop. No frame's speed is below 1/256, and no call moves its place.
- **A speed only changes by gliding,** and goes on gliding while the voice is held. After `set_pitch`, a frame takes it at most a 256th of the way (rounded up), unless the call left an earlier glide to go on. It never turns back or overshoots.
- **A paused sound is held within the pause's time,** and at once if its volume is 0, unless it ends or is resumed first. That goes for a second pause too, which never puts off the first. Repeating a resume does nothing. However long a sound is held, it adds nothing to the sum, and doesn't end unless it's stopped.
- **A sound that you pause by its id stays paused** until you resume it by its id, or it ends. `resume` undoes both kinds of pause.
- **A held sound resumes from exactly where it was held,** fraction included. That's where its fade ended, and not where you paused it. It glides to the volume that it was last played at or set to, within the resume's time, so a slow fade that the pause interrupted doesn't carry on. A sound that was also stopped, before or after the pause, doesn't come back.
- **Volume and position never jump.** Once `play` has returned, no call changes the level that a voice has reached, a glide never turns back or overshoots, and a frame moves a voice's gain for either speaker by at most 1.2% of full scale. That's about gains: a recording may have jumps of its own, as at its start or its end.
- **Adding a voice never wraps around.** Each addition gives the exact total, or the limit if that's too loud, and never moves the sum against the sign of its sample. That's about each addition, and not the total of all the voices.
- **The size of the blocks makes no difference.** Cutting a block in two, anywhere, gives the same samples and leaves the same voices.
- **A stopped sound never ends late.** It has ended once the stop's time has been mixed, and after `stop_all` the output is silent from then until something else is played. No later call puts that off or brings it back, but a pause or another stop can end it sooner.
- **A call with an id changes no other voice.** An id is never reused, and one whose voice has ended changes nothing that's playing.
- **An id does nothing in a mixer with a different tag.** `set_volume`, `set_pan`, `set_pitch`, `stop`, `pause` and `resume` leave that mixer just as it was, `is_playing` is false, and the id is equal to none that the mixer gives. A mixer's tag never changes.
- **`set_volume`, `set_pan`, `set_pitch`, `stop`, `stop_all`, `pause`, `pause_all`, `resume`, `resume_all` and `mix` never panic** on arguments that are in range, and a glide always starts from a level that's in range. `mix` always finishes, and never allocates.

The proofs are about the source, and not the machine code. They take model.stet's word for the panning curve, for the line between two samples and for how a product is rounded. `Sound` and `play` allocate, and aren't claimed never to panic, though their indexes and sums are proved safe, apart from the count of ids.

## What's only tested
- That the optimized build gives the same output, with and without AVX-512. It's compared with a second plain mixer (tests/plain.stet) on five minutes of fifty voices, where the package is about 100 times as fast, and on crowds, short loops, small blocks, pitched voices and pauses. The SSE code has only been through that comparison by hand, and the arm64 code hasn't been run.
- That one long block takes about as long as short ones, on three loads. What's proved is that a voice that has ended is dropped before the next 1,024 frames are begun.
- That model.stet is the mixer that this page describes. The package is also compared with tests/plain.stet on generated calls, and with samples that were worked out by hand.
- The values of arguments that are left out.
- The shape and the power of the panning curve, at every position.
- Which way a volume, a position or a speed goes when it's almost exactly between two levels.

## What's checked at run time
- That a volume, a position, a pitch and a sample rate are in range, and that a block's size is even. The call panics if they aren't.
