// Mixes a game's sound effects into 16-bit stereo. Changes of volume, position and pitch always
// glide, so they never click, and a mix that's too loud stays at the limit.

pub module

must only panic explicitly

part lookup, passes, sweep

import ./bus { frame_of }
import ./group { earliest, mix_group, models }
import ./model { PlainVoice, Stereo, advanced, heard, still_playing }
import ./ramp { Frame, last_frame }
import ./sound
import ./speed { speed_of }
import ./units { frames_for, frames_in, pan_level, volume_level }
import ./voice { Voice }

// A mono recording, made by `Sound(samples, sample_rate)`. Many voices can play it at once.
pub type Sound = sound.Sound

// A factor for a sound's samples, from silent at 0 to as recorded at 1.
pub type Volume = units.Volume

// A position, from the left speaker at -1 to the right one at 1.
pub type Pan = units.Pan

// How fast a sound plays, from 0.125 to 8. At 2, it's an octave higher and half as long.
pub type Pitch = speed.Pitch

// A mixer's frames in a second, or a recording's samples, as a u32 above 0. A frame is one sample
// for each speaker.
pub type SampleRate = speed.SampleRate

// Names one playing of a sound, in the mixer that started it. It's never reused, so it's safe to
// keep after the voice has ended, when calls that are given it do nothing. They also do nothing in
// a mixer with a different tag.
pub type VoiceId { internal readonly tag: Int, internal readonly serial: Int }

VoiceId is Equal

pub type Mixer {
  pub readonly sample_rate: SampleRate,
  internal readonly tag: Int,
  voices: List<Voice>,
  next_serial: Int,
  now: Frame = 0,  // The next frame to be mixed.

  // No voice before this index has ended. It's none if no voice has.
  sweep_from: Size? = none,

  // Guesses at where voices are, by their serials' low bits. A wrong one only costs a search.
  guesses: [u16; guess_count] = [0; guess_count],
}
  // The voices are in the order that they started, and no two have the same id.
  claim every j in 0..@voices.size {
    every i in 0..j { @voices[i].serial < @voices[j].serial }
  }

  // Each call's proof relies on these, about the voices and about `sweep_from`.
  claim every playing in @voices { playing.serial < @next_serial and playing.is_valid_at(@now) }
  claim if @sweep_from is some(at) { at <= @voices.size }
  claim every i in 0..(@sweep_from else @voices.size) { not @voices[i].has_ended(@now) }

  // No id comes round again, and a mixer keeps its rate and its tag.
  claim every method {
    @next_serial >= old @next_serial and @sample_rate == old @sample_rate and @tag == old @tag
  }

// The plain mixer's voices, oldest first. Each call claims what it does to these, and proved.stet
// has the rules that follow. Any other claim in this module is about something that the plain mixer
// doesn't have: panics, allocation, finishing, the choice of ids, or the mixer's own bookkeeping.
internal spec fn Mixer.model(self) -> [PlainVoice] {
  claim every plain in result { plain.is_valid() }

  models(@voices, @now)
}

// The same, with a change to the one that has this id, if any has.
spec fn Mixer.model_with(self, id: VoiceId, change: fn(PlainVoice) -> PlainVoice) -> [PlainVoice] {
  @model()
    .map(plain => if id.tag == @tag and plain.serial == id.serial { change(plain) } else { plain })
}

// Give each mixer its own tag, since those that share one can't tell their ids apart. The tag has
// no effect on the audio.
pub fn Mixer.new(sample_rate: SampleRate = 48_000, tag: Int = 0) -> Mixer {
  claim result.model() == [] and result.sample_rate == sample_rate and result.tag == tag

  Mixer { sample_rate, tag, voices: [], next_serial: 0 }
}

// Starts a sound at the next frame, at its volume and pitch. A loop glides up from silence instead,
// and so does a sound whose `fade_in` is above zero, however short that is.
pub fn Mixer.play(
  edit self,
  sound: Sound,
  volume: Volume = 1.0,
  pan: Pan = 0.0,
  looping: Bool = false,
  fade_in: Duration = 0s,
  pitch: Pitch = 1.0,
) -> VoiceId {
  claim @model()
    == (old self).model() + [
      PlainVoice.started(
        result.serial,
        sound.samples(),
        sound.sample_rate else @sample_rate,
        volume_level(volume),
        pan_level(pan),
        speed_of(pitch, sound.sample_rate else @sample_rate, @sample_rate),
        looping,
        if fade_in > 0s { frames_for(fade_in, @sample_rate) } else { none },
      ),
    ]

  // The plain mixer doesn't choose ids, so this is what says that one is never reused.
  claim result.tag == @tag
    and result.serial == old @next_serial
    and @next_serial == result.serial + 1

  serial = @next_serial
  @next_serial += 1
  at = @voices.size
  if sound.frames == 0 { @note_end(at) }

  // A fade-in counts even if it's shorter than a frame.
  fade_frames: Int? = if fade_in > 0s { frames_in(fade_in, @sample_rate) } else { none }
  rate = sound.sample_rate else @sample_rate
  (level, position, speed) =
    (volume_level(volume), pan_level(pan), speed_of(pitch, rate, @sample_rate))
  @voices.push(Voice(serial, sound, rate, level, position, speed, looping, @now, fade_frames))
  @remember_index(at)
  VoiceId { tag: @tag, serial }
}

// Glides from the voice's current volume to a new one. That replaces any fade that's under way,
// unless it's to the same volume and arrives no later. It does nothing to a voice that has been
// stopped, and only chooses what a paused one will resume to.
pub fn Mixer.set_volume(edit self, id: VoiceId, volume: Volume, over: Duration = 0s) {
  claim @model() == (old self).model_with(
    id,
    was => was.with_volume(volume_level(volume), frames_for(over, @sample_rate)),
  )
  claim never panics

  at = @find_and_remember(id) else return
  @voices[at].set_volume(volume_level(volume), @now, frames_in(over, @sample_rate))
}

// Glides from the voice's current position to a new one, unless it's already due there no later.
// That doesn't disturb a fade.
pub fn Mixer.set_pan(edit self, id: VoiceId, pan: Pan, over: Duration = 0s) {
  claim @model() == (old self).model_with(
    id,
    was => was.with_pan(pan_level(pan), frames_for(over, @sample_rate)),
  )
  claim never panics

  at = @find_and_remember(id) else return
  @voices[at].set_pan(pan_level(pan), @now, frames_in(over, @sample_rate))
}

// Glides from the voice's current pitch to a new one, unless it's already due there no later. That
// works on a stopped voice too, and doesn't disturb a fade or a pan.
pub fn Mixer.set_pitch(edit self, id: VoiceId, pitch: Pitch, over: Duration = 0s) {
  claim @model() == (old self).model_with(
    id,
    was => was.with_speed(
      speed_of(pitch, was.sound_rate, @sample_rate),
      frames_for(over, @sample_rate),
    ),
  )
  claim never panics

  at = @find_and_remember(id) else return
  target = speed_of(pitch, @voices[at].sound_rate, @sample_rate)
  @voices[at].set_speed(target, proof_only(@now), frames_in(over, @sample_rate))
}

// Fades the voice out from its current volume, and then ends it. If it's fading to silence already,
// for any reason, it follows the quicker fade.
pub fn Mixer.stop(edit self, id: VoiceId, over: Duration = 0s) {
  claim @model() == (old self).model_with(id, was => was.with_stop(frames_for(over, @sample_rate)))
  claim never panics

  at = @find_and_remember(id) else return
  @note_end(at)
  @voices[at].stop(@now, frames_in(over, @sample_rate))
}

// Stops every voice, as `stop` does.
pub fn Mixer.stop_all(edit self, over: Duration = 0s) {
  claim @model() == (old self).model().map(was => was.with_stop(frames_for(over, @sample_rate)))
  claim never panics

  frames = frames_in(over, @sample_rate)
  @note_end(0)
  for edit playing in @voices { playing.stop(@now, frames) }
}

// Fades the voice out from its current volume, and then holds it at its place until it's resumed by
// its id. If it's fading to silence already, it follows the quicker fade. To a stopped voice, it's
// like a second stop.
pub fn Mixer.pause(edit self, id: VoiceId, over: Duration = 0s) {
  claim @model()
    == (old self).model_with(id, was => was.with_pause(frames_for(over, @sample_rate), by_id: true))
  claim never panics

  at = @find_and_remember(id) else return
  @voices[at].pause(@now, frames_in(over, @sample_rate), by_id: true)
}

// Lets a voice move again, however it was paused, and glides to the volume that it was last played
// at or set to. A stopped voice goes on fading out.
pub fn Mixer.resume(edit self, id: VoiceId, over: Duration = 0s) {
  claim @model() == (old self).model_with(
    id,
    was => was.with_resume(frames_for(over, @sample_rate), by_id: true),
  )
  claim never panics

  at = @find_and_remember(id) else return
  @voices[at].resume(@now, frames_in(over, @sample_rate), by_id: true)
}

// Pauses every voice, as `pause` does, but `resume_all` can undo this. A sound that's played
// afterwards plays as usual.
pub fn Mixer.pause_all(edit self, over: Duration = 0s) {
  claim @model()
    == (old self).model().map(was => was.with_pause(frames_for(over, @sample_rate), by_id: false))
  claim never panics

  frames = frames_in(over, @sample_rate)
  for edit playing in @voices { playing.pause(@now, frames, by_id: false) }
}

// Resumes every paused voice, as `resume` does, apart from those that were paused by their ids.
pub fn Mixer.resume_all(edit self, over: Duration = 0s) {
  claim @model()
    == (old self).model().map(was => was.with_resume(frames_for(over, @sample_rate), by_id: false))
  claim never panics

  frames = frames_in(over, @sample_rate)
  for edit playing in @voices { playing.resume(@now, frames, by_id: false) }
}

// A voice that has been stopped is still playing until it has faded out. A held one is playing too.
pub fn Mixer.is_playing(self, id: VoiceId) -> Bool {
  claim result
    == (id.tag == @tag and @model().any(plain => plain.serial == id.serial and plain.is_playing()))

  @owns(id) and (@guess(id) else @search(id)) is some(at) and not @voices[at].has_ended(@now)
}

// The number of voices that are playing.
pub fn Mixer.voice_count(self) -> Size {
  claim result == @model().count(plain => plain.is_playing())

  @voices.count(playing => not playing.has_ended(@now))
}

// Overwrites `out` with the next frames, each as a left sample and then a right one. It can be any
// even size, and the audio is the same however it's cut into blocks.
pub fn Mixer.mix(edit self, edit out: [i16]) {
  require out.size % 2 == 0
  claim never allocates
  claim terminates
  claim never panics
  claim every i in 0..out.size / 2 { frame_of(out, i) == heard((old self).model(), i) }
  claim @model() == still_playing(advanced((old self).model(), out.size / 2))

  spec before = @model()
  for start in 0..out.size by 2 * longest_pass {
    invariant still_playing(@model()) == still_playing(advanced(before, min(start, out.size) / 2))
    invariant every i in 0..min(start, out.size) / 2 { frame_of(out, i) == heard(before, i) }

    proof model.same_after_a_sweep(before, start / 2, min(start + 2 * longest_pass, out.size) / 2)
    @drop_ended()
    @mix_pass(edit out[start..min(start + 2 * longest_pass, out.size)])
  }

  @drop_ended()
}
