// The rules of NOTES.md, in its order, as a listener would put them. Each function makes the real
// calls on any mixer, and is only here to be proved. Each lemma is about the plain mixer, which the
// claims in mixer.stet tie to the real one.
//
// 1. The plain mixer: the claims in mixer.stet, and `blocks_make_no_difference`.
// 2. No jumps: `calls_keep_levels`, `levels_only_glide` and `gains_never_jump`.
// 3. No wrapping: `sum_never_wraps`.
// 4. Stops: `stop_is_on_time`, `stop_all_brings_silence` and `stop_is_never_put_off`.
// 5. Ids: the claims in mixer.stet that use `model_with`, `ended_id_does_nothing` and
//    `other_mixers_id_does_nothing`.
// 6. Attack: `sound_keeps_its_attack`.
// 7. No skips: `sound_never_drifts`, `calls_never_skip`, `speed_only_glides` and
//    `sound_resumes_where_it_was_held`.
// 8. Never later: `same_level_is_never_later` and `silence_is_never_later`.
// 9. Pauses by id: `own_pause_is_kept` and `resume_by_id_undoes_both_pauses`.
//
// After those come README.md's other rules about glides, and then about pauses.

import ./bus { frame_of }
import ./mixer { Mixer, Pan, Pitch, Sound, VoiceId, Volume }
import ./model { Glide, PlainVoice, Stereo, heard, limited, still_playing, value_at }
import ./speed { speed_of }
import ./units { frames_for, pan_level, volume_level }

// ---- Rule 1: The plain mixer ----

// Two blocks sound the same as one that's as long as both, and leave the same voices.
pub fn blocks_make_no_difference(
  speakers: Mixer,
  edit whole: [i16],
  edit halves: [i16],
  cut: Size,
) -> ProofOnly<Bool> {
  require whole.size == halves.size, whole.size % 2 == 0, 2 * cut <= whole.size
  claim result

  var at_once = copy speakers, in_two = copy speakers
  at_once.mix(edit whole)
  in_two.mix(edit halves[..2 * cut])
  in_two.mix(edit halves[2 * cut..])

  spec (before, frames) = (speakers.model(), whole.size / 2)
  proof model.same_after_a_sweep(before, cut, frames)

  proof_only(whole == halves and at_once.model() == in_two.model())
}

// ---- Rule 2: No jumps ----

// No call changes the volume or the position that a voice has reached, even if it's silent.
pub proof fn calls_keep_levels(voice: PlainVoice, level: Int, frames: Int, by_id: Bool) {
  claim has_same_levels(voice.with_volume(level, frames), voice)
  claim has_same_levels(voice.with_pan(level, frames), voice)
  claim has_same_levels(voice.with_speed(level, frames), voice)
  claim has_same_levels(voice.with_stop(frames), voice)
  claim has_same_levels(voice.with_pause(frames, by_id), voice)
  claim has_same_levels(voice.with_resume(frames, by_id), voice)
}

pub spec fn has_same_levels(changed: PlainVoice, voice: PlainVoice) -> Bool {
  changed.volume.value == voice.volume.value and changed.pan.value == voice.pan.value
}

// In a frame, a volume or a position moves by at most 128 levels, and never turns back or
// overshoots.
pub proof fn levels_only_glide(voice: PlainVoice) {
  require voice.is_valid()
  claim is_smooth_step(voice.volume, voice.step().volume)
  claim is_smooth_step(voice.pan, voice.step().pan)
}

pub spec fn is_smooth_step(before: Glide, after: Glide) -> Bool {
  after.goal == before.goal
    and (before.value <= after.value <= after.goal or after.goal <= after.value <= before.value)
    and (after.value - before.value).abs() <= 128 * 65_536
}

// A frame moves a speaker's gain by at most 390 of 32,768, or 1.2%, and a call doesn't move it.
pub proof fn gains_never_jump(voice: PlainVoice, level: Int, frames: Int, by_id: Bool) {
  require voice.is_valid()
  claim (voice.step().gains().left - voice.gains().left).abs() <= 390
  claim (voice.step().gains().right - voice.gains().right).abs() <= 390
  claim voice.with_volume(level, frames).gains() == voice.gains()
  claim voice.with_pan(level, frames).gains() == voice.gains()
  claim voice.with_speed(level, frames).gains() == voice.gains()
  claim voice.with_stop(frames).gains() == voice.gains()
  claim voice.with_pause(frames, by_id).gains() == voice.gains()
  claim voice.with_resume(frames, by_id).gains() == voice.gains()

  (volume, pan, next) = (voice.volume.level(), voice.pan.level(), voice.step())
  model.gain_is_smooth(volume, pan, next.volume.level(), next.pan.level())
  model.gain_is_smooth(volume, 32_766 - pan, next.volume.level(), 32_766 - next.pan.level())
}

// ---- Rule 3: No wrapping ----

// However loud the sum is, a voice can only push it the way that its own sample goes.
pub proof fn sum_never_wraps(voice: PlainVoice, sum: Stereo) {
  require voice.is_valid(),
    voice.is_playing(),
    sum.left == limited(sum.left),
    sum.right == limited(sum.right)
  claim if voice.playback.value() >= 0 {
    sum.left <= voice.added_to(sum).left <= 32_767
      and sum.right <= voice.added_to(sum).right <= 32_767
  }

  claim if voice.playback.value() <= 0 {
    sum.left >= voice.added_to(sum).left >= -32_768
      and sum.right >= voice.added_to(sum).right >= -32_768
  }
}

// ---- Rule 4: Stops ----

// A stopped sound has ended once its fade's time has been mixed.
pub fn stop_is_on_time(
  edit speakers: Mixer,
  id: VoiceId,
  over: Duration,
  edit out: [i16],
) -> ProofOnly<Bool> {
  require out.size % 2 == 0
  claim result

  speakers.stop(id, over)
  spec (stopped, deadline) = (speakers.model(), max(frames_for(over, speakers.sample_rate), 256))
  speakers.mix(edit out)

  spec frames = out.size / 2
  prove every voice in stopped { voice.after(frames).serial == voice.serial } by {
    model.stays_valid(voice, frames)
  }

  prove every voice in stopped {
    if id.tag == speakers.tag and voice.serial == id.serial and frames >= deadline {
      not voice.after(frames).is_playing()
    }
  } by {
    model.fades_out(voice, deadline, frames)
  }

  proof_only(frames < deadline or not speakers.is_playing(id))
}

// After `stop_all`, there's nothing but silence from the end of the fade.
pub fn stop_all_brings_silence(
  edit speakers: Mixer,
  over: Duration,
  edit out: [i16],
) -> ProofOnly<Bool> {
  require out.size % 2 == 0
  claim result

  speakers.stop_all(over)
  spec (stopped, deadline) = (speakers.model(), max(frames_for(over, speakers.sample_rate), 256))
  speakers.mix(edit out)

  prove every i in deadline..out.size / 2 { heard(stopped, i) == Stereo { left: 0, right: 0 } } by {
    model.all_fade_out(stopped, deadline, i)
  }

  proof_only(every i in deadline..out.size / 2 { frame_of(out, i) == Stereo { left: 0, right: 0 } })
}

// Nothing that's asked of a stopped voice puts off its end, and each frame brings that closer.
pub proof fn stop_is_never_put_off(
  voice: PlainVoice,
  level: Int,
  speed: Int,
  frames: Int,
  by_id: Bool,
  left: Int,
) {
  require voice.is_valid(), voice.ends_within(left), 0 <= level <= 32_766
  claim voice.with_volume(level, frames).ends_within(left)
  claim voice.with_pan(level, frames).ends_within(left)
  claim voice.with_speed(speed, frames).ends_within(left)
  claim voice.with_stop(frames).ends_within(left)
  claim voice.with_pause(frames, by_id).ends_within(left)
  claim voice.with_resume(frames, by_id).ends_within(left)
  claim voice.step().ends_within(max(left - 1, 0))
  claim if left == 0 { not voice.is_playing() }
}

// ---- Rule 5: Ids ----

// Every call that takes an id and may change something.
pub type CallById = set_volume(Volume) | set_pan(Pan) | set_pitch(Pitch) | stop | pause | resume

fn make(edit speakers: Mixer, id: VoiceId, call: CallById, over: Duration) {
  match call {
    :set_volume(volume) => speakers.set_volume(id, volume, over)
    :set_pan(pan) => speakers.set_pan(id, pan, over)
    :set_pitch(pitch) => speakers.set_pitch(id, pitch, over)
    :stop => speakers.stop(id, over)
    :pause => speakers.pause(id, over)
    :resume => speakers.resume(id, over)
  }
}

// A call with the id of a voice that has ended changes none that's playing, and doesn't bring it
// back. So the same goes for the next call.
pub fn ended_id_does_nothing(
  edit speakers: Mixer,
  id: VoiceId,
  call: CallById,
  over: Duration,
) -> ProofOnly<Bool> {
  claim result

  if speakers.is_playing(id) { return proof_only(true) }
  spec before = speakers.model()
  make(edit speakers, id, call, over)

  proof model.same_are_playing(before, speakers.model())
  proof_only(
    still_playing(speakers.model()) == still_playing(before) and not speakers.is_playing(id)
  )
}

// An id from a mixer with a different tag changes nothing at all, isn't playing, and isn't equal
// to one of this mixer's own.
pub fn other_mixers_id_does_nothing(
  edit speakers: Mixer,
  edit other: Mixer,
  call: CallById,
  sound: Sound,
  looping: Bool,
  volumes: [Volume; 2],
  pans: [Pan; 2],
  pitches: [Pitch; 2],
  times: [Duration; 2],
) -> ProofOnly<Bool> {
  require other.tag != speakers.tag
  claim result

  stray = other.play(sound, volumes[0], pans[0], looping, times[0], pitches[0])
  spec before = speakers
  make(edit speakers, stray, call, times[1])
  spec is_untouched = identical(speakers, before)
  is_reported = speakers.is_playing(stray)
  own = speakers.play(sound, volumes[1], pans[1], looping, times[1], pitches[1])

  proof_only(is_untouched and not is_reported and own != stray)
}

// ---- Rule 6: Attack ----

// A sound that's played once with no fade-in has every frame added at the given volume and pitch,
// from the first on, whatever else is playing. At pitch 1 and the mixer's rate, those are its
// samples.
pub fn sound_keeps_its_attack(
  edit speakers: Mixer,
  sound: Sound,
  volume: Volume,
  pan: Pan,
  fade_in: Duration,
  pitch: Pitch,
  edit out: [i16],
) -> ProofOnly<Bool> {
  require out.size % 2 == 0, fade_in <= 0s
  claim result

  rate = sound.sample_rate else speakers.sample_rate
  speed = speed_of(pitch, rate, speakers.sample_rate)
  spec others = speakers.model()
  _ = speakers.play(sound, volume, pan, false, fade_in, pitch)
  spec (voices, started) = (speakers.model(), speakers.model()[others.size])
  speakers.mix(edit out)

  // The new voice's levels stay at rest as it plays, and it's added last, on top of the others.
  spec (frames, level, position) = (out.size / 2, volume_level(volume), pan_level(pan))
  prove every i in 0..frames {
    heard(voices, i) == started.after(i).added_to(heard(others, i))
  }

  prove every i in 0..frames {
    if i * speed < 65_536 * sound.frames {
      started.after(i).added_to(heard(others, i))
        == heard(others, i).plus(value_at(sound.samples(), false, i * speed), level, position)
    }
  } by {
    model.plays_steadily(started, i)
  }

  spec is_heard = every i in 0..frames {
    if i * speed < 65_536 * sound.frames {
      frame_of(out, i)
        == heard(others, i).plus(value_at(sound.samples(), false, i * speed), level, position)
    }
  }

  spec is_as_recorded = every i in 0..min(frames, sound.frames) {
    frame_of(out, i) == heard(others, i).plus(sound.samples()[i], level, position)
  }

  proof_only(is_heard and (pitch != 1.0 or rate != speakers.sample_rate or is_as_recorded))
}

// ---- Rule 7: No skips ----

// However long a voice plays, it has moved by the sum of its frames' speeds until it's held, less
// any whole turns of a loop. None of those speeds is below 1/256 or above 256.
pub proof fn sound_never_drifts(voice: PlainVoice, frames: Int) {
  spec (start, later) = (voice.playback, voice.after(frames).playback)
  spec moving = voice.moving_frames(frames)
  spec distance = total_speed(start.speed, moving)

  require voice.is_valid(), voice.is_playing(), frames >= 0

  // A frame is only left out of the sum if the voice is both paused and silent in it.
  claim voice.moving_frames(frames + 1)
    == moving + if voice.after(frames).is_held() { 0 } else { 1 }
  claim later.speed == start.speed.after(frames)
  claim later.samples == start.samples and later.looping == start.looping
  claim 256 <= later.speed.level() <= 256 * 65_536 and distance >= 256 * moving
  claim if start.looping { later.place == (start.place + distance) % start.length() }
  claim if not start.looping { later.place == min(start.place + distance, start.length()) }

  decreases frames

  model.stays_valid(voice, frames)
  model.parts_move_apart(voice, frames)
  if voice.paused { model.fade_counts_down(voice.volume, frames) }
  if frames > 0 { sound_never_drifts(voice, frames - 1) }
}

pub spec fn total_speed(glide: Glide, frames: Int) -> Int {
  decreases frames

  if frames <= 0 {
    0
  } else {
    total_speed(glide, frames - 1) + glide.after(frames - 1).level()
  }
}

// No call moves a voice's place, or changes the speed that it has reached.
pub proof fn calls_never_skip(voice: PlainVoice, level: Int, frames: Int, by_id: Bool) {
  claim voice.with_volume(level, frames).playback == voice.playback
  claim voice.with_pan(level, frames).playback == voice.playback
  claim voice.with_stop(frames).playback == voice.playback
  claim voice.with_pause(frames, by_id).playback == voice.playback
  claim voice.with_resume(frames, by_id).playback == voice.playback
  claim voice.with_speed(level, frames).playback.place == voice.playback.place
  claim voice.with_speed(level, frames).playback.speed.value == voice.playback.speed.value
}

// After a change in pitch, each frame takes the speed at most a 256th of the way, rounded up,
// unless the call left the voice as it was. It never turns back or overshoots, and it has arrived
// once the time (or 256 frames) is up.
pub proof fn speed_only_glides(voice: PlainVoice, level: Int, frames: Int, elapsed: Int) {
  spec (changed, goal) = (voice.with_speed(level, frames), 65_536 * level)
  spec before = changed.after(elapsed).playback.speed.value
  spec after = changed.after(elapsed + 1).playback.speed.value

  require voice.is_valid(), elapsed >= 0

  claim before <= after <= goal or goal <= after <= before
  claim changed == voice
    or 256 * (after - before).abs() < (goal - voice.playback.speed.value).abs() + 256
  claim if elapsed >= max(frames, 256) { before == goal }

  model.speed_ignores_pauses(changed, elapsed)
  model.arrives_when_due(changed.playback.speed, elapsed)
}

// However long a voice is held, it adds nothing and doesn't end. Once it's resumed, its first frame
// plays the very place that it was held at, and moves it on as usual.
pub proof fn sound_resumes_where_it_was_held(
  voice: PlainVoice,
  waited: Int,
  frames: Int,
  by_id: Bool,
  sum: Stereo,
) {
  spec later = voice.after(waited)
  spec resumed = later.with_resume(frames, by_id)

  require voice.is_valid(), voice.is_playing(), voice.is_held(), waited >= 0
  require by_id or not voice.paused_by_id
  require sum.left == limited(sum.left), sum.right == limited(sum.right)

  claim later.is_held() and later.is_playing() and later.added_to(sum) == sum
  claim resumed.is_playing() and resumed.playback.place == voice.playback.place
  claim resumed.playback.value() == voice.playback.value()
  claim resumed.step().playback == resumed.playback.step()

  model.parts_move_apart(voice, waited)
  model.fade_counts_down(voice.volume, waited)
}

// ---- Rule 8: Never later ----

// Setting the volume, position or speed that a voice is heading for never makes it arrive later.
pub proof fn same_level_is_never_later(voice: PlainVoice, level: Int, frames: Int, elapsed: Int) {
  spec volume = voice.with_volume(level, frames).volume
  spec pan = voice.with_pan(level, frames).pan
  spec speed = voice.with_speed(level, frames).playback.speed

  require voice.is_valid(), elapsed >= 0

  claim if has_arrived(voice.volume, level, elapsed) { has_arrived(volume, level, elapsed) }
  claim if has_arrived(voice.pan, level, elapsed) { has_arrived(pan, level, elapsed) }
  claim if has_arrived(voice.playback.speed, level, elapsed) { has_arrived(speed, level, elapsed) }

  model.arrives_when_due(voice.volume, elapsed)
  model.arrives_when_due(volume, elapsed)
  model.arrives_when_due(voice.pan, elapsed)
  model.arrives_when_due(pan, elapsed)
  model.arrives_when_due(voice.playback.speed, elapsed)
  model.arrives_when_due(speed, elapsed)
}

// A voice that was fading to silence has ended, or is held, by the time that it would have got
// there.
pub proof fn silence_is_never_later(voice: PlainVoice, frames: Int, by_id: Bool, elapsed: Int) {
  spec (stopped, paused) = (voice.with_stop(frames), voice.with_pause(frames, by_id))

  require voice.is_valid(), elapsed >= 0, has_arrived(voice.volume, 0, elapsed)

  claim not stopped.after(elapsed).is_playing()
  claim paused.after(elapsed).is_held()

  model.fade_counts_down(voice.volume, elapsed)
  model.fades_out(stopped, elapsed, elapsed)
  model.parts_move_apart(paused, elapsed)
  model.fade_counts_down(paused.volume, elapsed)
}

// The glide is heading for this level, and is there in this many frames.
pub spec fn has_arrived(glide: Glide, level: Int, elapsed: Int) -> Bool {
  glide.goal == 65_536 * level and glide.after(elapsed).value == glide.goal
}

// ---- Rule 9: Pauses by id ----

// A voice that's paused by its id, before or after pausing all, stays so until it's resumed by its
// id.
pub proof fn own_pause_is_kept(voice: PlainVoice, level: Int, frames: Int, by_id: Bool) {
  claim has_own_pause(voice.with_pause(frames, by_id: true))
  claim if has_own_pause(voice) {
    has_own_pause(voice.with_volume(level, frames))
      and has_own_pause(voice.with_pan(level, frames))
      and has_own_pause(voice.with_speed(level, frames))
      and has_own_pause(voice.with_stop(frames))
      and has_own_pause(voice.with_pause(frames, by_id))
      and voice.with_resume(frames, by_id: false) == voice
      and has_own_pause(voice.step())
  }
}

pub spec fn has_own_pause(voice: PlainVoice) -> Bool { voice.paused and voice.paused_by_id }

// Resuming by id wakes any voice, and leaves no pause behind to outlast the next pause menu.
pub proof fn resume_by_id_undoes_both_pauses(voice: PlainVoice, times: [Int; 3]) {
  spec resumed = voice.with_resume(times[0], by_id: true)

  require voice.is_valid()

  claim not resumed.paused
  claim not resumed.with_pause(times[1], by_id: false).with_resume(times[2], by_id: false).paused
}

// ---- README.md's other rules about glides ----

// A new volume or position has arrived once its time (or 256 frames) is up. `speed_only_glides`
// says the same of a pitch.
pub proof fn change_is_on_time(voice: PlainVoice, level: Int, frames: Int, elapsed: Int) {
  spec (volume, pan) = (voice.with_volume(level, frames).volume, voice.with_pan(level, frames).pan)

  require voice.is_valid(), elapsed >= max(frames, 256)

  claim voice.stopped or voice.paused or has_arrived(volume, level, elapsed)
  claim has_arrived(pan, level, elapsed)

  model.arrives_when_due(volume, elapsed)
  model.arrives_when_due(pan, elapsed)
}

// A loop or a fade-in starts from silence, and any other sound at its volume. Each is at that
// volume once its time (or 256 frames) is up.
pub proof fn fade_in_is_on_time(
  serial: Int,
  samples: [i16],
  rate: model.Rate,
  level: Int,
  pan: Int,
  speed: Int,
  looping: Bool,
  frames: Int?,
  elapsed: Int,
) {
  spec volume = PlainVoice.started(serial, samples, rate, level, pan, speed, looping, frames).volume

  require elapsed >= max(frames else 0, 256)

  claim volume.value == if looping or frames is not none { 0 } else { 65_536 * level }
  claim has_arrived(volume, level, elapsed)

  model.arrives_when_due(volume, elapsed)
}

// ---- README.md's other rules about pauses ----

// Whatever came before a pause, the voice is held once its time (or 256 frames) is up, and at once
// if it was silent.
pub proof fn pause_is_on_time(voice: PlainVoice, frames: Int, by_id: Bool, elapsed: Int) {
  require voice.is_valid(), elapsed >= 0
  claim if elapsed >= max(frames, 256) or voice.volume.value == 0 {
    voice.with_pause(frames, by_id).after(elapsed).is_held()
  }

  model.parts_move_apart(voice.with_pause(frames, by_id), elapsed)
  model.fade_counts_down(voice.with_pause(frames, by_id).volume, elapsed)
}

// Nothing but a resume undoes a pause, or puts off its silence.
pub proof fn pause_is_never_put_off(voice: PlainVoice, level: Int, frames: Int, by_id: Bool) {
  require voice.is_valid(), voice.paused
  claim is_held_no_later(voice.with_volume(level, frames), voice)
  claim is_held_no_later(voice.with_pan(level, frames), voice)
  claim is_held_no_later(voice.with_speed(level, frames), voice)
  claim is_held_no_later(voice.with_stop(frames), voice)
  claim is_held_no_later(voice.with_pause(frames, by_id), voice)
}

pub spec fn is_held_no_later(changed: PlainVoice, voice: PlainVoice) -> Bool {
  changed.paused
    and changed.volume.goal == 0
    and changed.volume.frames_left() <= voice.volume.frames_left()
}

// A pause never loses a voice's volume. Within its time (or 256 frames), the resume gets to the one
// that the voice was at or heading for, or to one that was set in between.
pub proof fn sound_resumes_to_its_volume(
  voice: PlainVoice,
  fade_out: Int,
  pauses_by_id: Bool,
  waited: Int,
  level: Int,
  fade_in: Int,
  by_id: Bool,
) {
  spec later = voice.with_pause(fade_out, pauses_by_id).after(waited)

  require voice.is_valid(), not voice.paused, not voice.stopped, waited >= 0
  require by_id or not pauses_by_id

  claim later.with_resume(fade_in, by_id).volume.goal == voice.volume.goal
  claim later.with_resume(fade_in, by_id).volume.frames_left() <= max(fade_in, 256)
  claim later.with_volume(level, 0).with_resume(fade_in, by_id).volume
    == later.volume.aimed_at(level, fade_in)

  model.parts_move_apart(voice.with_pause(fade_out, pauses_by_id), waited)
}
