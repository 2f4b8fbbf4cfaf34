// How the plain mixer's work can be split, by time and by voices.

part of model

pub proof fn steps_add_up(voice: PlainVoice, first: Int, second: Int) {
  require first >= 0, second >= 0
  claim voice.after(first).after(second) == voice.after(first + second)
  decreases second

  if second > 0 { steps_add_up(voice, first, second - 1) }
}

proof fn advances_add_up(voices: [PlainVoice], first: Int, second: Int) {
  require first >= 0, second >= 0
  claim advanced(advanced(voices, first), second) == advanced(voices, first + second)

  prove every i in 0..voices.size {
    voices[i].after(first).after(second) == voices[i].after(first + second)
  } by {
    steps_add_up(voices[i], first, second)
  }
}

pub proof fn split_in_time(voices: [PlainVoice], done: Int, frame: Int, start: Stereo) {
  require 0 <= done <= frame
  claim mixed(voices, frame, start) == mixed(advanced(voices, done), frame - done, start)
  decreases voices.size

  if voices.size > 0 {
    split_in_time(voices[..voices.size - 1], done, frame, start)
    steps_add_up(voices[voices.size - 1], done, frame - done)
  }
}

pub proof fn split_by_voices(voices: [PlainVoice], at: Int, frame: Int, start: Stereo) {
  require 0 <= at <= voices.size
  claim mixed(voices, frame, start) == mixed(voices[at..], frame, mixed(voices[..at], frame, start))
  decreases voices.size

  if at < voices.size { split_by_voices(voices[..voices.size - 1], at, frame, start) }
}

pub proof fn stays_valid(voice: PlainVoice, frames: Int) {
  require voice.is_valid()
  claim voice.after(frames).is_valid()
  claim voice.after(frames).serial == voice.serial and voice.after(frames).stopped == voice.stopped
  claim if not voice.is_playing() { not voice.after(frames).is_playing() }
  decreases frames

  if frames > 0 { stays_valid(voice, frames - 1) }
}

// Dropping the voices that have ended changes nothing that's heard, or that's left later on.
proof fn ended_voices_can_go(voices: [PlainVoice], frames: Int) {
  require every voice in voices { voice.is_valid() }
  claim heard(still_playing(voices), frames) == heard(voices, frames)
  claim still_playing(advanced(still_playing(voices), frames))
    == still_playing(advanced(voices, frames))
  decreases voices.size

  if voices.last() is some(newest) {
    older = voices[..voices.size - 1]
    ended_voices_can_go(older, frames)
    stays_valid(newest, frames)
    prove voices == older + [newest]
    prove still_playing(voices)
      == if newest.is_playing() { still_playing(older) + [newest] } else { still_playing(older) }
  }
}

pub proof fn same_after_a_sweep(voices: [PlainVoice], done: Int, frames: Int) {
  spec swept = still_playing(advanced(voices, done))

  require 0 <= done <= frames, every voice in voices { voice.is_valid() }

  claim every i in done..frames { heard(swept, i - done) == heard(voices, i) } by {
    ended_voices_can_go(advanced(voices, done), i - done)
    split_in_time(voices, done, i, Stereo { left: 0, right: 0 })
  }

  claim still_playing(advanced(swept, frames - done)) == still_playing(advanced(voices, frames))

  prove every voice in voices { voice.after(done).is_valid() } by { stays_valid(voice, done) }
  ended_voices_can_go(advanced(voices, done), frames - done)
  advances_add_up(voices, done, frames - done)
}

pub proof fn fades_out(voice: PlainVoice, left: Int, frames: Int) {
  require voice.is_valid(), voice.ends_within(left), frames >= 0
  claim voice.after(frames).ends_within(max(left - frames, 0))
  claim if frames >= left { not voice.after(frames).is_playing() }
  decreases frames

  stays_valid(voice, frames)
  if frames > 0 { fades_out(voice, left, frames - 1) }
}

pub proof fn all_fade_out(voices: [PlainVoice], left: Int, frame: Int) {
  require 0 <= left <= frame, every voice in voices { voice.is_valid() and voice.ends_within(left) }
  claim heard(voices, frame) == Stereo { left: 0, right: 0 }
  decreases voices.size

  if voices.last() is some(newest) {
    all_fade_out(voices[..voices.size - 1], left, frame)
    fades_out(newest, left, frame)
  }
}

pub proof fn same_are_playing(before: [PlainVoice], after: [PlainVoice]) {
  require after.size == before.size
  require every i, was in before {
    after[i] == was or not (was.is_playing() or after[i].is_playing())
  }

  claim still_playing(after) == still_playing(before)
  decreases before.size

  if before.size > 0 {
    same_are_playing(before[..before.size - 1], after[..before.size - 1])
  }
}

pub proof fn gain_is_smooth(volume: Int, near: Int, next_volume: Int, next_near: Int) {
  require 0 <= volume <= 32_766, 0 <= next_volume <= 32_766, (next_volume - volume).abs() <= 128
  require 0 <= near <= 32_766, 0 <= next_near <= 32_766, (next_near - near).abs() <= 128
  claim (speaker_gain(next_volume, next_near) - speaker_gain(volume, near)).abs() <= 390

  (share, next_share) =
    (near + times(near, 32_766 - near), next_near + times(next_near, 32_766 - next_near))
  prove (next_share - share).abs() <= 256 and 0 <= share <= 32_766
  prove (next_volume * next_share - volume * share).abs() <= 384 * 32_766
}

pub proof fn playback_stays_valid(playback: Playback, frames: Int) {
  require playback.is_valid()
  claim playback.after(frames).is_valid()
  decreases frames

  if frames > 0 { playback_stays_valid(playback, frames - 1) }
}

pub proof fn rest_is_kept(glide: Glide, frames: Int) {
  claim if glide.stride == 0 and glide.value == glide.goal { glide.after(frames) == glide }
  decreases frames

  if frames > 0 { rest_is_kept(glide, frames - 1) }
}

pub proof fn arrives_when_due(glide: Glide, frames: Int) {
  spec later = glide.after(frames)

  require glide.stride > 0 or (glide.stride == 0 and glide.value == glide.goal), frames >= 0

  claim later.goal == glide.goal
    and later.distance() == max(glide.distance() - frames * glide.stride, 0)
  claim later.stride == glide.stride or (later.stride == 0 and later.distance() == 0)
  claim (later.value == glide.goal) == (frames >= glide.frames_left())

  decreases frames

  if frames > 0 { arrives_when_due(glide, frames - 1) }
}

pub proof fn fade_counts_down(fade: Glide, frames: Int) {
  require fade.is_valid(), fade.goal == 0, frames >= 0
  claim fade.after(frames).is_valid() and fade.after(frames).goal == 0
  claim fade.after(frames).frames_left() == max(fade.frames_left() - frames, 0)
  claim (fade.after(frames).value == 0) == (frames >= fade.frames_left())
  decreases frames

  if frames > 0 { fade_counts_down(fade, frames - 1) }
}

// A voice's playback moves until the voice is held, and then waits.
pub spec fn PlainVoice.playback_after(self, frames: Int) -> Playback {
  @playback.after(@moving_frames(frames)).held_for(frames - @moving_frames(frames))
}

pub proof fn parts_move_apart(voice: PlainVoice, frames: Int) {
  require voice.is_valid(), frames >= 0
  claim voice.after(frames) == PlainVoice {
    ..voice,
    playback: voice.playback_after(frames),
    volume: voice.volume.after(frames),
    pan: voice.pan.after(frames),
  }

  decreases frames

  if frames > 0 {
    parts_move_apart(voice, frames - 1)
    if voice.paused { fade_counts_down(voice.volume, frames - 1) }
  }
}

pub proof fn speed_ignores_pauses(voice: PlainVoice, frames: Int) {
  claim voice.after(frames).playback.speed == voice.playback.speed.after(frames)
  decreases frames

  if frames > 0 { speed_ignores_pauses(voice, frames - 1) }
}

// While nothing is gliding, a voice only changes its place.
pub proof fn plays_steadily(voice: PlainVoice, frames: Int) {
  spec place = voice.playback.place + frames * voice.playback.speed.level()

  require voice.is_valid(), not voice.paused, frames >= 0
  require voice.volume.stride == 0, voice.pan.stride == 0, voice.playback.speed.stride == 0

  claim if place < voice.playback.length() {
    voice.after(frames) == PlainVoice { ..voice, playback: Playback { ..voice.playback, place } }
  }

  decreases frames

  if frames > 0 { plays_steadily(voice, frames - 1) }
}
