// Why a voice, which reads its place and its levels from the clock, plays what the plain one does.

part of voice

// The plain voice's place in its recording, `frames` after `now`, if it isn't pitched.
spec fn Voice.place_after(self, now: Frame, frames: Size) -> Int {
  place = @cursor(now) + frames
  if @looping and @frames() > 0 { place % @frames() } else { min(place, @frames()) }
}

// A voice's volume and position follow their ramps, and its playback moves until it's held.
proof fn levels_and_playback_follow_model(voice: Voice, now: Frame, frames: Frame) {
  spec moving = voice.moving_frames(now, frames)

  require voice.is_valid_at(now)

  claim voice.volume.is_valid_at(now + frames) and voice.pan.is_valid_at(now + frames)
  claim voice.model(now).after(frames) == PlainVoice {
    ..voice.model(now),
    playback: voice.model(now).playback.after(moving).held_for(frames - moving),
    volume: voice.volume.model(now + frames),
    pan: voice.pan.model(now + frames),
  }

  ramp.arrives_with_model(voice.volume, now)
  ramp.follows_model(voice.volume, now, now + frames)
  ramp.follows_model(voice.pan, now, now + frames)  // A position is a ramp too.
  model.parts_move_apart(voice.model(now), frames)
}

// At its normal speed, a playback moves by one whole sample in each frame, as the clock does.
proof fn unpitched_playback_follows_clock(voice: Voice, now: Frame, frames: Frame) {
  require voice.is_valid_at(now), not voice.is_pitched()
  claim voice.model(now).playback.after(frames)
    == Playback { ..voice.model(now).playback, place: 65_536 * voice.place_after(now, frames) }
  decreases frames

  if frames > 0 {
    unpitched_playback_follows_clock(voice, now, frames - 1)
    if voice.frames() > 0 {
      next_remainder(voice.cursor(now) + frames - 1, voice.frames())
    }
  }
}

proof fn next_remainder(n: Int, size: Int) {
  require n >= 0, size > 0
  claim (n + 1) % size == if n % size + 1 < size { n % size + 1 } else { 0 }
}

// A voice that has faded out is still mixed, but at volume 0, which adds nothing.
proof fn adds_as_model(voice: Voice, now: Frame, i: Frame, sum: Stereo) {
  require voice.is_valid_at(now), voice.route is :by_clock(_), i < padding
  require sum.left == limited(sum.left), sum.right == limited(sum.right)
  claim voice.model(now).after(i).added_to(sum)
    == if voice.cursor(now) + (if voice.looping { 0 } else { i }) < voice.frames() {
      sum.plus(
        voice.padded.value[voice.cursor(now) + i],
        voice.volume.level(now + i),
        voice.pan.level(now + i),
      )
    } else {
      sum
    }

  levels_and_playback_follow_model(voice, now, i)
  unpitched_playback_follows_clock(voice, now, i)
  if voice.cursor(now) < voice.frames() {
    sound.padding_repeats(voice.padded.value, voice.cursor(now) + i)
  }
}

// What the plain voice does over a bus, in terms of the padded recording and the ramps.
proof fn plays_its_samples<rows>(voice: Voice, out: Bus<rows>, now: Frame, end: Frame) {
  require voice.is_valid_at(now), voice.route is :by_clock(_)
  require rows <= most_rows, now <= end <= now + rows * lanes
  claim voice.volume.is_valid_at(end) and voice.pan.is_valid_at(end)
  claim voice.model(now).after(end - now) == PlainVoice {
    ..voice.model(now),
    playback: Playback {
      ..voice.model(now).playback,
      place: 65_536 * voice.place_after(now, end - now),
    },
    volume: voice.volume.model(end),
    pan: voice.pan.model(end),
  }

  claim every i in 0..end - now {
    voice.model(now).after(i).added_to(out.frame(i))
      == if voice.cursor(now) + (if voice.looping { 0 } else { i }) < voice.frames() {
        out.frame(i).plus(
          voice.padded.value[voice.cursor(now) + i],
          voice.volume.level(now + i),
          voice.pan.level(now + i),
        )
      } else {
        out.frame(i)
      }
  } by {
    adds_as_model(voice, now, i, out.frame(i))
  }

  levels_and_playback_follow_model(voice, now, end - now)
  unpitched_playback_follows_clock(voice, now, end - now)
}

// A pitched voice is still mixed after its end, but with values of 0, which add nothing either. A
// held one is at volume 0, so its value doesn't matter.
proof fn adds_value(voice: Voice, now: Frame, i: Frame, value: Int, sum: Stereo) {
  require voice.is_valid_at(now)
  require value == voice.model(now).playback.after(i).value()
    or (voice.pause_state.is_paused() and i >= voice.volume.frames_left(now))
  require sum.left == limited(sum.left), sum.right == limited(sum.right)
  claim voice.model(now).after(i).added_to(sum)
    == sum.plus(value, voice.volume.level(now + i), voice.pan.level(now + i))

  levels_and_playback_follow_model(voice, now, i)
}
