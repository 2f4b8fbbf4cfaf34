// Mixes some voices into a stretch of output, one bus at a time.

must only panic explicitly

import ./bus { Bus, frame_of, lanes, most_rows }
import ./model { PlainVoice, Stereo, advanced, mixed, split_in_time, steps_add_up }
import ./ramp { Frame, last_frame }
import ./voice { Voice }

const bus_frames = most_rows * lanes

// `out` begins at frame `now`. The voices are added to it if `adding` is set, and otherwise replace
// it. Returns the index of the first voice that may have ended.
pub fn mix_group(edit voices: [Voice], now: Frame, adding: Bool, edit out: [i16]) -> Size? {
  require now + out.size / 2 <= last_frame
  proved require every playing in voices { playing.is_valid_at(now) }
  claim have_moved_on(old voices, voices, now, now + out.size / 2, result)
  claim contains_mix(out, out.size / 2, models(old voices, now), adding, old out)
  claim if result is some(at) { at < voices.size }

  frames = out.size / 2
  var first_ended: Size? = none
  for done in 0..frames by bus_frames {
    // The first `done` frames are finished, the rest are untouched, and the voices have kept up.
    invariant contains_mix(out, min(done, frames), models(old voices, now), adding, old out)
    invariant have_moved_on(old voices, voices, now, now + min(done, frames), first_ended)
    invariant every i in 2 * done..out.size { out[i] == (old out)[i] }

    // To the plain mixer, this bus is a new block for voices that have moved on by `done` frames.
    spec (before, end) = (models(old voices, now), min(done + bus_frames, frames))
    prove models(voices, now + done) == advanced(before, done)
    prove every i in done..end {
      mixed(before, i, start_of(old out, adding, i))
        == mixed(advanced(before, done), i - done, start_of(old out, adding, i))
    } by {
      split_in_time(before, done, i, start_of(old out, adding, i))
    }

    prove every i in 0..voices.size {
      before[i].after(done).after(end - done) == before[i].after(end)
    } by {
      steps_add_up(before[i], done, end - done)
    }

    edit part = out[2 * done..2 * min(done + bus_frames, frames)]
    ended = if part.size > 2 * lanes {
      mix_bus<most_rows>(edit voices, now + done, adding, edit part)
    } else {
      mix_bus<1>(edit voices, now + done, adding, edit part)
    }

    if ended is some(at) { first_ended = earliest(first_ended, at) }
  }

  first_ended
}

simd fn mix_bus<rows>(edit voices: [Voice], now: Frame, adding: Bool, edit out: [i16]) -> Size? {
  require rows <= most_rows, out.size <= 2 * rows * lanes, now + out.size / 2 <= last_frame
  proved require every playing in voices { playing.is_valid_at(now) }
  claim have_moved_on(old voices, voices, now, now + out.size / 2, result)
  claim contains_mix(out, out.size / 2, models(old voices, now), adding, old out)
  claim if result is some(at) { at < voices.size }

  end = now + out.size / 2
  var sum = if adding { Bus<rows>.read_from(out) } else { Bus<rows>.silent() }
  var first_ended: Size? = none
  for at in 0..voices.size {
    invariant have_moved_on((old voices)[..at], voices[..at], now, end, first_ended)
    invariant every i in 0..end - now {
      sum.frame(i) == mixed(models(old voices, now)[..at], i, start_of(out, adding, i))
    }

    if voices[at].add_to(edit sum, now, end) { first_ended = earliest(first_ended, at) }
  }

  sum.write_to(edit out)
  first_ended
}

pub fn earliest(so_far: Size?, at: Size) -> Size { min(so_far else at, at) }

pub spec fn models(voices: [Voice], now: Frame) -> [PlainVoice] {
  voices.map(playing => playing.model(now))
}

// Each voice has taken a step for each frame, and none before `first_ended` has ended on the way.
pub spec fn have_moved_on(
  before: [Voice],
  after: [Voice],
  now: Frame,
  end: Frame,
  first_ended: Size?,
) -> Bool {
  after.size == before.size and every i, playing in after {
    playing.serial == before[i].serial
      and playing.is_valid_at(end)
      and playing.model(end) == before[i].model(now).after(end - now)
      and (not playing.has_ended(end)
        or before[i].has_ended(now)
        or (first_ended is some(at) and at <= i))
  }
}

// The first frames of `out` are the plain sum of the voices, on top of `before` if `adding` is set.
pub spec fn contains_mix(
  out: [i16],
  frames: Size,
  voices: [PlainVoice],
  adding: Bool,
  before: [i16],
) -> Bool {
  2 * frames <= out.size and out.size == before.size and every i in 0..frames {
    frame_of(out, i) == mixed(voices, i, start_of(before, adding, i))
  }
}

pub spec fn start_of(before: [i16], adding: Bool, i: Size) -> Stereo {
  require 2 * i + 1 < before.size

  if adding { frame_of(before, i) } else { Stereo { left: 0, right: 0 } }
}
