// Mixes some voices into a stretch of output, one bus at a time.

must only panic explicitly

import ./bus { Bus, lanes }
import ./ramp { Frame, last_frame }
import ./voice { Voice, most_rows }

const bus_frames = most_rows * lanes

// `out` begins at frame `now`. The voices are added to it if `adding` is set, and otherwise replace
// it. Returns the place of the first voice that may have ended.
pub fn mix_group(edit voices: [Voice], now: Frame, adding: Bool, edit out: [i16]) -> Size? {
  require now + out.size / 2 <= last_frame
  proved require every playing in voices { playing.is_valid_at(now) }
  claim every i, playing in voices {
    playing.serial == (old voices)[i].serial and playing.is_valid_at(now + out.size / 2)
  }

  claim if result is some(at) { at < voices.size }

  frames = out.size / 2
  var first_ended: Size? = none
  for done in 0..frames by bus_frames {
    invariant every i, playing in voices {
      playing.serial == (old voices)[i].serial and playing.is_valid_at(now + done)
    }

    invariant if first_ended is some(at) { at < voices.size }

    edit part = out[2 * done..2 * min(done + bus_frames, frames)]
    ended = if part.size > 2 * lanes {
      mix_bus<most_rows>(edit voices, now + done, adding, edit part)
    } else {
      mix_bus<1>(edit voices, now + done, adding, edit part)
    }

    if ended is some(at) { first_ended = earliest(first_ended, at) }
  }

  first_ended
}

simd fn mix_bus<rows>(edit voices: [Voice], now: Frame, adding: Bool, edit out: [i16]) -> Size? {
  require rows <= most_rows, out.size <= 2 * rows * lanes, now + out.size / 2 <= last_frame
  proved require every playing in voices { playing.is_valid_at(now) }
  claim every i, playing in voices {
    playing.serial == (old voices)[i].serial and playing.is_valid_at(now + out.size / 2)
  }

  claim if result is some(at) { at < voices.size }

  end = now + out.size / 2
  var sum = if adding { Bus<rows>.read_from(out) } else { Bus<rows>.silent() }
  var first_ended: Size? = none
  for at in 0..voices.size {
    if voices[at].add_to(edit sum, now, end) { first_ended = earliest(first_ended, at) }
  }

  sum.write_to(edit out)
  first_ended
}

pub fn earliest(so_far: Size?, at: Size) -> Size { min(so_far else at, at) }
