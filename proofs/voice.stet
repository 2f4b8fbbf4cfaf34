// Why a voice, which reads its place and its levels from the clock, plays what the plain one does.

part of voice

// The plain voice's place in its recording, `frames` after `now`.
spec fn Voice.place_after(self, now: Frame, frames: Size) -> Int {
  place = @cursor(now) + frames
  if @looping and @frames() > 0 { place % @frames() } else { min(place, @frames()) }
}

proof fn follows_model(voice: Voice, now: Frame, frames: Frame) {
  require voice.is_valid_at(now), not voice.is_pitched()
  claim voice.volume.is_valid_at(now + frames) and voice.pan.is_valid_at(now + frames)
  claim voice.model(now).after(frames) == PlainVoice {
    ..voice.model(now),
    playback: Playback {
      ..voice.model(now).playback,
      place: 65_536 * voice.place_after(now, frames),
    },
    volume: voice.volume.model(now + frames),
    pan: voice.pan.model(now + frames),
  }

  decreases frames

  ramp.follows_model(voice.volume, now, now + frames)
  ramp.follows_model(voice.pan, now, now + frames)
  if frames > 0 {
    follows_model(voice, now, frames - 1)
    ramp.follows_model(voice.volume, now + frames - 1, now + frames)
    ramp.follows_model(voice.pan, now + frames - 1, now + frames)
    if voice.frames() > 0 {
      next_remainder(voice.cursor(now) + frames - 1, voice.frames())
    }
  }
}

proof fn next_remainder(n: Int, size: Int) {
  require n >= 0, size > 0
  claim (n + 1) % size == if n % size + 1 < size { n % size + 1 } else { 0 }
}

// The padding repeats the recording, even one that's shorter than it.
proof fn padding_repeats(padded: [i16], at: Int) {
  require is_padded(padded), padded.size > padding, 0 <= at < padded.size
  claim padded[at] == padded[at % (padded.size - padding)]
  decreases at

  size = padded.size - padding
  if at >= size { padding_repeats(padded, at - size) }
}

// A voice that has faded out is still mixed, but at volume 0, which adds nothing.
proof fn adds_as_model(voice: Voice, now: Frame, i: Frame, sum: Stereo) {
  require voice.is_valid_at(now), not voice.is_pitched(), i < padding
  require sum.left == limited(sum.left), sum.right == limited(sum.right)
  claim voice.model(now).after(i).added_to(sum)
    == if voice.cursor(now) + (if voice.looping { 0 } else { i }) < voice.frames() {
      sum.plus(
        voice.padded.value[voice.cursor(now) + i],
        voice.volume.level(now + i),
        voice.pan.level(now + i),
      )
    } else {
      sum
    }

  follows_model(voice, now, i)
  if voice.cursor(now) < voice.frames() {
    padding_repeats(voice.padded.value, voice.cursor(now) + i)
  }
}
