// The plain mixer that the claims are about. It works one frame at a time, in numbers that can't
// wrap, with no clock, vectors or caches. It's never compiled, and mustn't use the package's code.

part proofs/model

// A level on its way to a goal. Its stride is how far it moves in a frame, and all three fields
// count in 65,536ths of a level. A volume or a position has levels from 0 to 32,766, and a voice's
// speed has one for each 65,536th of a sample.
pub spec data Glide { value: Int, goal: Int, stride: Int }

pub spec fn Glide.resting_at(level: Int) -> Glide {
  Glide { value: 65_536 * level, goal: 65_536 * level, stride: 0 }
}

pub spec fn Glide.is_valid(self) -> Bool {
  0 <= @value <= 65_536 * 32_766
    and 0 <= @goal <= 65_536 * 32_766
    and 0 <= @stride <= 65_536 * 128
    and (@stride > 0 or @value == @goal)
}

pub spec fn Glide.level(self) -> Int { @value.floor_div(65_536) }

pub spec fn Glide.distance(self) -> Int { (@goal - @value).abs() }

// Sets off from the current value, with the shortest stride that arrives within the frames, or 256.
pub spec fn Glide.aimed_at(self, level: Int, frames: Int) -> Glide {
  claim result.frames_left() <= max(frames, 256)

  goal = 65_536 * level
  Glide { value: @value, goal, stride: divided_up((goal - @value).abs(), max(frames, 256)) }
}

// The same, unless this glide is for that level already, and gets there no later.
pub spec fn Glide.heading_for(self, level: Int, frames: Int) -> Glide {
  claim result.frames_left() <= max(frames, 256)

  fresh = @aimed_at(level, frames)
  if @goal == fresh.goal and @frames_left() <= fresh.frames_left() { self } else { fresh }
}

// The number of frames that are played before the first one at the goal.
pub spec fn Glide.frames_left(self) -> Int {
  if @stride <= 0 { 0 } else { divided_up(@distance(), @stride) }
}

// The same glide, one frame later.
pub spec fn Glide.step(self) -> Glide {
  if @distance() <= @stride { return Glide { value: @goal, goal: @goal, stride: 0 } }
  Glide { ..self, value: if @value < @goal { @value + @stride } else { @value - @stride } }
}

pub spec fn Glide.after(self, frames: Int) -> Glide {
  decreases frames

  if frames <= 0 { self } else { @after(frames - 1).step() }
}

// A recording, and a place that moves through it. The place is in 65,536ths of a sample.
pub spec data Playback { samples: List<i16>, looping: Bool, place: Int, speed: Glide }

pub spec fn Playback.length(self) -> Int { 65_536 * @samples.size }

// The speed is from 1/256 to 256, and the place is in the recording unless that has run out.
pub spec fn Playback.is_valid(self) -> Bool {
  1 << 24 <= @speed.value <= 1 << 40
    and 1 << 24 <= @speed.goal <= 1 << 40
    and 0 <= @speed.stride < 1 << 32
    and (@speed.stride > 0 or @speed.value == @speed.goal)
    and (0 <= @place < @length() or (@place == @length() and (not @looping or @place == 0)))
}

pub spec fn Playback.has_more(self) -> Bool { 0 <= @place < @length() }

pub spec fn Playback.value(self) -> Int { value_at(@samples, @looping, @place) }

// What's played at a place. After the last sample comes the first in a loop, and 0 otherwise.
pub spec fn value_at(samples: [i16], looping: Bool, place: Int) -> Int {
  if place < 0 or place >= 65_536 * samples.size { return 0 }
  at = place / 65_536
  after_last = if looping { Int(samples[0]) } else { 0 }
  next = if at + 1 < samples.size { Int(samples[at + 1]) } else { after_last }
  on_line(samples[at], next, place % 65_536)
}

// One frame later. At its end, a loop wraps around and any other stays.
pub spec fn Playback.step(self) -> Playback {
  next = @place + @speed.level()
  place = if next < @length() {
    next
  } else if @looping and @length() > 0 {
    next % @length()
  } else {
    @length()
  }

  Playback { ..self, place, speed: @speed.step() }
}

pub spec fn Playback.after(self, frames: Int) -> Playback {
  decreases frames

  if frames <= 0 { self } else { @after(frames - 1).step() }
}

// The place stays where it is, and the speed goes on gliding.
pub spec fn Playback.held_for(self, frames: Int) -> Playback {
  Playback { ..self, speed: @speed.after(frames) }
}

pub type Rate = u32 where it > 0

pub spec data PlainVoice {
  serial: Int,
  sound_rate: Rate,  // It only serves to turn a pitch into a speed.
  playback: Playback,
  stopped: Bool,
  paused: Bool,
  paused_by_id: Bool,  // And not just by pausing all.
  chosen_volume: Int,  // The level that it was last played at or set to.
  volume: Glide,
  pan: Glide,
}

// A sound that plays once, with no fade-in, starts at its volume. Any other glides up from silence.
pub spec fn PlainVoice.started(
  serial: Int,
  samples: [i16],
  sound_rate: Rate,
  volume: Int,
  pan: Int,
  speed: Int,
  looping: Bool,
  fade_frames: Int?,
) -> PlainVoice {
  PlainVoice {
    serial,
    sound_rate,
    playback: Playback { samples, looping, place: 0, speed: Glide.resting_at(speed) },
    stopped: false,
    paused: false,
    paused_by_id: false,
    chosen_volume: volume,
    volume: if not looping and fade_frames is none {
      Glide.resting_at(volume)
    } else {
      Glide.resting_at(0).aimed_at(volume, fade_frames else 0)
    },
    pan: Glide.resting_at(pan),
  }
}

// Every voice of a real mixer is proved to be like this.
pub spec fn PlainVoice.is_valid(self) -> Bool {
  @volume.is_valid()
    and @pan.is_valid()
    and @volume.goal == (if @stopped or @paused { 0 } else { 65_536 * @chosen_volume })
    and (@paused or not @paused_by_id)
    and 0 <= @chosen_volume <= 32_766
    and @playback.is_valid()
}

pub spec fn PlainVoice.is_playing(self) -> Bool {
  @playback.has_more() and not (@stopped and @volume.value == 0)
}

// It's paused, and its fade is over.
pub spec fn PlainVoice.is_held(self) -> Bool { @paused and @volume.value == 0 }

// It's stopped, and its fade is over in at most this many frames.
pub spec fn PlainVoice.ends_within(self, frames: Int) -> Bool {
  @stopped and @volume.frames_left() <= frames
}

pub spec fn PlainVoice.with_volume(self, level: Int, frames: Int) -> PlainVoice {
  if @stopped {
    self
  } else if @paused {
    PlainVoice { ..self, chosen_volume: level }
  } else {
    PlainVoice { ..self, chosen_volume: level, volume: @volume.heading_for(level, frames) }
  }
}

pub spec fn PlainVoice.with_pan(self, level: Int, frames: Int) -> PlainVoice {
  PlainVoice { ..self, pan: @pan.heading_for(level, frames) }
}

pub spec fn PlainVoice.with_speed(self, level: Int, frames: Int) -> PlainVoice {
  speed = @playback.speed.heading_for(level, frames)
  PlainVoice { ..self, playback: Playback { ..@playback, speed } }
}

pub spec fn PlainVoice.with_stop(self, frames: Int) -> PlainVoice {
  claim result.ends_within(max(frames, 256)) and result.serial == @serial

  PlainVoice { ..self, stopped: true, volume: @volume.heading_for(0, frames) }
}

pub spec fn PlainVoice.with_pause(self, frames: Int, by_id: Bool) -> PlainVoice {
  volume = @volume.heading_for(0, frames)
  PlainVoice { ..self, paused: true, paused_by_id: @paused_by_id or by_id, volume }
}

pub spec fn PlainVoice.with_resume(self, frames: Int, by_id: Bool) -> PlainVoice {
  if not @paused or (@paused_by_id and not by_id) { return self }
  volume = if @stopped { @volume } else { @volume.aimed_at(@chosen_volume, frames) }
  PlainVoice { ..self, paused: false, paused_by_id: false, volume }
}

// The same voice, one frame later.
pub spec fn PlainVoice.step(self) -> PlainVoice {
  playback = if @is_held() { @playback.held_for(1) } else { @playback.step() }
  PlainVoice { ..self, playback, volume: @volume.step(), pan: @pan.step() }
}

pub spec fn PlainVoice.after(self, frames: Int) -> PlainVoice {
  decreases frames

  if frames <= 0 { self } else { @after(frames - 1).step() }
}

// How many of the next frames come before the voice is held.
pub spec fn PlainVoice.moving_frames(self, frames: Int) -> Int {
  if @paused { min(@volume.frames_left(), frames) } else { frames }
}

pub spec fn PlainVoice.gains(self) -> Stereo { gains_at(@volume.level(), @pan.level()) }

pub spec fn PlainVoice.added_to(self, sum: Stereo) -> Stereo {
  opaque

  if @is_playing() { sum.plus(@playback.value(), @volume.level(), @pan.level()) } else { sum }
}

pub spec fn advanced(voices: [PlainVoice], frames: Int) -> [PlainVoice] {
  voices.map(voice => voice.after(frames))
}

pub spec fn still_playing(voices: [PlainVoice]) -> [PlainVoice] {
  voices.filter(voice => voice.is_playing())
}

// What's heard in this many frames, if nothing is changed before then.
pub spec fn heard(voices: [PlainVoice], frame: Int) -> Stereo {
  mixed(voices, frame, Stereo { left: 0, right: 0 })
}

// Adds the voices to `start`, oldest first, as they'll be in this many frames.
pub spec fn mixed(voices: [PlainVoice], frame: Int, start: Stereo) -> Stereo {
  newest = voices.last() else return start
  newest.after(frame).added_to(mixed(voices[..voices.size - 1], frame, start))
}

// A number for each speaker, such as a frame of output or a voice's gains.
pub spec data Stereo { left: Int, right: Int }

// Adds a sample at some volume and position.
pub spec fn Stereo.plus(self, sample: Int, volume: Int, pan: Int) -> Stereo {
  opaque

  claim if volume == 0 or sample == 0 { result == @plus_scaled(0, 0, 0) }

  gains = gains_at(volume, pan)
  @plus_scaled(sample, gains.left, gains.right)
}

pub spec fn Stereo.plus_scaled(self, sample: Int, left_gain: Int, right_gain: Int) -> Stereo {
  Stereo {
    left: limited(@left + times(sample, left_gain)),
    right: limited(@right + times(sample, right_gain)),
  }
}

spec fn gains_at(volume: Int, pan: Int) -> Stereo {
  Stereo { left: speaker_gain(volume, 32_766 - pan), right: speaker_gain(volume, pan) }
}

// A speaker's gain for a sound, whose nearness is 32,766 beside it and 0 beside the other one.
spec fn speaker_gain(volume: Int, nearness: Int) -> Int {
  times(volume, nearness + times(nearness, 32_766 - nearness))
}

// The value that's some 65,536ths of the way from one sample to the next. A half is rounded up.
pub spec fn on_line(first: Int, second: Int, fraction: Int) -> Int {
  opaque

  claim if fraction == 0 { result == first }

  first + ((second - first) * fraction + 32_768).floor_div(65_536)
}

// Multiplies by factor / 32,768, and rounds to the nearest.
pub spec fn times(value: Int, factor: Int) -> Int { (value * factor + 16_384).floor_div(32_768) }

pub spec fn limited(sum: Int) -> Int { min(max(sum, -32_768), 32_767) }

pub spec fn divided_up(amount: Int, divisor: Int) -> Int {
  require amount >= 0, divisor > 0
  claim (result - 1) * divisor < amount <= result * divisor

  (amount + divisor - 1) / divisor
}
