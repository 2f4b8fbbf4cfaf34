// A plain mixer that works one sample at a time, in ordinary integers. It's what the package's
// output has to equal, so it mustn't call any of the package's code.

// A glide counts in 65,536ths of a level. Volumes and positions have levels from 0 to 32,766, and a
// level of speed is a 65,536th of a sample.
type Glide { now: Int, goal: Int, stride: Int }

fn fine(fraction: F64) -> Int {
  65_536 * ((fraction * 32_766.0).round().to_int() else panic("a fraction is finite"))
}

fn Glide.aim(edit self, goal: Int, frames: Int) {
  @goal = goal
  @stride = (@goal - @now).abs().ceil_div(max(frames, 256))
}

// Of two glides to one goal, the sooner is followed, and the one under way if they tie.
fn Glide.ask_for(edit self, goal: Int, frames: Int) {
  under_way = self
  @aim(goal, frames)
  if under_way.goal == goal and under_way.frames_to_go() <= @frames_to_go() { self = under_way }
}

fn Glide.step(edit self) {
  @now = if @now < @goal { min(@now + @stride, @goal) } else { max(@now - @stride, @goal) }
}

fn Glide.frames_to_go(self) -> Int {
  if @now == @goal { 0 } else { (@goal - @now).abs().ceil_div(@stride) }
}

fn times(value: Int, gain: Int) -> Int { (value * gain + 16_384).floor_div(32_768) }

fn limited(sum: Int) -> Int { sum.clamp(-32_768, 32_767) }

type PlainVoice {
  samples: List<i16>,
  place: Int,  // In 65,536ths of a sample. It goes on growing in a loop.
  rate: u32,
  speed: Glide,
  looping: Bool,
  stopped: Bool = false,
  paused_by_id: Bool = false,
  paused_by_all: Bool = false,
  last_volume: F64,
  volume: Glide,
  pan: Glide,
}

fn PlainVoice.is_playing(self) -> Bool {
  if @stopped and @volume.now == 0 { return false }
  if @looping { @samples.size > 0 } else { @place < 65_536 * @samples.size }
}

fn PlainVoice.is_paused(self) -> Bool { @paused_by_id or @paused_by_all }

fn PlainVoice.sample(self, at: Int) -> Int {
  if @looping or at < @samples.size { @samples[at % @samples.size] } else { 0 }
}

fn PlainVoice.value(self) -> Int {
  (at, part) = (@place / 65_536, @place % 65_536)
  (@sample(at) * (65_536 - part) + @sample(at + 1) * part + 32_768).floor_div(65_536)
}

fn speed_of(pitch: F64, sound_rate: u32, mixer_rate: u32) -> Int {
  speed = (pitch * F64(sound_rate) / F64(mixer_rate)).clamp(1.0 / 256.0, 256.0)
  (speed * 65_536.0).round().to_int() else panic("a pitch is finite")
}

// Voices are never removed, and each is named by its index in the list.
pub type PlainMixer { rate: u32, voices: List<PlainVoice> }

pub fn PlainMixer.new(rate: u32) -> PlainMixer { PlainMixer { rate, voices: [] } }

pub fn PlainMixer.play(
  edit self,
  samples: [i16],
  volume: F64,
  pan: F64,
  looping: Bool,
  fade_frames: Int?,
  pitch: F64 = 1.0,
  sound_rate: u32? = none,
) {
  first = if not looping and fade_frames is none { fine(volume) } else { 0 }
  var level = Glide { now: first, goal: first, stride: 0 }
  level.aim(fine(volume), fade_frames else 0)
  rate = sound_rate else @rate
  speed = 65_536 * speed_of(pitch, rate, @rate)
  position = fine((pan + 1.0) / 2.0)
  @voices.push(PlainVoice {
    samples,
    place: 0,
    rate,
    speed: Glide { now: speed, goal: speed, stride: 0 },
    looping,
    last_volume: volume,
    volume: level,
    pan: Glide { now: position, goal: position, stride: 0 },
  })
}

pub fn PlainMixer.set_volume(edit self, voice: Size, volume: F64, frames: Int) {
  edit chosen = @voices[voice]
  chosen.last_volume = volume
  if not chosen.stopped and not chosen.is_paused() { chosen.volume.ask_for(fine(volume), frames) }
}

pub fn PlainMixer.set_pan(edit self, voice: Size, pan: F64, frames: Int) {
  @voices[voice].pan.ask_for(fine((pan + 1.0) / 2.0), frames)
}

pub fn PlainMixer.set_pitch(edit self, voice: Size, pitch: F64, frames: Int) {
  goal = 65_536 * speed_of(pitch, @voices[voice].rate, @rate)
  @voices[voice].speed.ask_for(goal, frames)
}

pub fn PlainMixer.stop(edit self, voice: Size, frames: Int) {
  @voices[voice].volume.ask_for(0, frames)
  @voices[voice].stopped = true
}

pub fn PlainMixer.pause(edit self, voice: Size, frames: Int) {
  @voices[voice].volume.ask_for(0, frames)
  @voices[voice].paused_by_id = true
}

pub fn PlainMixer.pause_all(edit self, frames: Int) {
  for edit voice in @voices {
    voice.volume.ask_for(0, frames)
    voice.paused_by_all = true
  }
}

pub fn PlainMixer.resume(edit self, voice: Size, frames: Int) {
  edit chosen = @voices[voice]
  if not chosen.is_paused() { return }
  (chosen.paused_by_id, chosen.paused_by_all) = (false, false)
  if not chosen.stopped { chosen.volume.aim(fine(chosen.last_volume), frames) }
}

pub fn PlainMixer.resume_all(edit self, frames: Int) {
  for at in 0..@voices.size {
    if not @voices[at].paused_by_id { @resume(at, frames) }
    @voices[at].paused_by_all = false
  }
}

pub fn PlainMixer.is_playing(self, voice: Size) -> Bool { @voices[voice].is_playing() }

pub fn PlainMixer.voice_count(self) -> Int { @voices.count(voice => voice.is_playing()) }

pub fn PlainMixer.mix(edit self, frames: Int) -> List<i16> {
  var out = List<i16>(), playing = List<Size>()
  for at, voice in @voices {
    if voice.is_playing() { playing.push(at) }
  }

  for _ in 0..frames {
    var left = 0, right = 0
    for at in playing {
      edit voice = @voices[at]
      if not voice.is_playing() { continue }
      sample = voice.value()
      volume = voice.volume.now / 65_536
      p = voice.pan.now / 65_536
      q = 32_766 - p
      left = limited(left + times(sample, times(volume, q + times(p, q))))
      right = limited(right + times(sample, times(volume, p + times(p, q))))
      is_held = voice.is_paused() and voice.volume.now == 0
      if not is_held { voice.place += voice.speed.now / 65_536 }
      voice.speed.step()
      voice.volume.step()
      voice.pan.step()
    }

    out.extend([i16(left), i16(right)])
  }

  out
}
