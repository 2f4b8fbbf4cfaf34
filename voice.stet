// One playing of a sound.

must only panic explicitly

part proofs/voice

import ./bus { Bus, lanes, most_rows }
import ./gain { speaker_gains }
import ./model { PlainVoice, Playback, Stereo, limited }
import ./playhead { Playhead }
import ./ramp { Frame, Level, Ramp, last_frame }
import ./sound { Sound, is_padded, padding }
import ./speed { SampleRate, Speed, SpeedGlide, normal_speed }

// A paused voice plays on until it has faded out, and is then held at its place. A pause by id
// outranks a pause of all, since resuming all doesn't undo it.
type PauseState = not_paused | with_all | by_id

fn PauseState.is_paused(self) -> Bool { self is not :not_paused }

// How a voice's samples are found. The clock can only give its place if that moves by one sample in
// every frame, so a pitched or paused voice needs a playhead. Both ramps are on their lines for the
// frames before `straight_until`.
type Route = by_playhead | by_clock(straight_until: u32)

pub type Voice {
  pub readonly serial: Int,
  padded: Frozen<List<i16>>,
  pub readonly sound_rate: SampleRate,
  offset: Offset,     // Frame f plays sample f + offset. Each bus moves this, if pitched or paused.
  fraction: u16 = 0,  // The 65,536ths of the way to the next sample.
  speed: SpeedGlide,
  looping: Bool,
  stopped: Bool = false,  // A stopped voice plays on until it has faded out.
  pause_state: PauseState = :not_paused,
  chosen_volume: Level,  // What it was last played at or set to, and so what it resumes to.
  volume: Ramp,
  pan: Ramp,

  // `plan` works these out, so that each bus needn't. The gains are only kept while both ramps are
  // at rest.
  route: Route = :by_playhead,
  left_gain: i16 = 0,
  right_gain: i16 = 0,
}
  claim @padded.size >= padding and is_padded(@padded.value)
  claim @volume.target == if @stopped or @pause_state.is_paused() { 0 } else { @chosen_volume }

  // Nothing takes back a stop, or puts off the end of its fade. The plain mixer says so of today's
  // methods, and this covers any that's added.
  claim every method {
    if old @stopped { @stopped and @volume.arrives_at <= old @volume.arrives_at }
  }

// What has to be true of a voice when the mixer's clock is at `now`.
pub spec fn Voice.is_valid_at(self, now: Frame) -> Bool {
  opaque

  @cursor(now) >= 0
    and (not @looping or @frames() == 0 or @cursor(now) < @frames())
    and @volume.is_valid_at(now)
    and @pan.is_valid_at(now)
    and @is_planned()
}

spec fn Voice.is_planned(self) -> Bool {
  @route == @choose_route()
    and (not @is_resting()
      or (@left_gain, @right_gain) == speaker_gains(@volume.target, @pan.target))
}

// What the plain mixer has in place of this voice, when the clock is at `now`.
pub spec fn Voice.model(self, now: Frame) -> PlainVoice {
  claim if @is_valid_at(now) { result.is_valid() }

  PlainVoice {
    serial: @serial,
    sound_rate: @sound_rate,
    playback: Playback {
      samples: @padded.value[..@frames()],
      looping: @looping,
      place: min(65_536 * @cursor(now) + @fraction, 65_536 * @frames()),
      speed: @speed.model(),
    },
    stopped: @stopped,
    paused: @pause_state.is_paused(),
    paused_by_id: @pause_state is :by_id,
    chosen_volume: @chosen_volume,
    volume: @volume.model(now),
    pan: @pan.model(now),
  }
}

type Offset = Int where -last_frame <= it <= 1 << 56

pub fn Voice.new(
  serial: Int,
  sound: Sound,
  sound_rate: SampleRate,
  volume: Level,
  pan: Level,
  speed: Speed,
  looping: Bool,
  now: Frame,
  fade_frames: Int?,
) -> Voice {
  claim result.is_valid_at(now)
  claim result.model(now) == PlainVoice.started(
    serial,
    sound.samples(),
    sound_rate,
    volume,
    pan,
    speed,
    looping,
    fade_frames,
  )

  // A loop is often cut in mid-wave, so it would click if it didn't fade in.
  fades_in = looping or fade_frames is not none
  var voice = Voice {
    serial,
    padded: sound.padded,
    sound_rate,
    offset: -now,
    speed: SpeedGlide.resting_at(speed),
    looping,
    chosen_volume: volume,
    volume: Ramp.resting_at(if fades_in { 0 } else { volume }),
    pan: Ramp.resting_at(pan),
  }

  if fades_in { voice.volume.glide_to(volume, now, fade_frames else 0) }
  voice.plan()
  voice
}

fn Voice.frames(self) -> Int { @padded.size - padding }

// The sample that a frame plays, unless the recording has run out by then.
fn Voice.cursor(self, now: Frame) -> Int { now + @offset }

// A loop goes back to its start as soon as it gets to its end, so it only ends here if it's empty.
pub fn Voice.has_ended(self, now: Frame) -> Bool {
  claim if @is_valid_at(now) { result == not @model(now).is_playing() }

  @cursor(now) >= @frames() or (@stopped and now >= @volume.arrives_at)
}

pub fn Voice.set_volume(edit self, volume: Level, now: Frame, frames: Int) {
  proved require @is_valid_at(now)
  claim @is_valid_at(now) and @model(now) == (old self).model(now).with_volume(volume, frames)

  if @stopped { return }
  @chosen_volume = volume
  if @pause_state.is_paused() { return }
  @volume.head_for(volume, now, frames)
  @plan()
}

pub fn Voice.set_pan(edit self, pan: Level, now: Frame, frames: Int) {
  proved require @is_valid_at(now)
  claim @is_valid_at(now) and @model(now) == (old self).model(now).with_pan(pan, frames)

  @pan.head_for(pan, now, frames)
  @plan()
}

pub fn Voice.set_speed(edit self, speed: Speed, now: ProofOnly<Frame>, frames: Int) {
  proved require @is_valid_at(now)
  claim @is_valid_at(now) and @model(now) == (old self).model(now).with_speed(speed, frames)

  @speed.head_for(speed, frames)
  @plan()
}

pub fn Voice.stop(edit self, now: Frame, frames: Int) {
  proved require @is_valid_at(now)
  claim @is_valid_at(now) and @model(now) == (old self).model(now).with_stop(frames)

  @volume.head_for(0, now, frames)
  @stopped = true
  @plan()
}

pub fn Voice.pause(edit self, now: Frame, frames: Int, by_id: Bool) {
  proved require @is_valid_at(now)
  claim @is_valid_at(now) and @model(now) == (old self).model(now).with_pause(frames, by_id)

  @volume.head_for(0, now, frames)
  @pause_state = if by_id or @pause_state is :by_id { :by_id } else { :with_all }
  @plan()
}

pub fn Voice.resume(edit self, now: Frame, frames: Int, by_id: Bool) {
  proved require @is_valid_at(now)
  claim @is_valid_at(now) and @model(now) == (old self).model(now).with_resume(frames, by_id)

  if not @pause_state.is_paused() or (@pause_state is :by_id and not by_id) { return }
  @pause_state = :not_paused
  if not @stopped { @volume.glide_to(@chosen_volume, now, frames) }
  @plan()
}

// Renumbers the frames, so that `now` becomes frame 0.
pub fn Voice.restart_clock(edit self, now: Frame) {
  proved require @is_valid_at(now)
  claim @is_valid_at(0) and @model(0) == (old self).model(now)

  @offset = min(@cursor(now), @frames())  // A voice that has ended stays at its end.
  @volume.restart_clock(now)
  @pan.restart_clock(now)
  @plan()
}

fn Voice.is_resting(self) -> Bool { @volume.slope == 0 and @pan.slope == 0 }

// A pitched voice is any that doesn't play its samples one by one, just as they are.
fn Voice.is_pitched(self) -> Bool {
  not @speed.is_resting() or @speed.target != normal_speed or @fraction != 0
}

inline fn Voice.choose_route(self) -> Route {
  if @is_pitched() or @pause_state.is_paused() { return :by_playhead }
  :by_clock(min(@volume.straight_until(), @pan.straight_until()))
}

// How many of the next frames come before the voice is held.
fn Voice.moving_frames(self, now: Frame, frames: Size) -> Size {
  if @pause_state.is_paused() { min(@volume.frames_left(now), frames) } else { frames }
}

inline fn Voice.plan(edit self) {
  @route = @choose_route()
  if @is_resting() {
    (@left_gain, @right_gain) = speaker_gains(@volume.target, @pan.target)
  }
}

// Adds the frames from `now` to `end` to the start of the bus, and may add anything to the rest of
// it. Returns true if the voice ends in those frames.
pub inline fn Voice.add_to<rows>(edit self, edit out: Bus<rows>, now: Frame, end: Frame) -> Bool {
  require rows <= most_rows, now <= end <= now + rows * lanes
  proved require @is_valid_at(now)
  claim @has_played(old self, out, old out, now, end, result)

  if @is_straight_to(end) and @has_more_than(rows * lanes, now) {
    @add_straight(edit out, now, proof_only(end))
    false
  } else if @route is :by_playhead {
    @add_by_playhead(edit out, now, end)
  } else {
    @add_near_an_end(edit out, now, end)
  }
}

inline fn Voice.is_straight_to(self, end: Frame) -> Bool {
  @route is :by_clock(straight_until) and end < straight_until
}

// More than this many samples are left in the recording. Comparing with `frames()` instead would
// cost the usual way of adding a voice one more instruction.
inline fn Voice.has_more_than(self, samples: Size, now: Frame) -> Bool {
  @cursor(now) + samples + padding < @padded.size
}

// What each way of adding a voice has to do. From `now` to `end`, it has added what the plain voice
// adds and has moved on as that does. If it ended on the way, it has said so.
pub spec fn Voice.has_played<rows>(
  self,
  was: Voice,
  out: Bus<rows>,
  out_before: Bus<rows>,
  now: Frame,
  end: Frame,
  says_ended: Bool,
) -> Bool {
  now <= end <= now + rows * lanes
    and @is_valid_at(end)
    and @model(end) == was.model(now).after(end - now)
    and (says_ended or was.has_ended(now) or not @has_ended(end))
    and every i in 0..end - now {
      out.frame(i) == was.model(now).after(i).added_to(out_before.frame(i))
    }
}

// The usual way, for a bus in which neither the recording nor a glide ends. The voice needs no
// change, since it reads its place and its levels from the clock.
inline fn Voice.add_straight<rows>(self, edit out: Bus<rows>, now: Frame, end: ProofOnly<Frame>) {
  require rows <= most_rows, @has_more_than(rows * lanes, now)
  proved require @is_valid_at(now) and now <= end <= now + rows * lanes and @is_straight_to(end)
  claim @has_played(self, out, old out, now, end, false)

  proof plays_its_samples(self, out, now, end)
  samples = @padded.value[@cursor(now)..]
  if @pan.slope != 0 {
    out.add_moving(samples, proof_only(end - now), now, @volume, @pan)
  } else if @volume.slope != 0 {
    out.add_fading(samples, proof_only(end - now), now, @volume, @pan.target)
  } else if @volume.target != 0 {
    out.add_steady(samples, @left_gain, @right_gain)
  }
}

// For a bus in which the recording or a glide may end.
inline fn Voice.add_near_an_end<rows>(
  edit self,
  edit out: Bus<rows>,
  now: Frame,
  end: Frame,
) -> Bool {
  require rows <= most_rows, now <= end <= now + rows * lanes
  proved require @is_valid_at(now) and @route is :by_clock(_)
  claim @has_played(old self, out, old out, now, end, result)

  proof plays_its_samples(self, out, now, end)
  left = @frames() - @cursor(now)
  if left <= 0 { return true }
  samples = @padded.value[@cursor(now)..]
  if @looping and @is_resting() {
    out.add_steady(samples, @left_gain, @right_gain)
  } else {
    count = if @looping { rows * lanes } else { min(left, rows * lanes) }
    out.add_any(samples, count, now, @volume, @pan)
  }

  if @looping and left <= end - now { @offset = @cursor(end) % @frames() - end }
  @finish_bus(end)
}

// For a pitched or paused voice. It works out a value for each frame, and then adds those as if
// they were the recording.
inline fn Voice.add_by_playhead<rows>(
  edit self,
  edit out: Bus<rows>,
  now: Frame,
  end: Frame,
) -> Bool {
  require rows <= most_rows, now <= end <= now + rows * lanes
  proved require @is_valid_at(now)
  claim @has_played(old self, out, old out, now, end, result)

  proof levels_and_playback_follow_model(self, now, end - now)
  var values = [i16(0); rows * lanes]
  @read_values(edit values[..end - now], now, end)
  prove every i in 0..end - now {
    (old self).model(now).after(i).added_to(out.frame(i))
      == out.frame(i).plus(values[i], @volume.level(now + i), @pan.level(now + i))
  } by {
    adds_value(old self, now, i, values[i], out.frame(i))
  }

  if @is_resting() {
    out.add_steady(values, @left_gain, @right_gain)
  } else {
    out.add_any(values, rows * lanes, now, @volume, @pan)
  }

  @finish_bus(end)
}

// Levels any ramp that has arrived, and plans the next bus. Returns true if the voice has ended.
inline fn Voice.finish_bus(edit self, end: Frame) -> Bool {
  @volume.settle(end)
  @pan.settle(end)
  @plan()
  @has_ended(end)
}

// It leaves out the values of any frames in which the voice is held, since its volume is 0 then.
inline fn Voice.read_values(edit self, edit values: [i16], now: Frame, end: Frame) {
  spec start = (old self).model(now).playback
  spec moved = (old self).moving_frames(now, values.size)

  proved require @is_valid_at(now) and values.size == end - now
  claim every i in 0..moved { values[i] == start.after(i).value() }
  claim @model(end).playback == start.after(moved).held_for(end - now - moved)
  claim @model(end).playback.is_valid()

  // The plain mixer's place stays in the recording, so this one does.
  proof model.playback_stays_valid(start, moved)
  var head = Playhead { sample: min(@cursor(now), @frames()), fraction: @fraction, speed: @speed }
  if @pause_state.is_paused() {
    moving = @moving_frames(now, values.size)
    head.read_and_hold(@padded.value[..@frames()], @looping, moving, edit values)
  } else {
    head.read(@padded.value[..@frames()], @looping, edit values)
  }

  (@offset, @fraction, @speed) = (head.sample - end, head.fraction, head.speed)
}
