// How fast a voice moves through its recording.

must only panic explicitly

import ./model { Glide }
import ./ramp { fine_per_level, shortest_glide }
import ./units { nearest }

// A factor for how fast a sound plays. At 2, it's an octave higher and half as long.
pub type Pitch = F64 where 0.125 <= it <= 8.0

// A mixer's frames in a second, or a recording's samples.
pub type SampleRate = u32 where it > 0

// The distance that a voice moves in one frame, in 65,536ths of a sample.
pub type Speed = u32 where slowest <= it <= fastest

pub const normal_speed = 65_536
pub const slowest = normal_speed / 256
pub const fastest = normal_speed * 256

// The pitch times the ratio of the rates, to the nearest speed that there is.
pub fn speed_of(pitch: Pitch, sound_rate: SampleRate, mixer_rate: SampleRate) -> Speed {
  spec exact = pitch * F64(sound_rate) / F64(mixer_rate) * 65_536.0

  claim never panics
  claim (F64(result) - exact.clamp(256.0, 16_777_216.0)).abs() <= 0.500_01
  claim if pitch == 1.0 and sound_rate == mixer_rate { result == 65_536 }

  u32(nearest(pitch * F64(sound_rate) / F64(mixer_rate) * F64(normal_speed), slowest, fastest))
}

type Fine = Int where slowest * fine_per_level <= it <= fastest * fine_per_level

// A speed that glides to its target, timed and rounded as a `Ramp` is. It needs 40 bits where a
// ramp has 32, and a voice's place depends on each frame's speed, so it's stepped and not read from
// the clock.
pub type SpeedGlide {
  value: Fine,
  pub readonly stride: u32,  // How far the value moves in a frame.
  pub readonly target: Speed,
}
  claim (@stride == 0) == (@value == fine(@target))

fn fine(speed: Speed) -> Fine { Int(speed) * fine_per_level }

// What the plain mixer has in place of this glide.
pub spec fn SpeedGlide.model(self) -> Glide {
  Glide { value: @value, goal: fine(@target), stride: @stride }
}

pub fn SpeedGlide.resting_at(speed: Speed) -> SpeedGlide {
  SpeedGlide { value: fine(speed), stride: 0, target: speed }
}

pub inline fn SpeedGlide.is_resting(self) -> Bool { @stride == 0 }

// The speed of the next frame.
pub inline fn SpeedGlide.current(self) -> Speed { u32(@value / fine_per_level) }

// No frame is faster than this, until the glide is given a new target.
pub inline fn SpeedGlide.highest(self) -> Speed { max(@current(), @target) }

// Glides to a target from the current speed, unless it's on its way there already, and will arrive
// no later.
pub fn SpeedGlide.head_for(edit self, target: Speed, frames: Int) {
  claim @model() == (old self).model().heading_for(target, frames)

  distance = (fine(target) - @value).abs()
  fresh = SpeedGlide { value: @value, stride: stride_for(distance, frames), target }
  if target != @target or fresh.frames_left() < @frames_left() { self = fresh }
}

// The number of frames that are played before the first one at the target.
fn SpeedGlide.frames_left(self) -> Int {
  claim result == @model().frames_left()

  if @is_resting() { 0 } else { (fine(@target) - @value).abs().ceil_div(@stride) }
}

// Rounding up means that a glide may be a little early, but is never late.
fn stride_for(distance: Int, frames: Int) -> u32 {
  require 0 <= distance <= (fastest - slowest) * fine_per_level
  claim result == model.divided_up(distance, max(frames, 256))
  claim (result == 0) == (distance == 0)

  if distance == 0 { 0 } else { u32((distance - 1) / max(frames, shortest_glide) + 1) }
}

// Moves on by one frame.
pub inline fn SpeedGlide.step(edit self) {
  claim @model() == (old self).model().step()

  goal = fine(@target)
  if @value + @stride < goal {
    @value += @stride
  } else if @value - @stride > goal {
    @value -= @stride
  } else {
    (@value, @stride) = (goal, 0)
  }
}

// Moves on by several frames.
pub fn SpeedGlide.advance(edit self, frames: Size) {
  claim @model() == (old self).model().after(frames)

  proof model.rest_is_kept(@model(), frames)
  if @is_resting() { return }
  for done in 0..frames {
    invariant @model() == (old self).model().after(done)

    @step()
  }
}
