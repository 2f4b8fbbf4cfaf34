// A level that glides to its target in a straight line, one step for each frame. A ramp is a
// function of the mixer's clock, so it doesn't have to be updated as the frames go by.

must only panic explicitly

part proofs/ramp

import ./model { Glide, divided_up }

// The largest even i16, so that a sound can be exactly halfway between the speakers.
pub const full = 32_766

// A volume from silent to full, or a position from the left speaker to the right one.
pub type Level = i16 where 0 <= it <= full

// A ramp counts in 65,536ths of a level, so that a long fade can move by less than one each frame.
pub const fine_per_level = 65_536

// No glide is planned over fewer frames than this, which is 5.3 ms at 48 kHz.
pub const shortest_glide = 256

// The mixer puts its clock back to 0 before it passes this, so it can run forever.
pub const last_frame = 32_768

pub type Frame = Int where 0 <= it <= last_frame

const widest_gap = full * fine_per_level
const longest_stride = widest_gap / shortest_glide

type Fine = Int where 0 <= it <= widest_gap

// A glide's stride is how far it moves in a frame. A slope is a stride with a direction.
type Slope = i32 where -longest_stride <= it <= longest_stride

// From the start of its glide until it arrives, a ramp's value is origin + slope * frame. That fits
// in 32 bits, so the origin only needs its low 32 bits, though it may be far out of range.
pub type Ramp {
  pub readonly origin: i32,
  pub readonly slope: Slope,
  pub readonly arrives_at: u32,  // The first frame that's played at the target.
  pub readonly target: Level,
}

pub fn Ramp.resting_at(level: Level) -> Ramp {
  claim result.value_at(0) == fine(level) and result.arrives_at == 0

  Ramp { origin: fine(level), slope: 0, arrives_at: 0, target: level }
}

fn fine(level: Level) -> i32 { i32(level) * fine_per_level }

pub fn Ramp.value_at(self, frame: Size) -> i32 {
  if frame < @arrives_at { @origin +% @slope *% i32.wrap(frame) } else { fine(@target) }
}

// The ramp's line, as if it never arrived.
pub spec fn Ramp.line_at(self, frame: Size) -> i32 { @origin +% @slope *% i32.wrap(frame) }

// The number of frames that are played before the first one at the target.
pub fn Ramp.frames_left(self, now: Frame) -> Size { max(Int(@arrives_at) - now, 0) }

// The frames before this one are on the ramp's line.
pub fn Ramp.straight_until(self) -> u32 {
  if @slope == 0 { u32.max_value() } else { @arrives_at }
}

// A ramp's line only means something from the start of its glide. From there on its value is in
// range, and `arrives_at` is the first frame at which the line would reach or pass the target.
pub spec fn Ramp.is_valid_at(self, now: Size) -> Bool {
  (value, left, stride) = (Int(@value_at(now)), Int(@arrives_at) - now, Int(@slope).abs())
  distance = if @slope < 0 { value - fine(@target) } else { fine(@target) - value }
  if @slope == 0 { return @arrives_at == 0 and @origin == fine(@target) }
  left <= 0 or (0 <= value <= widest_gap and (left - 1) * stride < distance <= left * stride)
}

// What the plain mixer has in place of this ramp, at some frame.
pub spec fn Ramp.model(self, now: Size) -> Glide {
  stride = if now < @arrives_at { Int(@slope).abs() } else { 0 }
  Glide { value: @value_at(now), goal: fine(@target), stride }
}

pub spec fn Ramp.level(self, frame: Size) -> Int {
  opaque

  @model(frame).level()
}

// The ramp is on its line for this many frames from `now`.
pub spec fn Ramp.is_straight(self, now: Frame, count: Size) -> Bool {
  @is_valid_at(now) and now + count <= @straight_until()
}

// Heads for a new target from the current level, whether or not the last target was reached.
pub inline fn Ramp.glide_to(edit self, target: Level, now: Frame, frames: Int) {
  proved require @is_valid_at(now)
  claim @is_valid_at(now) and @model(now) == (old self).model(now).aimed_at(target, frames)

  current = Fine(@value_at(now))
  gap = fine(target) - current
  if gap == 0 {
    self = Ramp.resting_at(target)
    return
  }

  distance = u32(gap.abs())
  stride = stride_for(distance, frames)
  slope = if gap < 0 { -i32(stride) } else { i32(stride) }
  arrives_at = u32(now) + (distance - 1) / stride + 1
  self = Ramp { origin: i32(current) -% slope *% i32(now), slope, arrives_at, target }
}

// Glides to a target, unless the ramp is on its way there already, and will arrive no later.
pub inline fn Ramp.head_for(edit self, target: Level, now: Frame, frames: Int) {
  proved require @is_valid_at(now)
  claim @is_valid_at(now) and @model(now) == (old self).model(now).heading_for(target, frames)

  var fresh = self
  fresh.glide_to(target, now, frames)

  // Comparing the frames that they arrive at is the same as comparing the frames that are left.
  proof arrives_with_model(fresh, now)
  if target != @target or fresh.arrives_at < @arrives_at { self = fresh }
}

// Rounding the stride up means that a glide may be a little early, but is never late. A glide with
// more frames than the widest gap has the shortest stride, however many more.
inline fn stride_for(distance: u32, frames: Int) -> u32 {
  require 0 < distance <= widest_gap
  claim 0 < result <= longest_stride
  claim result == divided_up(distance, max(frames, 256))

  (distance - 1) / u32(frames.clamp(shortest_glide, widest_gap)) + 1
}

// Makes the line level if the ramp has arrived, which changes no value from `now` on.
pub fn Ramp.settle(edit self, now: Frame) {
  claim if (old self).is_valid_at(now) {
    @is_valid_at(now) and @model(now) == (old self).model(now)
  }

  if now >= @arrives_at { self = Ramp.resting_at(@target) }
}

// Renumbers the frames, so that `now` becomes frame 0.
pub fn Ramp.restart_clock(edit self, now: Frame) {
  claim if (old self).is_valid_at(now) { @is_valid_at(0) and @model(0) == (old self).model(now) }

  @settle(now)
  @origin = @value_at(now)
  @arrives_at = u32(@frames_left(now))
}
