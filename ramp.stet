// A level that glides to its target in a straight line, one step for each frame. A ramp is a
// function of the mixer's clock, so it doesn't have to be updated as the frames go by.

must only panic explicitly

// The largest even i16, so that a sound can be exactly halfway between the speakers.
pub const full = 32_766

// A volume from silent to full, or a position from the left speaker to the right one.
pub type Level = i16 where 0 <= it <= full

// A ramp counts in 65,536ths of a level, so that a long fade can move by less than one each frame.
pub const fine_per_level = 65_536

// No glide is planned over fewer frames than this, which is 5.3 ms at 48 kHz.
const shortest_glide = 256

// The mixer puts its clock back to 0 before it passes this, so it can run forever.
pub const last_frame = 32_768

pub type Frame = Int where 0 <= it <= last_frame

const widest_gap = full * fine_per_level
const top_speed = widest_gap / shortest_glide

type Fine = Int where 0 <= it <= widest_gap
type Slope = i32 where -top_speed <= it <= top_speed

// From the start of its glide until it arrives, a ramp's value is origin + slope * frame. That fits
// in 32 bits, so the origin only needs its low 32 bits, though it may be far out of range.
pub type Ramp {
  pub readonly origin: i32,
  pub readonly slope: Slope,
  pub readonly arrives_at: u32,  // The first frame that's played at the target.
  pub readonly target: Level,
}

pub fn Ramp.resting_at(level: Level) -> Ramp {
  tested claim result.value_at(0) == fine(level) and result.arrives_at == 0

  Ramp { origin: fine(level), slope: 0, arrives_at: 0, target: level }
}

fn fine(level: Level) -> i32 { i32(level) * fine_per_level }

pub fn Ramp.value_at(self, now: Frame) -> i32 {
  if now < @arrives_at { @origin +% @slope *% i32(now) } else { fine(@target) }
}

// The number of frames that are played before the first one at the target.
pub fn Ramp.frames_left(self, now: Frame) -> Size { max(Int(@arrives_at) - now, 0) }

// The frames before this one are on the ramp's line.
pub fn Ramp.straight_until(self) -> u32 {
  if @slope == 0 { u32.max_value() } else { @arrives_at }
}

// Heads for a new target from the current level, whether or not the last target was reached.
pub inline fn Ramp.glide_to(edit self, target: Level, now: Frame, frames: Int) {
  tested claim @value_at(now) == (old self).value_at(now) and @target == target
  tested claim @frames_left(now) <= max(frames, 256)

  current = Fine.of(@value_at(now)) else panic("a ramp isn't read from before its glide began")
  gap = fine(target) - current
  if gap == 0 {
    self = Ramp.resting_at(target)
    return
  }

  distance = u32(gap.abs())

  // Rounding the speed up means that a glide may be a little early, but is never late. A glide with
  // more frames than the widest gap has the lowest speed, however many more.
  speed = (distance - 1) / u32(frames.clamp(shortest_glide, widest_gap)) + 1
  slope = if gap < 0 { -i32(speed) } else { i32(speed) }
  arrives_at = u32(now) + (distance - 1) / speed + 1
  self = Ramp { origin: i32(current) -% slope *% i32(now), slope, arrives_at, target }
}

// Makes the line level if the ramp has arrived, which changes no value from `now` on.
pub fn Ramp.settle(edit self, now: Frame) {
  tested claim @value_at(now) == (old self).value_at(now) and @target == old @target
  tested claim @frames_left(now) == (old self).frames_left(now)

  if now >= @arrives_at { self = Ramp.resting_at(@target) }
}

// Renumbers the frames, so that `now` becomes frame 0.
pub fn Ramp.restart_clock(edit self, now: Frame) {
  tested claim @value_at(0) == (old self).value_at(now) and @target == old @target
  tested claim @frames_left(0) == (old self).frames_left(now)

  @settle(now)
  @origin = @value_at(now)
  @arrives_at = u32(@frames_left(now))
}
