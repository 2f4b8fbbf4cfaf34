// A level that glides to its target in a straight line, one step for each frame.

must only panic explicitly

// The largest even i16, so that a sound can be exactly halfway between the speakers.
pub const full = 32_766

// A volume from silent to full, or a position from the left speaker to the right one.
pub type Level = i16 where 0 <= it <= full

// A ramp counts in 65,536ths of a level, so that a long fade can move by less than one each frame.
pub const fine_per_level = 65_536

// No glide is planned over fewer frames than this, which is 5.3 ms at 48 kHz.
const shortest_glide = 256

type Fine = Int where 0 <= it <= full * fine_per_level
type Speed = Int where 1 <= it <= full * fine_per_level / shortest_glide

pub type Ramp { pub readonly current: Fine, pub readonly target: Level, speed: Speed }

pub fn Ramp.resting_at(level: Level) -> Ramp {
  claim result.level() == level and result.is_resting()

  Ramp { current: Int(level) * fine_per_level, target: level, speed: 1 }
}

// The level at which the next frame is played.
pub fn Ramp.level(self) -> Level { i16(@current / fine_per_level) }

pub fn Ramp.is_resting(self) -> Bool { @gap() == 0 }

// What each frame adds to `current`, until the ramp reaches its target.
pub fn Ramp.slope(self) -> i32 { i32(@gap().sign() * @speed) }

// The number of frames that are played before the first one at the target.
pub fn Ramp.frames_left(self) -> Size { @gap().abs().ceil_div(@speed) }

// How many of the next `frames` frames are on one straight line, which ends at the target.
pub fn Ramp.straight_frames(self, frames: Size) -> Size {
  claim min(frames, 1) <= result <= frames

  if @is_resting() { frames } else { min(frames, @frames_left()) }
}

fn Ramp.gap(self) -> Int { Int(@target) * fine_per_level - @current }

// Heads for a new target from the current level, whether or not the last target was reached.
pub fn Ramp.glide_to(edit self, target: Level, frames: Int) {
  claim @current == old @current and @target == target
  claim @frames_left() <= max(frames, 256)

  @target = target

  // Rounding the speed up means that a glide may be a little early, but is never late.
  @speed = max(@gap().abs().ceil_div(max(frames, shortest_glide)), 1)
}

pub fn Ramp.advance(edit self, frames: Size) {
  claim @target == old @target and @speed == old @speed
  claim @frames_left() == max((old self).frames_left() - frames, 0)

  claim if frames < (old self).frames_left() {
    @current == old @current + frames * (old self).slope()
  } else {
    @is_resting() and @level() == @target
  }

  // It neither turns back nor overshoots, and never moves by more than 128 levels in a frame.
  claim (old self).level() <= @level() <= @target or @target <= @level() <= (old self).level()
  claim (Int(@level()) - (old self).level()).abs() <= 128 * frames

  @current += if frames < @frames_left() { frames * @slope() } else { @gap() }
}
