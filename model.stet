// The plain mixer that the claims are about. It works one frame at a time, in numbers that can't
// wrap, with no clock, vectors or caches. It's never compiled, and mustn't use the package's code.

// A level, from 0 to 32,766, on its way to a goal. All three fields count in 65,536ths of a level.
pub spec data Glide { value: Int, goal: Int, speed: Int }

pub spec fn Glide.resting_at(level: Int) -> Glide {
  Glide { value: 65_536 * level, goal: 65_536 * level, speed: 0 }
}

pub spec fn Glide.level(self) -> Int { @value.floor_div(65_536) }

pub spec fn Glide.distance(self) -> Int { (@goal - @value).abs() }

// Sets off from the current value, at the lowest speed that arrives within the frames, or 256.
pub spec fn Glide.aimed_at(self, level: Int, frames: Int) -> Glide {
  goal = 65_536 * level
  Glide { value: @value, goal, speed: divided_up((goal - @value).abs(), max(frames, 256)) }
}

// The number of frames that are played before the first one at the goal.
pub spec fn Glide.frames_left(self) -> Int {
  if @speed <= 0 { 0 } else { divided_up(@distance(), @speed) }
}

// The same glide, one frame later.
pub spec fn Glide.step(self) -> Glide {
  if @distance() <= @speed { return Glide { value: @goal, goal: @goal, speed: 0 } }
  Glide { ..self, value: if @value < @goal { @value + @speed } else { @value - @speed } }
}

pub spec fn Glide.after(self, frames: Int) -> Glide {
  decreases frames

  if frames <= 0 { self } else { @after(frames - 1).step() }
}

pub spec fn divided_up(amount: Int, divisor: Int) -> Int {
  require amount >= 0, divisor > 0
  claim (result - 1) * divisor < amount <= result * divisor

  (amount + divisor - 1) / divisor
}
