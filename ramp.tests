fn Ramp.level_at(self, now: Frame) -> Int { @value_at(now) / fine_per_level }

test "a glide is a straight line that ends on its target" {
  start = each(0, 20_000)
  var ramp = Ramp.resting_at(1000)
  ramp.glide_to(3000, start, 1000)
  expect ramp.level_at(start + 250) == 1500 and ramp.frames_left(start + 250) == 750
  expect ramp.level_at(start + 5250) == 3000 and ramp.frames_left(start + 5250) == 0
}

test "an interrupted glide turns around where it is" {
  var ramp = Ramp.resting_at(0)
  ramp.glide_to(2000, 0, 1000)
  ramp.glide_to(0, 500, 1000)
  expect ramp.level_at(500) == 1000 and ramp.level_at(501) == 999
}

test "a change that's asked for at once still glides" {
  var ramp = Ramp.resting_at(full)
  ramp.glide_to(0, 0, each(Int.min_value(), 0, 1, 256))
  expect ramp.frames_left(0) == 256
}

test "a full fade of a minute is early by less than a tenth of a second" {
  var ramp = Ramp.resting_at(full)
  ramp.glide_to(0, 0, 60 * 48_000)
  expect 60 * 48_000 - 4800 < ramp.frames_left(0) <= 60 * 48_000
}

test "the longest glide still moves" {
  level: Level = each(1, full)
  var ramp = Ramp.resting_at(0)
  ramp.glide_to(level, last_frame, Int.max_value())
  expect ramp.frames_left(last_frame) == Int(level) * fine_per_level
}

type Start = Int where 0 <= it <= last_frame - 600

test "a glide moves a little at a time, toward its target and never past it" (
  from: Level,
  to: Level,
  start: Start,
  frames: u16,
) {
  var ramp = Ramp.resting_at(from)
  ramp.glide_to(to, start, frames)
  for now in start..start + 600 {
    (before, after) = (ramp.level_at(now), ramp.level_at(now + 1))
    expect before <= after <= to or to <= after <= before
    expect (after - before).abs() <= 128
  }
}

test "restarting the clock changes no value" (from: Level, to: Level, start: Start, frames: u16) {
  var ramp = Ramp.resting_at(from)
  ramp.glide_to(to, start, frames)
  var restarted = copy ramp
  restarted.restart_clock(start + 300)
  for frame in 0..300 {
    expect restarted.value_at(frame) == ramp.value_at(start + 300 + frame)
  }
}

// From frame 576 on, the new glide would have a shorter stride.
test "a glide to the same target is kept if the new one would tie with it" {
  var ramp = Ramp.resting_at(full)
  ramp.glide_to(0, 0, 1000)
  under_way = ramp
  for now in 0..700 {
    ramp.head_for(0, now, 1000 - now)
    expect ramp == under_way
  }
}
