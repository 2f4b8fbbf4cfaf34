test "a glide is a straight line that ends on its target" {
  var ramp = Ramp.resting_at(1000)
  ramp.glide_to(3000, 1000)
  ramp.advance(250)
  expect ramp.level() == 1500 and ramp.frames_left() == 750
  ramp.advance(5000)
  expect ramp.level() == 3000 and ramp.is_resting()
}

test "an interrupted glide turns around where it is" {
  var ramp = Ramp.resting_at(0)
  ramp.glide_to(2000, 1000)
  ramp.advance(500)
  ramp.glide_to(0, 1000)
  expect ramp.level() == 1000
  ramp.advance(1)
  expect ramp.level() == 999
}

test "a change that's asked for at once still glides" {
  var ramp = Ramp.resting_at(full)
  ramp.glide_to(0, each(Int.min_value(), 0, 1, 256))
  expect ramp.frames_left() == 256
}

test "a full fade of a minute is early by less than a tenth of a second" {
  var ramp = Ramp.resting_at(full)
  ramp.glide_to(0, 60 * 48_000)
  expect 60 * 48_000 - 4800 < ramp.frames_left() <= 60 * 48_000
}

test "the longest glide still moves" {
  var ramp = Ramp.resting_at(0)
  ramp.glide_to(1, Int.max_value())
  expect ramp.frames_left() == fine_per_level
}

test "many frames at once are the same as one at a time" (start: Ramp, frames: u8) {
  var at_once = start, singly = start
  at_once.advance(frames)
  for _ in 0..frames { singly.advance(1) }
  expect at_once == singly
}
