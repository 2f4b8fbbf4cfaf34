test speed_of {
  1.0, 48_000, 48_000           => 65_536
  1.0, 0xffff_ffff, 0xffff_ffff => 65_536
  1.0, 44_100, 48_000           => 60_211
  1.0, 48_000, 44_100           => 71_332
  8.0, 0xffff_ffff, 1           => 16_777_216
  0.125, 1, 0xffff_ffff         => 256
}

test "a glide never turns back or overshoots, and is never late" (
  from: Speed,
  to: Speed,
  frames: i16,
) {
  var glide = SpeedGlide.resting_at(from)
  glide.head_for(to, frames / 32)
  expect glide.current() == from
  for _ in 0..max(frames / 32, 256) {
    before = glide.current()
    glide.step()
    expect before <= glide.current() <= to or to <= glide.current() <= before
  }

  expect glide.is_resting() and glide.current() == to
}

test "the widest glide moves, however long or short its time" {
  (frames, stride) = each((Int.min_value(), 0xffff_0000), (Int.max_value(), 1))
  var glide = SpeedGlide.resting_at(slowest)
  glide.head_for(fastest, frames)
  expect glide.stride == stride
}
