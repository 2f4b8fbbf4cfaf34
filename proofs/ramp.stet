// Why a ramp, which is read from the clock, has the values of a plain glide.

part of ramp

// Reading a ramp at a later frame is the same as taking the plain glide's steps.
pub proof fn follows_model(ramp: Ramp, now: Size, later: Size) {
  require ramp.is_valid_at(now), now <= later
  claim ramp.is_valid_at(later) and ramp.model(later) == ramp.model(now).after(later - now)
  decreases later

  if later > now {
    follows_model(ramp, now, later - 1)
    takes_a_step(ramp, later - 1, later)
  }
}

proof fn takes_a_step(ramp: Ramp, now: Size, next: Size) {
  require ramp.is_valid_at(now), next == now + 1
  claim if next < ramp.arrives_at { ramp.value_at(next) == ramp.value_at(now) + ramp.slope }
  claim ramp.is_valid_at(next) and ramp.model(next) == ramp.model(now).step()
}

// The vector code takes the high half of the line for the level, until the ramp arrives.
pub proof fn levels_are_high_halves(ramp: Ramp, now: Frame, count: Frame) {
  require ramp.is_valid_at(now)
  claim every frame in now..now + count {
    0 <= ramp.level(frame) <= full
      and (frame >= ramp.straight_until() or ramp.level(frame) == ramp.line_at(frame) >> 16)
      and (frame < ramp.arrives_at or ramp.level(frame) == ramp.target)
  } by {
    follows_model(ramp, now, frame)
  }
}

pub proof fn arrives_with_model(ramp: Ramp, now: Frame) {
  require ramp.is_valid_at(now)
  claim ramp.frames_left(now) == ramp.model(now).frames_left()
}
