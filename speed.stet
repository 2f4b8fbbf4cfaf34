// How fast a voice moves through its recording.

must only panic explicitly

// The distance that a voice moves in one frame, in 65,536ths of a sample.
pub type Speed = u32 where slowest <= it <= fastest

pub const normal_speed = 65_536
pub const slowest = normal_speed / 256
pub const fastest = normal_speed * 256
