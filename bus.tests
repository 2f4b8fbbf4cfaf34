import random

const row_count = 4
const frames = row_count * lanes

type Start = Int where 0 <= it <= ramp.last_frame - 256 - frames

data Glide { from: Level, to: Level, frames: u16 }

fn Glide.started_at(self, start: Frame) -> Ramp {
  var glide = Ramp.resting_at(@from)
  glide.glide_to(@to, start, @frames)
  glide
}

fn noise(edit rng: random.Rng) -> i16 { i16.wrap(rng.next()) }

fn noisy_bus(edit rng: random.Rng) -> Bus<row_count> {
  var bus = Bus<row_count>.silent()
  for frame in 0..frames {
    bus.left[frame / lanes][frame % lanes] = noise(edit rng)
    bus.right[frame / lanes][frame % lanes] = noise(edit rng)
  }

  bus
}

fn level_at(glide: Ramp, now: Frame) -> i16 { i16(glide.value_at(now) / ramp.fine_per_level) }

// Tries each way of adding a voice that suits these ramps.
fn expect_plain_sum(seed: u8, now: Frame, volume: Ramp, pan: Ramp) {
  var rng = random.new(seed), samples = List<i16>()
  for _ in 0..frames { samples.push(noise(edit rng)) }

  before = noisy_bus(edit rng)
  var plain = copy before
  for i, sample in samples {
    (left_gain, right_gain) = speaker_gains(level_at(volume, now + i), level_at(pan, now + i))
    (r, k) = (i / lanes, i % lanes)
    plain.left[r][k] = add_scaled(plain.left[r][k], sample, left_gain)
    plain.right[r][k] = add_scaled(plain.right[r][k], sample, right_gain)
  }

  var fast = copy before
  fast.add_any(samples, frames, now, volume, pan)
  expect fast == plain

  if now + frames > min(volume.straight_until(), pan.straight_until()) { return }
  fast = copy before
  fast.add_moving(samples, proof_only(frames), now, volume, pan)
  expect fast == plain

  if pan.slope != 0 { return }
  fast = copy before
  fast.add_fading(samples, proof_only(frames), now, volume, pan.target)
  expect fast == plain

  if volume.slope != 0 { return }
  fast = copy before
  (left_gain, right_gain) = speaker_gains(volume.target, pan.target)
  fast.add_steady(samples, left_gain, right_gain)
  expect fast == plain
}

test "any two ramps give the plain sum" (
  seed: u8,
  start: Start,
  age: u8,
  volume: Glide,
  pan: Glide,
) {
  expect_plain_sum(seed, start + age, volume.started_at(start), pan.started_at(start))
}

test "ramps give the plain sum wherever they arrive" {
  left = each(-300, 0, 1, lanes - 1, lanes, lanes + 1, frames - 1, frames, frames + 1, 256)
  volume = each(
    Glide { from: 20_000, to: 20_000, frames: 0 },
    Glide { from: 0, to: ramp.full, frames: 256 },
    Glide { from: ramp.full, to: 0, frames: 5003 },
  )
  pan = each(
    Glide { from: 9000, to: 9000, frames: 0 },
    Glide { from: ramp.full, to: 0, frames: 300 },
    Glide { from: 7, to: 20_001, frames: 1777 },
  )
  expect_plain_sum(1, 20_256 - left, volume.started_at(20_000), pan.started_at(19_956))
}

test "the channels are interleaved" {
  count = each(0, 1, 77, frames)
  var rng = random.new(2), out = List.filled(2 * count, i16(0))
  bus = noisy_bus(edit rng)
  bus.write_to(edit out)
  for i in 0..count {
    (r, k) = (i / lanes, i % lanes)
    expect (out[2 * i], out[2 * i + 1]) == (bus.left[r][k], bus.right[r][k])
  }
}

test "samples past the count aren't heard" (count: u8, volume: Glide, pan: Glide) {
  var rng = random.new(3), samples = List<i16>()
  for _ in 0..frames { samples.push(noise(edit rng)) }

  heard = Int(count) % (frames + 1)
  var cut = noisy_bus(edit rng), silenced = copy cut
  cut.add_any(samples, heard, 0, volume.started_at(0), pan.started_at(0))
  samples[heard..].fill(0)
  silenced.add_any(samples, frames, 0, volume.started_at(0), pan.started_at(0))
  expect cut == silenced
}

test "a bus reads back the frames that it wrote" {
  var rng = random.new(4), pairs = List<i16>()
  for _ in 0..2 * each(0, 1, 77, frames) { pairs.push(noise(edit rng)) }

  var out = List.filled(pairs.size, i16(0))
  Bus<row_count>.read_from(pairs).write_to(edit out)
  expect out == pairs
}
