import random

fn noise(edit rng: random.Rng) -> i16 { i16.wrap(rng.next()) }

fn noisy_bus(edit rng: random.Rng) -> Bus {
  var bus = Bus.silent()
  for edit sum in bus.left { sum = noise(edit rng) }
  for edit sum in bus.right { sum = noise(edit rng) }
  bus
}

// Compares the whole bus, so a lane that spills past the end of the run is caught too.
fn expect_plain_sum(seed: u8, at: Size, frames: Size, take volume: Ramp, take pan: Ramp) {
  count = pan.straight_frames(volume.straight_frames(frames))
  var rng = random.new(seed), samples = List<i16>()
  for _ in 0..count + lanes { samples.push(noise(edit rng)) }

  var fast = noisy_bus(edit rng), plain = copy fast
  fast.add(at, samples, count, volume, pan)
  for i in 0..count {
    (left_gain, right_gain) = speaker_gains(volume.level(), pan.level())
    plain.left[at + i] = add_scaled(plain.left[at + i], samples[i], left_gain)
    plain.right[at + i] = add_scaled(plain.right[at + i], samples[i], right_gain)
    volume.advance(1)
    pan.advance(1)
  }

  expect fast == plain
}

fn gliding(from: ramp.Level, to: ramp.Level, frames: Int) -> Ramp {
  var glide = Ramp.resting_at(from)
  glide.glide_to(to, frames)
  glide
}

test "any two ramps give the plain sum" (seed: u8, at: u8, frames: u8, volume: Ramp, pan: Ramp) {
  expect_plain_sum(seed, at, 3 * Int(frames), volume, pan)
}

test "runs of each length give the plain sum, up to the end of the bus" {
  frames = each(0, 1, lanes - 1, lanes, lanes + 1, 256, capacity - 1, capacity)
  volume = each(Ramp.resting_at(20_000), gliding(0, ramp.full, 250), gliding(ramp.full, 0, 5003))
  pan = each(Ramp.resting_at(9000), gliding(ramp.full, 0, 300), gliding(7, 20_001, 1777))
  expect_plain_sum(1, capacity - frames, frames, volume, pan)
}

test "the channels are interleaved" {
  var rng = random.new(2)
  bus = noisy_bus(edit rng)
  frames = each(0, 1, 77, capacity)
  var out = List.filled(2 * frames, i16(0))
  bus.write_to(edit out)
  for i in 0..frames {
    expect (out[2 * i], out[2 * i + 1]) == (bus.left[i], bus.right[i])
  }
}
