import mixer { Mixer }

// The left speaker's samples, with the sound beside it.
fn heard(sound: Sound, frames: Size, looping: Bool) -> List<Int> {
  var speakers = Mixer(), out = List.filled(2 * frames, i16(0))
  _ = speakers.play(sound, pan: -1.0, looping: looping)
  speakers.mix(edit out)
  List.filled_by(frames, i => Int(out[2 * i]))
}

test "each one-shot effect starts from zero, is loud, and dies away before its end" {
  var rng = random.new(1)
  for sound in [footstep(edit rng), laser(edit rng), clang(edit rng), explosion(edit rng)] {
    samples = heard(sound, sound.frames, false)
    expect samples[0] == 0
    expect samples.any(sample => sample.abs() > 16_000)
    expect samples.last_items(20).all(sample => sample.abs() < 50)
  }
}

test "an engine is no rougher at its seam than elsewhere" {
  var rng = random.new(each(1, 2, 3))
  sound = engine(edit rng)
  seam = sound.frames
  samples = heard(sound, seam + 1, true)
  jump = (samples[seam] - samples[seam - 1]).abs()
  var largest = 0
  for i in 1000..seam { largest = max(largest, (samples[i] - samples[i - 1]).abs()) }
  expect jump <= largest
}
