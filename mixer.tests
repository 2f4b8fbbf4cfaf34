test "a fraction beside any halfway point gets the level that `round` gives" {
  for level in 0..full {
    halfway = (F64(level) + 0.5) / F64(full)
    for bits in [halfway.bits() - 1, halfway.bits(), halfway.bits() + 1] {
      fraction = F64.from_bits(bits)
      expect F64(nearest_level(fraction)) == (fraction * F64(full)).round()
    }
  }

  expect [nearest_level(-0.0), nearest_level(0.0), nearest_level(1.0)] == [0, 0, full]
}

test "a time has the same frames on each side of the short cut" {
  rate = each(1, 44_100, 0xffff_ffff)
  micros = each(0, 1, 16_666, (1 << 31) - 1, 1 << 31, 1 << 40)
  expect Mixer(u32(rate)).frames_in(micros * 1us) == i128(micros) * rate / 1_000_000
  expect Mixer(u32(rate)).frames_in(-micros * 1us) == 0
}

test "mixing lets go of every voice that has ended" {
  var speakers = Mixer(1000), ids = List<VoiceId>(), out = List.filled(2 * each(0, 50, 128), i16(0))
  for at in 0..70 {
    sound = Sound(List.filled(if at == 69 { 0 } else { 700 - 10 * at }, i16(1)))
    ids.push(speakers.play(sound, looping: at % 4 == 0))
  }

  for round in 0..10 {
    speakers.mix(edit out)
    expect speakers.voices.size == speakers.voice_count()
    if round == 5 { speakers.stop_all() } else { speakers.stop(ids[4 * round]) }
  }
}
