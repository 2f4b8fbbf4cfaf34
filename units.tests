test "a fraction beside any halfway point gets the level that `round` gives" {
  for level in 0..full {
    halfway = (F64(level) + 0.5) / F64(full)
    for bits in [halfway.bits() - 1, halfway.bits(), halfway.bits() + 1] {
      fraction = F64.from_bits(bits)
      expect F64(nearest_level(fraction)) == (fraction * F64(full)).round()
    }
  }

  expect [nearest_level(-0.0), nearest_level(0.0), nearest_level(1.0)] == [0, 0, full]
}

test "a time has the same frames on each side of the short cut" {
  rate = each(1, 44_100, 0xffff_ffff)
  micros = each(0, 1, 16_666, (1 << 31) - 1, 1 << 31, 1 << 40)
  expect frames_in(micros * 1us, u32(rate)) == i128(micros) * rate / 1_000_000
  expect frames_in(-micros * 1us, u32(rate)) == 0
}
