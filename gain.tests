test add_scaled {
  100, 1000, 16_384        => 600
  0, 3, 16_384             => 2
  0, -3, 16_384            => -1
  30_000, 30_000, 32_766   => 32_767
  -30_000, -32_768, 32_766 => -32_768
}

test speaker_gains {
  32_766, 0      => (32_764, 0)
  32_766, 16_383 => (24_573, 24_573)
  32_766, 32_766 => (0, 32_764)
  0, 16_383      => (0, 0)
}

test "a sound crosses smoothly from left to right, at nearly the same power" {
  var before = speaker_gains(full, 0)
  for pan in 1..=full {
    (left, right) = speaker_gains(full, i16(pan))
    expect 0 <= before.0 - left <= 2 and 0 <= right - before.1 <= 2
    expect speaker_gains(full, i16(full - pan)) == (right, left)

    power = (F64(left).powi(2) + F64(right).powi(2)) / F64(full).powi(2)
    expect -0.01 < 10.0 * power.log10() < 0.6
    before = (left, right)
  }
}
