test between {
  1000, 2001, 0           => 1000
  1000, 2001, 32_768      => 1501
  0, -1, 32_768           => 0
  0, -1, 32_769           => -1
  -32_768, 32_767, 65_535 => 32_766
  32_767, -32_768, 65_535 => -32_767
  32_767, 32_767, 65_535  => 32_767
  -32_768, -32_768, 1     => -32_768
}

type Frames = Int where 0 <= it <= longest_read
type Margin = Int where -3 <= it <= 3

test "the quick reads agree with the careful one, right up to the end of a recording" (
  fraction: u16,
  from: speed.Speed,
  to: speed.Speed?,
  frames: Frames,
  margin: Margin,
  looping: Bool,
) {
  var glide = SpeedGlide.resting_at(from)
  if to is some(target) { glide.head_for(target, 0) }
  for _ in 0..200 { glide.step() }

  reach = (fraction + frames * glide.highest()) >> 16
  samples = List.filled_by(7 + reach + margin, i => i16.wrap(i * 40_503))
  var quick = Playhead { sample: 5, fraction, speed: glide }, careful = copy quick
  var values = List.filled(frames, i16(-1)), expected = copy values
  quick.read(samples, looping, edit values)
  careful.read_any(samples, looping, edit expected)
  expect values == expected and quick == careful
}
