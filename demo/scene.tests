test "the battle builds up to about fifty voices" {
  var speakers = Mixer(effects.sample_rate), battle = Scene()
  var block = List.filled(2 * effects.sample_rate / ticks_per_second, i16(0))
  for _ in 0..4 * ticks_per_second {
    battle.update(edit speakers)
    speakers.mix(edit block)
  }

  expect 40 <= speakers.voice_count() <= 60
}
