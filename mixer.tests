test "mixing lets go of every voice that has ended" {
  var speakers = Mixer(1000), ids = List<VoiceId>(), out = List.filled(2 * each(0, 50, 128), i16(0))
  for at in 0..70 {
    sound = Sound(List.filled(if at == 69 { 0 } else { 700 - 10 * at }, i16(1)))
    ids.push(speakers.play(sound, looping: at % 4 == 0))
  }

  for round in 0..10 {
    speakers.mix(edit out)
    expect speakers.voices.size == speakers.voice_count()
    if round == 5 { speakers.stop_all() } else { speakers.stop(ids[4 * round]) }
  }
}
