// What a game hears when it asks for the level that a sound is already heading for.

import mixer { Mixer }
import ./helpers { flat, next_frames, next_on_left, play_out, rising }

const tick = 800  // The frames in a sixtieth of a second.

test "a fade that's asked for on every tick is on time" {
  var speakers = Mixer(), out = List<i16>()
  voice = speakers.play(flat(), pan: -1.0)
  for _ in 0..=60 {
    speakers.set_volume(voice, 0.0, over: 1s)
    out += next_on_left(edit speakers, tick)
  }

  expect [out[0], out[24_000], out[48_000]] == [19_998, 9998, 0]
}

test "a pan that's asked for on every tick is on time" {
  var speakers = Mixer(), out = List<(i16, i16)>()
  voice = speakers.play(flat(), pan: -1.0)
  for _ in 0..=60 {
    speakers.set_pan(voice, 1.0, over: 1s)
    out += next_frames(edit speakers, tick)
  }

  expect [out[24_000], out[48_000]] == [(14_998, 14_998), (0, 19_998)]
}

test "a pitch that's asked for on every tick sounds as if it were asked for once" {
  var speakers = Mixer(), out = List<i16>()
  voice = speakers.play(rising(), pan: -1.0, looping: true)
  var once = copy speakers
  once.set_pitch(voice, 2.0, over: 1s)
  for _ in 0..=60 {
    speakers.set_pitch(voice, 2.0, over: 1s)
    out += next_on_left(edit speakers, tick)
  }

  expect [out[48_100], out[48_101]] == [797, 805]
  expect out == next_on_left(edit once, out.size)
}

test "a quicker fade to the same volume takes over" {
  var speakers = Mixer()
  voice = speakers.play(flat(), pan: -1.0)
  speakers.set_volume(voice, 0.0, over: 1s)
  var out = next_on_left(edit speakers, 24_000)
  speakers.set_volume(voice, 0.0)
  out += next_on_left(edit speakers, 257)
  expect [out[24_128], out[24_256]] == [4999, 0]
}

// 0.99999 goes to the same level as 1.
test "setting the same volume doesn't slow a fade-in or a resume" {
  var speakers = Mixer()
  voice = speakers.play(flat(), pan: -1.0, looping: true)
  if each(false, true) {
    speakers.pause(voice)
    speakers.resume(voice)
  }

  speakers.set_volume(voice, each(1.0, 0.99999), over: 1s)
  expect next_on_left(edit speakers, 257)[256] == 19_998
}

test "a slow stop doesn't bring back a sound that's just been muted" {
  var speakers = Mixer()
  voice = speakers.play(flat(), pan: -1.0)
  speakers.set_volume(voice, 0.0)
  if each(false, true) { speakers.stop_all(over: 2s) } else { speakers.stop(voice, over: 2s) }
  expect play_out(edit speakers, voice, 256)[128] == 9999
  expect next_on_left(edit speakers, 48_000).all(sample => sample == 0)
}

test "a slow pause doesn't bring back a sound that's just been muted" {
  var speakers = Mixer()
  voice = speakers.play(flat(), pan: -1.0)
  speakers.set_volume(voice, 0.0)
  if each(false, true) { speakers.pause_all(over: 2s) } else { speakers.pause(voice, over: 2s) }
  out = next_on_left(edit speakers, 200_000)
  expect [out[128], out[256], out[48_000]] == [9999, 0, 0] and speakers.is_playing(voice)
}

test "a stop replaces a slower fade to silence, and a fade to any other volume" {
  var speakers = Mixer()
  voice = speakers.play(flat(), pan: -1.0)
  (volume, over) = each((0.0, 10s), (0.5, 0s))
  speakers.set_volume(voice, volume, over)
  speakers.stop(voice, over: 2s)
  expect next_on_left(edit speakers, 48_001)[48_000] == 9998
}

test "a resume takes its own time, even to a volume of 0" {
  var speakers = Mixer()
  voice = speakers.play(flat(), pan: -1.0)
  speakers.set_volume(voice, 0.0)
  speakers.pause(voice)
  speakers.resume(voice, over: 2s)
  expect next_on_left(edit speakers, 48_001)[48_000] == 9998
}
