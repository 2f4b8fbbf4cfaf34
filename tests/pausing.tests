// What a game hears when it pauses and resumes, in samples that were worked out by hand.

import mixer { Mixer, Sound }
import ./helpers { flat, next_frames, next_on_left, play_out, rising }

test "a paused sound fades out, is held and carries on from there, in blocks of any size" {
  var speakers = Mixer()
  block = each(1, 7, 128, 100_000)
  voice = speakers.play(rising(), pan: -1.0)
  var out = next_on_left(edit speakers, 100, block)
  speakers.pause(voice)
  out += next_on_left(edit speakers, 99_900, block)
  expect [out[100], out[228], out[355]] == [400, 456, 6] and out[356..].all(sample => sample == 0)
  expect speakers.is_playing(voice) and speakers.voice_count() == 1

  speakers.resume(voice)
  out += next_on_left(edit speakers, 643, block)
  expect [out[100_000], out[100_128], out[100_256]] == [0, 968, 2448]
  _ = play_out(edit speakers, voice, 1)
}

test "a held sound keeps the fraction of its place" {
  var speakers = Mixer()
  voice = speakers.play(rising(), pan: -1.0, pitch: 1.25)
  _ = next_on_left(edit speakers, 1)
  speakers.pause(voice)
  _ = next_on_left(edit speakers, 999)
  speakers.resume(voice)
  expect next_on_left(edit speakers, 258)[256..] == [2565, 2570]
}

test "a sound that's resumed before it's held glides back up, and loses no time" {
  var speakers = Mixer()
  voice = speakers.play(rising(), pan: -1.0)
  speakers.pause(voice)
  var out = next_on_left(edit speakers, 128)
  speakers.resume(voice)
  out += play_out(edit speakers, voice, 872)
  expect [out[128], out[256], out[384]] == [256, 768, 1536]
}

test "a paused voice's new volume waits for the resume, and a second resume does nothing" {
  var speakers = Mixer()
  voice = speakers.play(flat(), pan: -1.0)
  speakers.pause(voice, over: 1s)
  var out = next_on_left(edit speakers, 12_000)
  speakers.pause(voice)
  speakers.set_volume(voice, 0.5, over: each(0s, 1h))
  out += next_on_left(edit speakers, 88_000)
  expect [out[0], out[24_000], out[48_000], out[99_999]] == [19_998, 0, 0, 0]

  speakers.resume(voice, over: 1s)
  out += next_on_left(edit speakers, 12_000)
  speakers.resume(voice)
  out += next_on_left(edit speakers, 36_001)
  expect [out[124_000], out[148_000]] == [4999, 9999]
}

test "setting a pausing voice's volume to 0 doesn't hurry its pause" {
  var speakers = Mixer()
  voice = speakers.play(flat(), pan: -1.0)
  speakers.pause(voice, over: 1s)
  speakers.set_volume(voice, 0.0)
  var out = next_on_left(edit speakers, 50_000)
  speakers.resume(voice)
  out += next_on_left(edit speakers, 257)
  expect [out[24_000], out[48_000], out[50_256]] == [9998, 0, 0] and speakers.is_playing(voice)
}

test "resuming a voice that was never paused doesn't hurry its fade" {
  var speakers = Mixer()
  voice = speakers.play(flat(), pan: -1.0)
  speakers.set_volume(voice, 0.5, over: 1s)
  speakers.resume_all()
  speakers.resume(voice)
  out = next_on_left(edit speakers, 48_001)
  expect [out[256], out[24_000], out[48_000]] == [19_944, 14_998, 9999]
}

test "a pause menu skips the rest of a slow fade-in" {
  var speakers = Mixer()
  _ = speakers.play(flat(), pan: -1.0, looping: true, fade_in: 10s)
  var out = next_on_left(edit speakers, 48_000)
  speakers.pause_all()
  out += next_on_left(edit speakers, 1000)
  speakers.resume_all()
  out += next_on_left(edit speakers, 257)
  expect [out[48_000], out[48_256], out[49_256]] == [2000, 0, 19_998]
}

test "a held voice's position and pitch keep gliding" {
  var speakers = Mixer()
  voice = speakers.play(rising(), pan: -1.0)
  speakers.pause(voice)
  _ = next_on_left(edit speakers, 300)
  speakers.set_pan(voice, 1.0)
  speakers.set_pitch(voice, 2.0)
  _ = next_on_left(edit speakers, 700)
  speakers.resume(voice)
  expect next_frames(edit speakers, 258)[256..] == [(0, 3072), (0, 3080)]
}

test "a silent voice is held at once, and resumes to the volume that it was fading in to" {
  var speakers = Mixer()
  voice = speakers.play(rising(), pan: -1.0, looping: true, fade_in: 10s)
  speakers.pause(voice)
  var out = next_on_left(edit speakers, 500)
  expect out.all(sample => sample == 0) and speakers.is_playing(voice)
  speakers.resume(voice)
  out += next_on_left(edit speakers, 1002)
  expect [out[756], out[1499], out[1500], out[1501]] == [1024, 3996, 0, 4]
}

test "a sound that runs out as it's pausing ends for good, and another mixer's id can't pause it" {
  var speakers = Mixer(), other = Mixer(tag: 1)
  voice = speakers.play(rising(), pan: -1.0)
  if each(false, true) { speakers.pause(other.play(flat())) }
  _ = next_on_left(edit speakers, 900)
  speakers.pause(voice)
  expect play_out(edit speakers, voice, 100)[0] == 3600
  speakers.resume(voice)
  expect not speakers.is_playing(voice) and speakers.voice_count() == 0
}

test "another mixer's id resumes nothing" {
  var speakers = Mixer(), other = Mixer(tag: 1)
  voice = speakers.play(flat(), pan: -1.0)
  speakers.pause(voice)
  speakers.resume(other.play(flat()))
  expect next_on_left(edit speakers, 257)[256] == 0
}

test "a held voice ends as soon as it's stopped, and can't be resumed" {
  var speakers = Mixer()
  voice = speakers.play(flat(), pan: -1.0)
  speakers.pause(voice)
  _ = next_on_left(edit speakers, 256)
  if each(false, true) { speakers.stop_all(over: 1s) } else { speakers.stop(voice, over: 1s) }
  expect not speakers.is_playing(voice)
  speakers.resume(voice)
  expect speakers.voice_count() == 0 and next_on_left(edit speakers, 300).all(sample => sample == 0)
}

test "a voice that's paused and stopped ends with the quicker fade, even if it's resumed" {
  var speakers = Mixer()
  voice = speakers.play(flat(), pan: -1.0)
  (pause_time, stop_time) = each((0s, 1s), (1s, 0s), (0s, 0s))
  pauses_first = each(false, true)
  if pauses_first { speakers.pause(voice, pause_time) }
  speakers.stop(voice, stop_time)
  if not pauses_first { speakers.pause(voice, pause_time) }
  if each(false, true) { speakers.resume(voice) }
  out = play_out(edit speakers, voice, 256)
  expect [out[0], out[128]] == [19_998, 9999]
}

test "pausing all holds each voice, but not one that's played afterwards" {
  var speakers = Mixer()
  _ = speakers.play(rising(), pan: -1.0)
  _ = speakers.play(flat(), pan: 1.0)
  speakers.pause_all()
  var out = next_frames(edit speakers, 2000)
  _ = speakers.play(Sound([1000, 2000, 3000]), pan: -1.0)
  out += next_frames(edit speakers, 1000)
  expect out[1999..2004] == [(0, 0), (1000, 0), (2000, 0), (3000, 0), (0, 0)]
  expect speakers.voice_count() == 2
  speakers.resume_all()
  expect next_frames(edit speakers, 257)[256] == (2048, 19_998)
}

test "a held voice keeps its turn in the sum" {
  var speakers = Mixer()
  first = speakers.play(Sound([30_000; 1000]), pan: -1.0)
  _ = speakers.play(Sound([30_000; 1000]), pan: -1.0)
  _ = speakers.play(Sound([-20_000; 1000]), pan: -1.0)
  speakers.pause(first)
  expect next_on_left(edit speakers, 300)[299] == 29_996 - 19_998
  speakers.resume(first)
  expect next_on_left(edit speakers, 257)[256] == 32_767 - 19_998
}

test "resuming all leaves a voice that was paused by its id, before or after pausing all" {
  var speakers = Mixer()
  radio = speakers.play(flat(), pan: -1.0)
  _ = speakers.play(flat(), pan: 1.0)
  radio_is_first = each(true, false)
  if radio_is_first { speakers.pause(radio) } else { speakers.pause_all() }
  _ = next_frames(edit speakers, 1000)
  if radio_is_first { speakers.pause_all() } else { speakers.pause(radio) }
  _ = next_frames(edit speakers, 1000)
  speakers.resume_all()
  expect next_frames(edit speakers, 1000)[256] == (0, 19_998)
  speakers.resume(radio)
  expect next_frames(edit speakers, 257)[256] == (19_998, 19_998)
}

test "resuming by id undoes both kinds of pause" {
  var speakers = Mixer()
  voice = speakers.play(flat(), pan: -1.0)
  speakers.pause(voice)
  _ = next_on_left(edit speakers, 1000)
  speakers.pause_all()
  speakers.resume(voice)
  expect next_on_left(edit speakers, 300)[256] == 19_998
  speakers.pause_all()
  _ = next_on_left(edit speakers, 700)
  speakers.resume_all()
  expect next_on_left(edit speakers, 257)[256] == 19_998
}

test "of two pauses, by id or of all, the quicker is followed" {
  var speakers = Mixer()
  voice = speakers.play(flat(), pan: -1.0)
  for over in each([10s, 0s], [0s, 10s]) {
    if each(true, false) { speakers.pause(voice, over) } else { speakers.pause_all(over) }
  }

  out = next_on_left(edit speakers, 200_000)
  expect [out[128], out[256], out[48_000]] == [9999, 0, 0] and speakers.is_playing(voice)
}
