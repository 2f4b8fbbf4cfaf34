// What a game hears at other pitches and rates, in samples that were worked out by hand.

import mixer { Mixer, Sound }
import ./helpers { flat, next_on_left, play_out, rising }

test "a low pitch plays the values between samples, and heads for 0 after the last" {
  var speakers = Mixer()
  voice = speakers.play(Sound([1000, 2001, -1001]), pan: -1.0, pitch: 0.5)
  expect play_out(edit speakers, voice, 6) == [1000, 1501, 2001, 500, -1001, -500]
}

test "a sound ends when its place passes its length" {
  var speakers = Mixer()
  voice = speakers.play(Sound([1000, 2001, -1001]), 1.0, -1.0, false, 0s, 2.0)
  expect play_out(edit speakers, voice, 2) == [1000, -1001]
}

test "a loop keeps its remainder, even if a frame passes its end several times" {
  (pitch, heard) = each((1.25, [i16(-2000), 1500, 500, 250]), (7.75, [i16(3000), 250, 500, 1500]))
  var speakers = Mixer()
  _ = speakers.play(Sound([1000, 3000, -2000]), pan: -1.0, looping: true, pitch: pitch)
  expect next_on_left(edit speakers, 260)[256..] == heard[..]
}

test "pitch doesn't stretch a stop" {
  var speakers = Mixer()
  voice = speakers.play(flat(), pan: -1.0, pitch: 0.5)
  speakers.stop(voice, over: 2s)
  out = next_on_left(edit speakers, 96_000)
  expect [out[0], out[48_000]] == [19_998, 9998] and not speakers.is_playing(voice)
}

test "a silent voice keeps moving at its speed, which another mixer's id doesn't change" {
  var speakers = Mixer(), other = Mixer(tag: 1)
  voice = speakers.play(rising(), volume: 0.0, pan: -1.0, pitch: 1.5)
  if each(false, true) { speakers.set_pitch(other.play(flat()), 4.0) }
  _ = next_on_left(edit speakers, 100)
  speakers.set_volume(voice, 1.0)
  expect next_on_left(edit speakers, 257)[256] == 2136
}

test "an empty sound ends at once at any pitch" {
  var speakers = Mixer()
  _ = speakers.play(Sound([]), looping: each(false, true), pitch: each(0.125, 8.0))
  expect speakers.voice_count() == 0 and next_on_left(edit speakers, 2) == [0, 0]
}

test "a pitch that's out of range is refused" {
  expect mixer.Pitch.of(each(0.12, 8.01, -1.0, F64.infinity(), 0.0 / 0.0)) is none
}

test "a recording's rate multiplies its pitch" {
  var speakers = Mixer()
  sound = Sound([1000, 2001, -1001], 24_000)
  slow = speakers.play(sound, pan: -1.0)
  expect play_out(edit speakers, slow, 6) == [1000, 1501, 2001, 500, -1001, -500]
  exact = speakers.play(sound, pan: -1.0, pitch: 2.0)
  expect play_out(edit speakers, exact, 3) == [1000, 2001, -1001]
}

test "a second's recording lasts a second on any mixer, unless it has no rate" {
  samples = List.filled(44_100, i16(1))
  (mixer_rate, has_rate, frames) =
    each((48_000, true, 48_001), (44_100, true, 44_100), (8000, false, 44_100))
  var speakers = Mixer(u32(mixer_rate))
  voice = speakers.play(if has_rate { Sound(samples, 44_100) } else { Sound(samples) }, pan: -1.0)
  _ = play_out(edit speakers, voice, frames)
}

test "ten seconds at one rate and at another end a few frames apart, since speeds are rounded" {
  (rate, frames) = each((22_050, 479_994), (44_100, 480_002))
  var speakers = Mixer()
  voice = speakers.play(Sound(List.filled(10 * rate, i16(1)), u32(rate)), pan: -1.0)
  _ = play_out(edit speakers, voice, frames)
}

test "a speed stays between 1/256 and 256" {
  var speakers = Mixer()
  fast = speakers.play(rising(4_294_967_295), pan: -1.0, pitch: 8.0)
  expect play_out(edit speakers, fast, 4) == [0, 1024, 2048, 3072]
  _ = speakers.play(rising(1), pan: -1.0, pitch: 0.125)
  out = next_on_left(edit speakers, 513)
  expect [out[256], out[512]] == [4, 8]
}

test "a rate of 0 is refused" { expect mixer.SampleRate.of(0) is none }

test "a change in pitch glides, even before the first block, and in blocks of any size" {
  var speakers = Mixer()
  voice = speakers.play(rising(), pan: -1.0)
  speakers.set_pitch(voice, 2.0)
  out = next_on_left(edit speakers, 564, block: each(1, 7, 128, 564))
  expect [out[0], out[1], out[128], out[256], out[257]] == [0, 4, 639, 1534, 1542]
  _ = play_out(edit speakers, voice, 1)
}

test "an interrupted change in pitch turns around at the speed that it had reached" {
  var speakers = Mixer()
  voice = speakers.play(rising(), pan: -1.0)
  speakers.set_pitch(voice, 2.0)
  var out = next_on_left(edit speakers, 128)
  speakers.set_pitch(voice, 0.5)
  out += next_on_left(edit speakers, 258)
  expect [out[128], out[129], out[384], out[385]] == [639, 645, 1665, 1667]
}

test "a sound whose pitch returns to 1 may stay between samples" {
  var speakers = Mixer()
  voice = speakers.play(Sound([20_000, 0, -20_000, 0]), pan: -1.0, looping: true)
  var out = next_on_left(edit speakers, 1000)
  speakers.set_pitch(voice, 0.5)
  out += next_on_left(edit speakers, 1001)
  speakers.set_pitch(voice, 1.0)
  out += next_on_left(edit speakers, 1003)
  expect out[996..1000] == [19_998, 0, -19_998, 0] and out[3000..] == [9999, 9999, -9999, -9999]
}

test "a stopped voice's pitch can be changed, which doesn't disturb its fade" {
  var speakers = Mixer()
  voice = speakers.play(flat(), pan: -1.0, pitch: 0.5)
  speakers.stop(voice, over: 2s)
  speakers.set_pitch(voice, 2.0)
  expect play_out(edit speakers, voice, 72_097)[48_000] == 9998
}

test "a silent voice's pitch keeps gliding, to a speed that counts its recording's rate" {
  var speakers = Mixer()
  voice = speakers.play(rising(24_000), volume: 0.0, pan: -1.0, pitch: 2.0)
  speakers.set_pitch(voice, 4.0)
  _ = next_on_left(edit speakers, 300)
  speakers.set_volume(voice, 1.0)
  expect next_on_left(edit speakers, 257)[256] == 1534 + 8 * 300
}

test "the id of a voice that has ended changes no pitch" {
  var speakers = Mixer()
  ended = speakers.play(Sound([1]), pan: -1.0)
  _ = play_out(edit speakers, ended, 1)
  _ = speakers.play(rising(), pan: -1.0)
  speakers.set_pitch(ended, 0.125)
  expect not speakers.is_playing(ended)
  expect next_on_left(edit speakers, 1000) == List.filled_by(1000, i => i16(4 * i))
}
