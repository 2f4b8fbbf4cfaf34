// What a game can hear, with no help from the plain mixer.

import mixer { Mixer, Sound }
import ./helpers { constant, flat, next_frames, next_on_left, play_out }

fn settled_frame(edit speakers: Mixer) -> (i16, i16) { next_frames(edit speakers, 257)[256] }

test "with nothing playing, the output is silence" {
  var speakers = Mixer()
  expect next_frames(edit speakers, 3) == [(0, 0), (0, 0), (0, 0)]
}

test "a sound with a fade-in glides in, plays once and ends" {
  var speakers = Mixer()
  _ = speakers.play(constant(1024, 300), pan: -1.0, fade_in: 1ms)
  out = next_frames(edit speakers, 301)
  expect [out[0].0, out[1].0, out[128].0, out[256].0, out[299].0] == [0, 4, 512, 1024, 1024]
  expect out.all(frame => frame.1 == 0)
  expect out[300] == (0, 0) and speakers.voice_count() == 0
}

test "a tick is at its volume from its first sample to its last" {
  var speakers = Mixer()
  voice = speakers.play(constant(20_000, 48), pan: -1.0)
  expect next_on_left(edit speakers, 50) == List.filled(48, i16(19_998)) + [0, 0]
  expect not speakers.is_playing(voice)
}

test "the loudest samples come out 4 smaller" {
  var speakers = Mixer()
  _ = speakers.play(Sound([32_767, -32_768]), pan: -1.0)
  expect next_on_left(edit speakers, 3) == [32_763, -32_764, 0]
}

test "a fade-in that's zero or negative is no fade-in" {
  var speakers = Mixer()
  _ = speakers.play(Sound([20_000, -20_000, 10_000]), volume: 0.5, fade_in: each(-1s, -1us, 0s))
  expect next_frames(edit speakers, 4) == [(7499, 7499), (-7499, -7499), (3749, 3749), (0, 0)]
}

test "the shortest fade-in, and any loop, glide up from silence over 256 frames" {
  (looping, fade_in) = each((false, 1us), (true, 0s), (true, -1s))
  var speakers = Mixer()
  _ = speakers.play(flat(), pan: -1.0, looping: looping, fade_in: fade_in)
  out = next_on_left(edit speakers, 257)
  expect [out[0], out[128], out[256]] == [0, 9999, 19_998]
}

test "a sound that's stopped before it's mixed fades out from its volume" {
  var speakers = Mixer()
  voice = speakers.play(flat(), pan: -1.0)
  if each(false, true) { speakers.stop_all(over: 2s) } else { speakers.stop(voice, over: 2s) }
  expect speakers.is_playing(voice)
  out = next_on_left(edit speakers, 96_000)
  expect [out[0], out[48_000]] == [19_998, 9998] and not speakers.is_playing(voice)
}

test "a volume that's set before a sound is mixed glides from the one that it was played at" {
  var speakers = Mixer()
  voice = speakers.play(flat(), pan: -1.0)
  speakers.set_volume(voice, 0.5)
  out = next_on_left(edit speakers, 257)
  expect [out[0], out[128], out[256]] == [19_998, 14_998, 9999]
}

test "first samples are limited after each one is added, oldest first" {
  var two = Mixer(), three = Mixer()
  for sample in [i16(30_000), 30_000] { _ = two.play(Sound([sample]), pan: -1.0) }
  for sample in [i16(30_000), 30_000, -30_000] { _ = three.play(Sound([sample]), pan: -1.0) }
  expect next_on_left(edit two, 1) == [32_767] and next_on_left(edit three, 1) == [2771]
}

test "a loop repeats with no gap" {
  var speakers = Mixer()
  _ = speakers.play(Sound([10, 20, 30]), pan: 1.0, looping: true)
  _ = next_frames(edit speakers, 3000)
  expect next_frames(edit speakers, 7).map(frame => frame.1) == [10, 20, 30, 10, 20, 30, 10]
}

test "an empty sound ends at once, even as a loop" {
  var speakers = Mixer()
  _ = speakers.play(Sound([]), looping: each(false, true))
  expect speakers.voice_count() == 0 and next_frames(edit speakers, 1) == [(0, 0)]
}

test "a mix that's too loud rises to the limit and stays there" {
  limit = each(i16.max_value(), i16.min_value())
  var speakers = Mixer()
  for _ in 0..100 { _ = speakers.play(constant(limit), looping: true) }
  out = next_frames(edit speakers, 400)
  expect out.map(frame => Int(frame.0) * limit.sign()).is_sorted()
  expect out[4..].all(frame => frame == (limit, limit))
}

test "sounds are added in the order that they started, even after an older one ends" {
  var speakers = Mixer()
  _ = speakers.play(constant(1))
  for sample in [i16(30_000), 30_000, -30_000] {
    _ = speakers.play(constant(sample), pan: -1.0, looping: true)
  }

  _ = next_frames(edit speakers, 200)
  expect settled_frame(edit speakers) == (32_767 - 29_996, 0)
}

test "a fade's time is counted at the mixer's sample rate" {
  rate = each(8000, 44_100)
  var speakers = Mixer(u32(rate))
  _ = speakers.play(constant(1000), pan: -1.0, looping: true, fade_in: 200ms)
  out = next_frames(edit speakers, rate / 5 + 1)
  expect out[rate / 10].0 == 500 and out[rate / 5].0 == 1000
}

// The claims are about the arguments that a call gets, so only tests can check its defaults.
test "a mixer's rate is 48,000 unless another is given" { expect Mixer().sample_rate == 48_000 }

test "a mixer's tag is 0 unless another is given" {
  var untagged = Mixer(), tagged = Mixer(tag: 0)
  expect untagged.play(constant(1)) == tagged.play(constant(1))
}

test "a stop with no time takes 256 frames" {
  var speakers = Mixer()
  voice = speakers.play(constant(1000), looping: true)
  _ = settled_frame(edit speakers)
  if each(false, true) { speakers.stop_all() } else { speakers.stop(voice) }
  _ = next_frames(edit speakers, 255)
  expect speakers.is_playing(voice)
  _ = next_frames(edit speakers, 1)
  expect not speakers.is_playing(voice)
}

test "an interrupted fade turns around at the level that it had reached" {
  var speakers = Mixer(1000)
  voice = speakers.play(constant(1000), pan: -1.0, looping: true, fade_in: 1s)
  expect next_frames(edit speakers, 400)[399].0 == 399
  speakers.set_volume(voice, 0.0, over: 400ms)
  out = next_frames(edit speakers, 401)
  expect [out[0].0, out[1].0, out[200].0, out[400].0] == [400, 399, 200, 0]
  expect speakers.is_playing(voice)
}

test "a pan crosses the middle halfway through, and doesn't disturb a fade" {
  var speakers = Mixer(1000)
  voice = speakers.play(constant(1000), pan: -1.0, looping: true, fade_in: 2s)
  _ = next_frames(edit speakers, 600)
  speakers.set_pan(voice, 1.0, over: 800ms)
  out = next_frames(edit speakers, 1401)
  expect [out[0], out[400], out[800], out[1400]] == [(300, 0), (375, 375), (0, 700), (0, 1000)]
}

test "a silent voice keeps its place in the sound" {
  var speakers = Mixer()
  voice = speakers.play(Sound(List.filled_by(2000, i => i16(i))), volume: 0.0, pan: -1.0)
  _ = next_frames(edit speakers, 1000)
  speakers.set_volume(voice, 1.0)
  expect settled_frame(edit speakers) == (1256, 0)
}

test "the id of a voice that has ended doesn't reach a later one" {
  var speakers = Mixer()
  first = speakers.play(constant(1000))
  _ = next_frames(edit speakers, 100)
  second = speakers.play(constant(1000), looping: true)
  speakers.set_volume(first, 0.0)
  speakers.set_pan(first, 1.0)
  speakers.stop(first)
  expect first != second and not speakers.is_playing(first) and speakers.is_playing(second)
  expect settled_frame(edit speakers) == (750, 750)
}

fn expect_ids_apart(take first: Mixer, take second: Mixer) {
  stray = first.play(flat(), pan: -1.0, looping: true)
  own = second.play(flat(), pan: -1.0, looping: true)
  _ = next_frames(edit first, 512)
  _ = next_frames(edit second, 512)

  second.set_volume(stray, 0.0)
  second.set_pan(stray, 1.0)
  second.set_pitch(stray, 2.0)
  second.stop(stray)
  expect next_on_left(edit second, 512) == List.filled(512, i16(19_998))
  expect second.voice_count() == 1 and second.is_playing(own) and first.is_playing(stray)
  expect stray != own and not second.is_playing(stray)
}

test "an id doesn't reach the loop of a mixer with a different tag" {
  expect_ids_apart(Mixer(48_000, 1), Mixer(48_000, 2))
  expect_ids_apart(Mixer(), Mixer(tag: -1))
  expect_ids_apart(Mixer(tag: -1), Mixer())
  expect_ids_apart(Mixer(tag: Int.min_value()), Mixer())
  expect_ids_apart(Mixer(tag: Int.max_value()), Mixer(tag: -1))
}

test "a sound that's stopped as it fades in glides down from there, and ends" {
  var speakers = Mixer()
  voice = speakers.play(constant(1024), pan: -1.0, looping: true)
  _ = next_frames(edit speakers, 128)
  speakers.stop(voice, over: each(-1s, 0s, 1ms))
  out = next_frames(edit speakers, 255)
  expect [out[0].0, out[1].0, out[128].0, out[254].0] == [512, 510, 256, 4]
  expect speakers.is_playing(voice)
  expect next_frames(edit speakers, 2) == [(2, 0), (0, 0)] and not speakers.is_playing(voice)
}

test "a voice that's stopped while it's still silent is never heard" {
  (volume, looping, fade_in) = each((1.0, false, 1s), (1.0, true, 0s), (0.0, false, 0s))
  var speakers = Mixer()
  voice = speakers.play(flat(), volume, -1.0, looping, fade_in)
  speakers.stop(voice, over: 2s)
  speakers.set_volume(voice, 1.0)
  expect not speakers.is_playing(voice)
  expect next_frames(edit speakers, 96_000).all(frame => frame == (0, 0))
}

test "a stopped voice can be hurried, but not revived or delayed" {
  var speakers = Mixer(1000)
  voice = speakers.play(constant(1000), pan: -1.0, looping: true)
  _ = settled_frame(edit speakers)
  speakers.stop(voice, over: 1s)
  speakers.set_volume(voice, 1.0)
  speakers.stop(voice, over: 1h)
  expect next_frames(edit speakers, 501)[500].0 == 500
  speakers.stop_all()
  expect settled_frame(edit speakers) == (0, 0) and speakers.voice_count() == 0
}

test "a stopped voice's position can be changed, which doesn't disturb its fade" {
  var speakers = Mixer()
  voice = speakers.play(flat(), pan: -1.0)
  speakers.stop(voice, over: 1s)
  speakers.set_pan(voice, 1.0)
  out = next_frames(edit speakers, 48_000)
  expect [out[0], out[24_000]] == [(19_998, 0), (0, 9998)] and not speakers.is_playing(voice)
}

test "a very small fade is early" {
  var speakers = Mixer()
  voice = speakers.play(flat(), volume: 0.001, pan: -1.0)
  speakers.stop(voice, over: 2s)
  expect play_out(edit speakers, voice, 94_030)[0] == 20
}

test "the longest fade at the highest rate doesn't overflow" {
  var speakers = Mixer(u32.max_value())
  voice = speakers.play(constant(1000), pan: -1.0, looping: true)
  _ = settled_frame(edit speakers)
  speakers.stop(voice, over: Duration.from_seconds(Int.max_value()))
  expect settled_frame(edit speakers) == (1000, 0) and speakers.is_playing(voice)
}

test "a volume or a position that's out of range is refused" {
  bad = each(1.001, -1.001, F64.infinity(), 0.0 / 0.0)
  expect mixer.Volume.of(bad) is none and mixer.Pan.of(bad) is none
  expect mixer.Volume.of(-0.001) is none
}
