// How the plain mixer's work can be split, by time and by voices.

part of model

pub proof fn steps_add_up(voice: PlainVoice, first: Int, second: Int) {
  require first >= 0, second >= 0
  claim voice.after(first).after(second) == voice.after(first + second)
  decreases second

  if second > 0 { steps_add_up(voice, first, second - 1) }
}

pub proof fn advances_add_up(voices: [PlainVoice], first: Int, second: Int) {
  require first >= 0, second >= 0
  claim advanced(advanced(voices, first), second) == advanced(voices, first + second)

  prove every i in 0..voices.size {
    voices[i].after(first).after(second) == voices[i].after(first + second)
  } by {
    steps_add_up(voices[i], first, second)
  }
}

pub proof fn split_in_time(voices: [PlainVoice], done: Int, frame: Int, start: Stereo) {
  require 0 <= done <= frame
  claim mixed(voices, frame, start) == mixed(advanced(voices, done), frame - done, start)
  decreases voices.size

  if voices.size > 0 {
    split_in_time(voices[..voices.size - 1], done, frame, start)
    steps_add_up(voices[voices.size - 1], done, frame - done)
    prove advanced(voices, done)[..voices.size - 1] == advanced(voices[..voices.size - 1], done)
  }
}

pub proof fn split_by_voices(voices: [PlainVoice], at: Int, frame: Int, start: Stereo) {
  require 0 <= at <= voices.size
  claim mixed(voices, frame, start) == mixed(voices[at..], frame, mixed(voices[..at], frame, start))
  decreases voices.size

  if at < voices.size { split_by_voices(voices[..voices.size - 1], at, frame, start) }
}
