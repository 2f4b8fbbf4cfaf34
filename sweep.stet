// Drops the voices that have ended. `sweep_from` saves looking at those that can't have.

part of mixer

// Has the next sweep look at this voice, which may be about to end.
inline fn Mixer.note_end(edit self, at: Size) {
  require at <= @voices.size

  @sweep_from = earliest(@sweep_from, at)
}

inline fn Mixer.drop_ended(edit self) {
  claim @model() == still_playing((old self).model()) and @sweep_from is none

  if @sweep_from is some(first) { @sweep(first) }
}

// Removes the voices that have ended. It keeps the others in order, which decides the result when
// the sum saturates.
fn Mixer.sweep(edit self, first: Size) {
  require first <= @voices.size
  proved require @sweep_from == first
  claim @model() == still_playing((old self).model())

  var kept = first
  for at in first..@voices.size {
    invariant every j in at..@voices.size { identical(@voices[j], (old @voices)[j]) }
    invariant every j in 0..kept { not @voices[j].has_ended(@now) }
    invariant models(@voices[..kept], @now) == still_playing((old self).model()[..at])

    if @voices[at].has_ended(@now) { continue }
    @guesses[guess_for(@voices[at].serial)] = u16.wrap(kept)
    @voices.swap(kept, at)
    kept += 1
  }

  @voices.truncate(kept)
  @sweep_from = none
}
