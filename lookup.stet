// Finds a voice from its id. It tries a guess at the voice's index first, and then a search.

part of mixer

// A serial's low bits choose its guess, so this has to be a power of two. Two voices only share a
// guess if they were started a multiple of this apart, and the guesses take 1 KB.
const guess_count = 512

fn guess_for(serial: Int) -> Size { serial & (guess_count - 1) }

fn Mixer.remember_index(edit self, at: Size) {
  require at < @voices.size

  @guesses[guess_for(@voices[at].serial)] = u16.wrap(at)
}

// Every mixer counts its serials from 0, so an id's serial only means something here if this holds.
fn Mixer.owns(self, id: VoiceId) -> Bool { id.tag == @tag }

// Returns the index of the voice with this id, if it hasn't been dropped.
inline fn Mixer.find_and_remember(edit self, id: VoiceId) -> Size? {
  if not @owns(id) { return none }
  if @guess(id) is some(at) { return at }
  at = try @search(id)
  @remember_index(at)
  at
}

inline fn Mixer.guess(self, id: VoiceId) -> Size? {
  at = Int(@guesses[guess_for(id.serial)])
  if @voices.get(at) is some(found) and found.serial == id.serial { at } else { none }
}

fn Mixer.search(self, id: VoiceId) -> Size? {
  claim if result is some(at) { at < @voices.size and @voices[at].serial == id.serial }
  claim if result is none {
    every playing in @voices { playing.serial != id.serial }
  }

  at = @voices.partition_point(playing => playing.serial < id.serial)
  if @voices.get(at) is some(found) and found.serial == id.serial { at } else { none }
}
