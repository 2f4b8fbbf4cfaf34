// A recording, stored in the form that the vector code reads.

must only panic explicitly

import ./bus { lanes, most_rows }
import ./speed { SampleRate }

// A recording is followed by this much of its own start, so a bus can be filled from any sample on.
pub const padding = most_rows * lanes

// A mono recording. Copies share their samples, so they're cheap.
pub type Sound {
  internal readonly padded: Frozen<List<i16>>,
  pub readonly frames: Size,
  pub readonly sample_rate: SampleRate?,
}
  claim @padded.size == @frames + padding and is_padded(@padded.value)

pub spec fn is_padded(padded: [i16]) -> Bool {
  opaque

  padded.size >= padding
    and every i in 0..padding { padded[padded.size - padding + i] == padded[i] }
}

pub spec fn Sound.samples(self) -> [i16] { @padded.value[..@frames] }

// A sound that's given no sample rate has that of whichever mixer plays it.
pub fn Sound.new(samples: [i16], sample_rate: SampleRate? = none) -> Sound {
  claim result.samples() == samples and result.sample_rate == sample_rate

  var padded = List.filled(samples.size + padding, i16(0))
  padded[..samples.size].copy_from(samples)
  for i in 0..padding { padded[samples.size + i] = padded[i] }
  Sound { padded: Frozen.of(padded), frames: samples.size, sample_rate }
}

// The padding repeats the recording, even one that's shorter than it.
pub proof fn padding_repeats(padded: [i16], at: Int) {
  require is_padded(padded), padded.size > padding, 0 <= at < padded.size
  claim padded[at] == padded[at % (padded.size - padding)]
  decreases at

  size = padded.size - padding
  if at >= size { padding_repeats(padded, at - size) }
}
