// The rules in NOTES.md that are about several calls. Each function makes the real calls on any
// mixer, and is only here to be proved.

import ./bus { frame_of }
import ./mixer { Mixer }
import ./model { Stereo, advanced, heard }

// Two blocks sound the same as one that's as long as both, and leave the same voices.
pub fn blocks_make_no_difference(
  speakers: Mixer,
  edit whole: [i16],
  edit halves: [i16],
  cut: Size,
) -> ProofOnly<Bool> {
  require whole.size == halves.size, whole.size % 2 == 0, 2 * cut <= whole.size
  claim result

  var at_once = copy speakers, in_two = copy speakers
  at_once.mix(edit whole)
  in_two.mix(edit halves[..2 * cut])
  in_two.mix(edit halves[2 * cut..])

  spec (before, frames) = (speakers.model(), whole.size / 2)
  proof model.same_after_a_sweep(before, cut, frames)
  prove every i in 0..frames { frame_of(whole, i) == frame_of(halves, i) }
  prove every i in 0..whole.size { whole[i] == halves[i] } by {
    prove frame_of(whole, i / 2) == frame_of(halves, i / 2)
  }

  proof_only(whole == halves and at_once.model() == in_two.model())
}
