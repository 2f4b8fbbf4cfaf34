// Mixes one pass, which is a stretch of a block, a group of voices at a time.

part of mixer

// A processor can only read ahead in so many recordings at once: 100 took twice as long for each
// voice as 64. So more voices are mixed in groups.
const group_size = 64

// The most frames in a pass. That's several buses, so a group goes on for a while before the next
// has its turn. It also limits what a voice costs once it has ended, since those are dropped before
// each pass.
const longest_pass = 1024

// Takes one group of voices after another through all of `out`. There's usually only one.
fn Mixer.mix_pass(edit self, edit out: [i16]) {
  require out.size <= 2 * longest_pass

  // So once a voice has ended, it costs at most the rest of one pass, however long the block is.
  proved require every playing in @voices { not playing.has_ended(@now) }

  claim every i in 0..out.size / 2 { frame_of(out, i) == heard((old self).model(), i) }
  claim @model() == advanced((old self).model(), out.size / 2)

  frames = out.size / 2
  var now = @now, sweep_from = @sweep_from
  if now + frames > last_frame {
    for edit playing in @voices { playing.restart_clock(now) }
    now = 0
  }

  spec before = (old self).model()
  for first in 0..max(@voices.size, 1) by group_size {
    invariant every i, playing in @voices {
      if i < first {
        playing.model(now + frames) == before[i].after(frames)
      } else {
        playing.model(now) == before[i]
      }
    }

    // The sweep will start at or before the first voice that has ended.
    invariant every i in 0..(sweep_from else @voices.size) {
      i >= @voices.size or not @voices[i].has_ended(if i < first { now + frames } else { now })
    }

    invariant if first > 0 {
      every i in 0..frames {
        frame_of(out, i) == heard(before[..min(first, before.size)], i)
      }
    }

    // Adding this group to the sum of the earlier ones is the same as adding them all in order.
    spec end = min(first + group_size, @voices.size)
    prove models(@voices[first..end], now) == before[first..end]
    prove every i in 0..frames {
      heard(before[..end], i) == model.mixed(before[first..end], i, heard(before[..first], i))
    } by {
      model.split_by_voices(before[..end], first, i, Stereo { left: 0, right: 0 })
    }

    edit members = @voices[first..min(first + group_size, @voices.size)]
    if mix_group(edit members, now, first > 0, edit out) is some(at) {
      sweep_from = earliest(sweep_from, first + at)
    }
  }

  (@now, @sweep_from) = (now + frames, sweep_from)
}
