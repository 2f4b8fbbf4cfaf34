// A recorded sound, and one playing of it.

must only panic explicitly

import ./bus { Bus, capacity, lanes }
import ./ramp { Level, Ramp }

// A mono recording, at the mixer's sample rate. Copies share their samples, so they're cheap.
pub type Sound { padded: Frozen<List<i16>>, pub readonly frames: Size }
  claim @padded.size == @frames + lanes

pub fn Sound.new(samples: [i16]) -> Sound {
  var padded = List.filled(samples.size + lanes, i16(0))  // The bus reads whole rows.
  padded[..samples.size].copy_from(samples)
  Sound { padded: Frozen.of(padded), frames: samples.size }
}

pub type Voice {
  pub readonly serial: Int,
  sound: Sound,
  cursor: Size,  // The next sample to play.
  looping: Bool,
  pub readonly stopped: Bool = false,  // A stopped voice plays on until it has faded out.
  pub readonly volume: Ramp,
  pub readonly pan: Ramp,
}
  claim @cursor <= @sound.frames
  claim if @stopped { @volume.target == 0 }

  // Nothing takes back a stop, or puts off the end of its fade.
  claim every method {
    if old @stopped {
      @stopped and @volume.frames_left() <= (old self).volume.frames_left()
    }
  }

pub fn Voice.new(
  serial: Int,
  take sound: Sound,
  volume: Level,
  pan: Level,
  looping: Bool,
  fade_frames: Int,
) -> Voice {
  claim result.volume.level() == 0 and result.volume.target == volume

  var fade_in = Ramp.resting_at(0)
  fade_in.glide_to(volume, fade_frames)
  Voice { serial, sound, cursor: 0, looping, volume: fade_in, pan: Ramp.resting_at(pan) }
}

// A loop goes back to its start as soon as it gets to its end, so it only ends here if it's empty.
pub fn Voice.has_ended(self) -> Bool {
  @cursor == @sound.frames or (@stopped and @volume.is_resting())
}

pub fn Voice.set_volume(edit self, volume: Level, frames: Int) {
  if not @stopped { @volume.glide_to(volume, frames) }
}

pub fn Voice.set_pan(edit self, pan: Level, frames: Int) { @pan.glide_to(pan, frames) }

pub fn Voice.stop(edit self, frames: Int) {
  claim @stopped and @volume.frames_left() <= max(frames, 256)

  var fade_out = @volume
  fade_out.glide_to(0, frames)
  if not @stopped or fade_out.frames_left() < @volume.frames_left() { @volume = fade_out }
  @stopped = true
}

// Adds the voice's next frames to the start of the bus. It does that in runs, each of which ends
// where the recording or a glide does.
pub fn Voice.add_to(edit self, edit out: Bus, frames: Size) {
  require frames <= capacity
  claim @has_ended() or @volume.frames_left() == max((old self).volume.frames_left() - frames, 0)
  claim if @stopped and frames >= (old self).volume.frames_left() { @has_ended() }

  var done: Size = 0
  while done < frames and not @has_ended() {
    decreases frames - done

    available = min(frames - done, @sound.frames - @cursor)
    count = @pan.straight_frames(@volume.straight_frames(available))
    out.add(done, @sound.padded.value[@cursor..], count, @volume, @pan)

    @volume.advance(count)
    @pan.advance(count)
    @cursor += count
    if @looping and @cursor == @sound.frames { @cursor = 0 }
    done += count
  }
}
