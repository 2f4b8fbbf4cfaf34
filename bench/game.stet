// A busy game's calls on the mixer, for timing it. About fifty voices play at once, and up to a
// hundred in a burst. Fifteen are loops, and twenty get a new volume and position at every update.

import mixer { Mixer, Sound, VoiceId }
import random

pub const sample_rate = 48_000
pub const updates_per_second = 60

const recording_count = 200
const loop_count = 15
const mover_count = 20
const most_voices = 100
const update_time = 1s / updates_per_second

// A voice that drifts from side to side, and is loudest in the middle.
type Mover { id: VoiceId, loudest: F64, pan: F64, drift: F64 }

// In a varied game each voice is played at its own pitch, and in a gliding one the movers also get
// a new pitch at every update.
pub type Pitches = normal | varied | gliding

pub type Game {
  pitches: Pitches,
  recordings: List<Sound>,  // From the shortest to the longest.
  rng: random.Rng,
  movers: List<Mover> = [],
  backdrops: List<VoiceId> = [],  // The loops that stay where they are.
  moving_loops: List<VoiceId> = [],
  updates: Int = 0,
}

pub fn Game.new(pitches: Pitches) -> Game {
  var rng = random.new(2027), recordings = List<Sound>(), samples = List<i16>()
  for i in 0..recording_count {
    // Each is 2% longer than the last, from 50 ms to 4 s.
    seconds = 0.05 * F64(80).pow(F64(i) / F64(recording_count - 1))
    samples.clear()
    for _ in 0..(seconds * F64(sample_rate)).to_int_clamped(0, 4 * sample_rate) {
      samples.push(i16.wrap(rng.next()))
    }

    recordings.push(Sound(samples))
  }

  Game { pitches, recordings, rng }
}

// Makes the calls for a sixtieth of a second.
pub fn Game.update(edit self, edit speakers: Mixer) {
  @movers.retain(mover => speakers.is_playing(mover.id))
  @start_loops(edit speakers)
  @start_one_shots(edit speakers)
  for edit mover in @movers { mover.move(edit speakers) }
  if @pitches is :gliding {
    for mover in @movers {
      speakers.set_pitch(mover.id, 1.0 - 0.2 * mover.pan, over: update_time)
    }
  }

  if @rng.chance(0.05) { @fade_or_stop(edit speakers) }
  @updates += 1
}

fn Game.start_loops(edit self, edit speakers: Mixer) {
  if @backdrops.size + @moving_loops.size == loop_count { return }
  at = @rng.between(recording_count / 2, recording_count - 1)
  (volume, pan, pitch) = (0.1 * @rng.float(), @any_pan(), @any_pitch())
  id = speakers.play(@recordings[at], volume, pan, looping: true, fade_in: 1s, pitch: pitch)
  if @backdrops.size < loop_count / 3 {
    @backdrops.push(id)
  } else {
    @moving_loops.push(id)
    @add_mover(id, volume, pan)
  }
}

// Short sounds are the most common, except in a burst, which is also loud enough to saturate.
fn Game.start_one_shots(edit self, edit speakers: Mixer) {
  in_burst = @updates % (20 * updates_per_second) < updates_per_second
  for _ in 0..@rng.between(1, 2) {
    if in_burst and speakers.voice_count() >= most_voices { return }
    reach = if in_burst { 0.6 + 0.4 * @rng.float() } else { @rng.float().powi(4) }
    at = (reach * F64(recording_count)).to_int_clamped(0, recording_count - 1)
    volume = @rng.float().powi(2) * if in_burst { 0.4 } else { 0.1 }
    (pan, pitch) = (@any_pan(), @any_pitch())
    id = speakers.play(@recordings[at], volume, pan, pitch: pitch)
    if @movers.size < mover_count { @add_mover(id, volume, pan) }
  }
}

fn Game.any_pan(edit self) -> F64 { 2.0 * @rng.float() - 1.0 }

fn Game.any_pitch(edit self) -> F64 {
  if @pitches is :normal { 1.0 } else { 0.8 + 0.4 * @rng.float() }
}

fn Game.add_mover(edit self, id: VoiceId, loudest: F64, pan: F64) {
  @movers.push(Mover { id, loudest, pan, drift: 0.03 * @any_pan() })
}

fn Mover.move(edit self, edit speakers: Mixer) {
  if (@pan + @drift).abs() > 1.0 { @drift = -@drift }
  @pan += @drift
  speakers.set_volume(@id, @loudest * (1.0 - 0.7 * @pan.abs()), over: update_time)
  speakers.set_pan(@id, @pan, over: update_time)
}

// A backdrop's fade often interrupts its last one.
fn Game.fade_or_stop(edit self, edit speakers: Mixer) {
  time = @rng.between(1000, 3000) * 1ms
  match @rng.below(4) {
    0 | 1 => if @rng.choice(@backdrops) is some(id) {
      speakers.set_volume(id, 0.1 * @rng.float(), over: time)
    }
    2 => if @backdrops.size > 0 {
      speakers.stop(@backdrops.swap_remove(@rng.below(@backdrops.size)), over: time)
    }
    else => if @moving_loops.size > 0 {
      speakers.stop(@moving_loops.swap_remove(@rng.below(@moving_loops.size)))
    }
  }
}
