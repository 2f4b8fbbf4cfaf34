// A made-up battle that keeps about fifty voices playing. It calls the mixer as a game would.

import mixer { Mixer, Sound, VoiceId }
import random
import ./effects

pub const ticks_per_second = 60

const vehicle_count = 10

// The Doppler effect, for a vehicle at about 30 metres a second.
const approaching_pitch = 1.1
const receding_pitch = 0.92

// An effect that's started at random, and then left to play. Its pitch is within `pitch_spread`
// of 1.
type OneShot { variants: List<Sound>, per_second: F64, loudest: F64, pitch_spread: F64 = 0.0 }

// An engine that crosses from one side to the other, and is loudest in the middle, where its pitch
// drops.
type Vehicle { engine: VoiceId, volume: mixer.Volume, passes_at: Int, leaves_at: Int }

pub type Scene {
  rng: random.Rng,
  one_shots: List<OneShot>,
  engines: List<Sound>,
  blast: Sound,
  vehicles: List<Vehicle> = [],
  tick: Int = 0,
}

pub fn Scene.new() -> Scene {
  var rng = random.new(2027)
  one_shots: List<OneShot> = [
    OneShot {
      variants: variants(edit rng, effects.footstep),
      per_second: 56.0,
      loudest: 0.2,
      pitch_spread: 0.2,
    },
    OneShot { variants: variants(edit rng, effects.laser), per_second: 22.0, loudest: 0.15 },
    OneShot { variants: variants(edit rng, effects.clang), per_second: 7.0, loudest: 0.15 },
    OneShot { variants: variants(edit rng, effects.explosion), per_second: 2.5, loudest: 0.45 },
  ]

  engines = variants(edit rng, effects.engine)
  blast = effects.explosion(edit rng)
  Scene { rng, one_shots, engines, blast }
}

fn variants(edit rng: random.Rng, make: fn(edit random.Rng) -> Sound) -> List<Sound> {
  var sounds = List<Sound>()
  for _ in 0..6 { sounds.push(make(edit rng)) }
  sounds
}

// Runs one frame of the game.
pub fn Scene.update(edit self, edit speakers: Mixer) {
  @start_one_shots(edit speakers)
  @drive_vehicles(edit speakers)
  if @tick % (20 * ticks_per_second) == 8 * ticks_per_second { @set_off_blast(edit speakers) }
  @tick += 1
}

fn Scene.start_one_shots(edit self, edit speakers: Mixer) {
  for effect in @one_shots {
    if not @rng.chance(effect.per_second / F64(ticks_per_second)) { continue }
    sound = effect.variants[@rng.below(effect.variants.size)]
    nearness = @rng.float()  // Cubing this leaves most sounds in the distance.
    pitch = 1.0 + effect.pitch_spread * (2.0 * @rng.float() - 1.0)
    _ = speakers.play(
      sound,
      effect.loudest * nearness.powi(3),
      2.0 * @rng.float() - 1.0,
      pitch: pitch,
    )
  }
}

fn Scene.drive_vehicles(edit self, edit speakers: Mixer) {
  for vehicle in @vehicles {
    if @tick == vehicle.passes_at {
      speakers.set_pitch(vehicle.engine, receding_pitch, over: 800ms)
      speakers.set_volume(
        vehicle.engine,
        vehicle.volume / 4.0,
        over: time_of(vehicle.leaves_at - @tick),
      )
    }

    if @tick == vehicle.leaves_at { speakers.stop(vehicle.engine, over: 2s) }
  }

  @vehicles.retain(vehicle => speakers.is_playing(vehicle.engine))
  if @vehicles.size < vehicle_count { @add_vehicle(edit speakers) }
}

fn Scene.add_vehicle(edit self, edit speakers: Mixer) {
  half = @rng.between(2 * ticks_per_second, 7 * ticks_per_second)
  side = if @rng.chance(0.5) { -1.0 } else { 1.0 }
  volume = 0.02 + 0.12 * @rng.float().powi(2)
  sound = @engines[@rng.below(@engines.size)]
  engine = speakers.play(
    sound,
    volume,
    side,
    looping: true,
    fade_in: time_of(half),
    pitch: approaching_pitch,
  )
  speakers.set_pan(engine, -side, over: time_of(2 * half))
  @vehicles.push(Vehicle { engine, volume, passes_at: @tick + half, leaves_at: @tick + 2 * half })
}

// This is loud enough to saturate the mix, and cuts off half of the engines partway through a fade.
fn Scene.set_off_blast(edit self, edit speakers: Mixer) {
  for pan in [-0.6, 0.0, 0.6] { _ = speakers.play(@blast, pan: pan) }
  for vehicle in @vehicles {
    if @rng.chance(0.5) { speakers.stop(vehicle.engine) }
  }
}

fn time_of(ticks: Int) -> Duration { 1s * ticks / ticks_per_second }
