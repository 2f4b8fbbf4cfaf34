test "the battle builds up to about fifty voices" {
  var speakers = Mixer(effects.sample_rate), battle = Scene()
  var block = List.filled(2 * effects.sample_rate / ticks_per_second, i16(0))
  for _ in 0..4 * ticks_per_second {
    battle.update(edit speakers)
    speakers.mix(edit block)
  }

  expect 40 <= speakers.voice_count() <= 60
}

// The left speaker's samples for one tick.
fn next_tick(edit speakers: Mixer) -> List<i16> {
  var block = List.filled(2 * speakers.sample_rate / ticks_per_second, i16(0))
  speakers.mix(edit block)
  List.filled_by(block.size / 2, i => block[2 * i])
}

test "footsteps from one recording have different pitches, and so different lengths" {
  var speakers = Mixer(effects.sample_rate), battle = Scene(), lengths = Set<Int>()
  battle.one_shots.truncate(1)
  battle.one_shots[0].variants.truncate(1)
  for _ in 0..20 {
    battle.start_one_shots(edit speakers)
    var ticks = 0
    while speakers.voice_count() > 0 {
      _ = next_tick(edit speakers)
      ticks += 1
    }

    if ticks > 0 { lengths.add(ticks) }
  }

  expect lengths.size >= 4 and lengths.all(ticks => 13 <= ticks <= 19)
}

test "an engine drops in pitch as it passes" {
  var speakers = Mixer(6000), battle = Scene(), heard = List<i16>()
  battle.engines = [Sound(List.filled(30, i16(30_000)) + List.filled(30, i16(-30_000)))]  // 100 Hz
  battle.add_vehicle(edit speakers)
  vehicle = copy battle.vehicles[0]
  battle.vehicles = List.filled(vehicle_count, vehicle)  // This leaves no room for another.
  for tick in 0..vehicle.leaves_at {
    battle.tick = tick
    battle.drive_vehicles(edit speakers)
    heard += next_tick(edit speakers)
  }

  expect cycles_in(heard[..heard.size / 2].last_items(6001)) == 110
  expect cycles_in(heard.last_items(6001)) == 92
}

fn cycles_in(samples: [i16]) -> Int {
  var cycles = 0
  for i in 1..samples.size { cycles += Int(samples[i - 1] < 0 and samples[i] >= 0) }
  cycles
}
