// Makes planets for the tests in this folder, which each cover one subject as a user sees it.

import random
import tectonics { Feature, Planet, Settings, Simulation, generate }

// The demo's settings. With seed 2, they make what the tests call the usual planet.
pub const usual = Settings { resolution: 96, plate_count: 12, land_share: 0.3 }

// The same sort of planet, but coarse enough to make many times over.
pub const earthlike = Settings { resolution: 12, plate_count: 10, land_share: 0.3 }

pub fn make(settings: Settings, seed: Int, steps: Size = 40) -> Planet {
  var rng = random.new(seed)
  generate(settings, edit rng, steps)
}

pub fn start(settings: Settings, seed: Int) -> Simulation {
  var rng = random.new(seed)
  Simulation.new(settings, edit rng)
}

pub fn feature_at(world: Planet, latitude: F64, longitude: F64) -> Feature {
  world.features[
    world.sample(latitude, longitude).feature else panic("expected a range or a trench")
  ]
}
