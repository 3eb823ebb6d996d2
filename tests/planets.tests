// Makes planets for the tests in this folder, which each cover one subject as a user sees it.

import random
import tectonics { Feature, Planet, Settings, Simulation, generate }
import ../sphere/grid

// The demo's settings. With seed 2, they make what the tests call the usual planet.
pub const usual = Settings { resolution: 96, plate_count: 12, land_share: 0.3 }

// The same sort of planet, but coarse enough to make many times over.
pub const earthlike = Settings { resolution: 12, plate_count: 10, land_share: 0.3 }

pub fn make(settings: Settings, seed: Int, steps: Size = 40) -> Planet {
  var rng = random.new(seed)
  generate(settings, edit rng, steps)
}

pub fn start(settings: Settings, seed: Int) -> Simulation {
  var rng = random.new(seed)
  Simulation.new(settings, edit rng)
}

// Settings of every kind, from no land to no sea, and from one plate to 256 or one for each cell. A
// test draws the resolution by itself, from a range that suits how much work it does.
pub data DrawnSettings { plates: u8, land_in_255: u8, seed: Int, steps: FewSteps }

pub type FewSteps = Int where 0 <= it <= 40
pub type Coarse = Int where 1 <= it <= 4

pub fn DrawnSettings.at(self, resolution: grid.Resolution) -> Settings {
  Settings {
    resolution,
    plate_count: 1 + Int(@plates) % grid.cell_count(resolution),
    land_share: F64(@land_in_255) / 255.0,
  }
}

pub fn DrawnSettings.planet(self, resolution: grid.Resolution) -> Planet {
  make(@at(resolution), @seed, @steps)
}

pub fn feature_at(world: Planet, latitude: F64, longitude: F64) -> Feature {
  world.features[
    world.sample(latitude, longitude).feature else panic("expected a range or a trench")
  ]
}
