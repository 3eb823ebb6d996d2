// When and where each cell of a range or a trench was made.

import tectonics { FeatureKind, Planet, Settings }
import ./geometry { has_line_within, km_over_ground, spacing_km, turned_back }
import ./planets { DrawnSettings, feature_at, make, start, usual }

// Watching makes a map at every step, so it takes too long on a finer grid.
type Watchable = Int where 1 <= it <= 24

test "each origin is near its cell, and is where and when its boundary was colliding" (
  resolution: Watchable,
  drawn: DrawnSettings,
) {
  set_time_limit(120s)
  expect_origins_on_past_maps(watch(drawn.at(resolution), drawn.seed, drawn.steps))
}

test "the origins of 57 ranges turn back onto the collisions that raised them" {
  maps = watch(Settings { ..usual, resolution: 24 }, 2, 40)
  expect maps[40].features.count(feature => feature.kind == :range) == 57
  expect_origins_on_past_maps(maps)
}

test "a planet that has taken no steps has only trenches, whose time is 0" {
  maps = watch(Settings { ..usual, resolution: 24 }, 2, 0)
  expect maps[0].features.map(feature => feature.kind) == List.filled(24, FeatureKind.trench)
  expect_origins_on_past_maps(maps)
}

test "a trench's origin is on its present boundary" {
  set_time_limit(120s)
  world = make(usual, 2)
  trench = feature_at(world, 6.1, -6.6)
  cause = world.boundaries[trench.boundary]
  expect world.sample(6.1, -6.6).height == -9418
  expect trench.kind == :trench and trench.cells.size == 67
  expect cause.plates == (5, 8) and cause.motion == :colliding and cause.is_active()
  for cell in trench.cells {
    origin = try world.origin_of(cell)
    expect origin.time == 0 and has_line_within(cause, 80.0, origin.place)
  }
}

// Returns a map from the start, and one from after each step.
fn watch(settings: Settings, seed: Int, steps: Size) -> List<Planet> {
  var simulation = start(settings, seed)
  var maps: List<Planet> = [simulation.planet()]
  for _ in 0..steps {
    simulation.step()
    maps.push(simulation.planet())
  }

  maps
}

fn expect_origins_on_past_maps(maps: [Planet]) {
  world = maps[maps.size - 1]
  expect_origins_nearby(world)
  for feature in world.features {
    for cell in feature.cells {
      origin = world.origin_of(cell) else panic("expected an origin")
      expect origin.time >= 0 and origin.time % 2 == 0
      cause = maps[maps.size - 1 - origin.time / 2].boundaries[feature.boundary]
      expect cause.motion == :colliding and cause.is_active()
      expect cause.plates == world.boundaries[feature.boundary].plates
      then = turned_back(origin.place, world.plates[world.cells[cell].plate], origin.time)
      expect has_line_within(cause, spacing_km(world), then)
    }
  }
}

pub fn expect_origins_nearby(world: Planet) {
  for number, cell in world.cells {
    expect (world.origin_of(number) is none) == (cell.feature is none)
    origin = world.origin_of(number) else continue
    expect km_over_ground(origin.place, cell.center) <= 1000.0 + 3.0 * spacing_km(world)
    if cell.feature is some(feature) and world.features[feature].kind == :trench {
      expect origin.time == 0
    }
  }
}
