// The same settings and random numbers give the same planet. Users keep a seed in place of its
// planet, so a change to a fingerprint here changes their maps.

import crc
import random
import tectonics { Place, Planet, Settings, Simulation, generate }
import ./planets { earthlike, make, usual }

test "the same random numbers give the same planet, whether or not it's watched" {
  var rng = random.new(5), watched_rng = random.new(5)
  world = generate(earthlike, edit rng)
  var watched = Simulation.new(earthlike, edit watched_rng)
  for step in 0..40 {
    watched.step()
    if step % 10 == 0 { _ = watched.planet() }
  }

  expect not world.features.is_empty() and not world.coastlines.is_empty()
  expect_same(watched.planet(), world)
  expect watched_rng.next() == rng.next()

  other = make(earthlike, 6)
  expect other.cells != world.cells and other.plates != world.plates
}

test "a seed gives the terrain that it always has" {
  expect fingerprint(make(earthlike, 1)) == 1_482_680_613
  expect fingerprint(make(Settings { resolution: 24, plate_count: 12, land_share: 0.3 }, 2))
    == 3_668_745_837
  expect fingerprint(make(Settings { resolution: 8, plate_count: 200, land_share: 0.8 }, 3, 90))
    == 3_723_708_344
}

test "a seed gives the lakes and rivers that it always has" {
  expect water_fingerprint(make(Settings { resolution: 24, plate_count: 12, land_share: 0.8 }, 2))
    == 1_888_039_878
}

test "the usual planet has the terrain, lakes and rivers that it always has" {
  set_time_limit(120s)
  world = make(usual, 2)
  expect fingerprint(world) == 2_819_108_364 and water_fingerprint(world) == 2_308_603_684
}

fn expect_same(world: Planet, other: Planet) {
  expect world.cells == other.cells
  expect world.plates == other.plates
  expect world.boundaries == other.boundaries
  expect world.features == other.features
  expect world.coastlines == other.coastlines
  for cell in 0..world.cells.size { expect world.origin_of(cell) == other.origin_of(cell) }
}

fn fingerprint(world: Planet) -> u32 {
  var text = ""
  for cell in world.cells {
    text.add("{(cell.plate, cell.crust, cell.age, cell.height, cell.feature else -1)}")
  }

  for plate in world.plates {
    text.add("{spelled([plate.pole()])} {plate.speed().to_fixed(4)}")
  }

  for boundary in world.boundaries {
    text.add("{(boundary.plates, boundary.motion, boundary.first_seen, boundary.last_seen)}")
    for line in boundary.lines { text.add(spelled(line)) }
  }

  for feature in world.features {
    text.add("{(feature.kind, feature.boundary, feature.cells)}")
  }

  for line in world.coastlines { text.add(spelled(line)) }
  crc.crc32(0, text)
}

fn water_fingerprint(world: Planet) -> u32 {
  water = world.drainage()
  var text = ""
  for lake in water.lakes {
    text.add("{(lake.cells, lake.level, lake.depth, lake.outlet)}")
  }

  for river in water.rivers(0.0).all {
    text.add("{(river.cells, river.catchment, river.joins else -1)} {spelled(river.line)}")
  }

  crc.crc32(0, text)
}

fn spelled(line: [Place]) -> Text {
  "{line.map(spot => (spot.latitude.to_fixed(4), spot.longitude.to_fixed(4)))}"
}
