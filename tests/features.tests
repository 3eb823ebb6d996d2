// Ranges and trenches: the collision that each names, and whether a range is still rising.

import tectonics { Planet, Settings }
import ../sphere/place
import ./geometry { has_line_within, km_over_ground, point_of, spacing_km }
import ./planets { Coarse, DrawnSettings, earthlike, feature_at, make, usual }

test "each range and trench names a collision of its own plate" (
  resolution: Coarse,
  drawn: DrawnSettings,
) {
  expect_collisions_named(drawn.planet(resolution))
}

test "every high mountain has a cause, and some outlast theirs" {
  var outlasting = 0
  for seed in 1..=3 {
    world = make(Settings { ..earthlike, resolution: 20, plate_count: 25 }, seed)
    peaks = world.cells.filter(cell => cell.height > 4000)
    expect not peaks.is_empty()
    for peak in peaks { expect world.features[try peak.feature].kind == :range }
    outlasting += world.features.count(
      feature => not world.boundaries[feature.boundary].is_active()
    )
  }

  expect outlasting > 0
}

test "a trench lies along its boundary" {
  world = make(Settings { ..earthlike, resolution: 24 }, each(1, 2))
  trenches = world.features.filter(feature => feature.kind == :trench)
  expect not trenches.is_empty()
  for trench in trenches {
    corners = world.boundaries[trench.boundary].lines.flat_map(line => line.map(point_of))
    for cell in trench.cells {
      expect corners.any(
        corner => place.km_between(corner, point_of(world.cells[cell].center)) < 400.0
      )
    }
  }
}

test "the highest range is still rising" {
  set_time_limit(120s)
  world = make(usual, 2)
  range = feature_at(world, 9.1, 85.1)
  expect world.sample(9.1, 85.1).height == 9076
  expect range.kind == :range and range.cells.size == 615
  expect world.boundaries[range.boundary].plates == (9, 11)
  expect range.is_rising
}

test "a range is dead and its origin is beside it, though its plates have since collided far away" {
  set_time_limit(120s)

  // The first one's plates are still colliding, and the second's stopped 12 million years ago.
  (seed, (latitude, longitude), height, cell_count, plates, last_seen) =
    each((2, (-12.39, -33.61), 3439, 22, (2, 4), 0), (4, (-6.64, 40.68), 5380, 112, (2, 3), 12))

  world = make(usual, seed)
  range = feature_at(world, latitude, longitude)
  cause = world.boundaries[range.boundary]
  expect world.sample(latitude, longitude).height == height
  expect range.kind == :range and range.cells.size == cell_count
  expect cause.plates == plates and cause.last_seen == last_seen
  expect cause.is_active() == (last_seen == 0)
  expect not range.is_rising
  for cell in range.cells {
    origin = try world.origin_of(cell)
    expect km_over_ground(origin.place, world.cells[cell].center) <= 1240.0
    expect origin.time > 0 and last_seen <= origin.time <= 78
  }
}

pub fn expect_collisions_named(world: Planet) {
  for number, feature in world.features {
    cause = world.boundaries[feature.boundary]
    expect cause.motion == :colliding and not cause.lines.is_empty()
    for member in feature.cells {
      cell = world.cells[member]
      expect cell.feature == number and [cause.plates.0, cause.plates.1].has(cell.plate)
      if feature.kind == :trench { expect cell.crust == :ocean and cause.is_active() }
    }
  }

  in_features = world.features.sum(feature => feature.cells.size)
  expect world.cells.count(cell => cell.feature is not none) == in_features
}

// A collision reaches 800 km from the cells that are next to it.
pub fn expect_rising_beside_collisions(world: Planet) {
  for feature in world.features {
    cause = world.boundaries[feature.boundary]
    if feature.is_rising {
      expect feature.kind == :range and cause.is_active()
      expect feature.cells.any(
        cell => has_line_within(cause, 801.0 + spacing_km(world), world.cells[cell].center)
      )
    } else if feature.kind == :range {
      expect feature.cells.all(cell => world.origin_of(cell)?.time != 0)
    }
  }
}
