// Looking up a latitude and longitude.

import tectonics { InvalidPlace, Place }
import ../sphere/place
import ./geometry { point_of }
import ./planets { Coarse, DrawnSettings, earthlike, feature_at, make, usual }
import ./refusals { refusal_of }

test "sampling a cell's center finds that cell, its origin and its height" {
  world = make(earthlike, 1)
  for number, cell in world.cells {
    expect world.sample(cell.center.latitude, cell.center.longitude) == cell
    expect world.origin_at(cell.center.latitude, cell.center.longitude) == world.origin_of(number)
    expect world.height_at(cell.center.latitude, cell.center.longitude)
      .is_near(F64(cell.height), 1e-6)
  }
}

test "any place has a cell of its kind, the nearest if that is, and a height from those around" (
  resolution: Coarse,
  drawn: DrawnSettings,
  places: List<(F64, F64)>,
) {
  world = drawn.planet(resolution)
  for (latitude, longitude) in places {
    if not longitude.is_finite() or not latitude.is_finite() {
      expect world.sample(latitude, longitude) fails InvalidPlace { .. }
      continue
    }

    spot = Place {
      latitude: if latitude.abs() <= 90.0 { latitude } else { latitude % 90.0 },
      longitude,
    }

    km = world.cells.map(cell => place.km_between(point_of(cell.center), point_of(spot)))
    number = world.cell_at(spot.latitude, longitude)
    is_land = world.height_at(spot.latitude, longitude) > 0.0
    expect world.cells[number].is_land() == is_land
    nearest = try km.find_min_by(distance => distance)
    if world.cells[nearest].is_land() == is_land { expect km[number] < km[nearest] + 1e-6 }

    around = (world.neighbors(number) + [number]).map(cell => F64(world.cells[cell].height))
    expect (try around.min()) - 1e-6
      < world.height_at(spot.latitude, longitude)
      < (try around.max()) + 1e-6
  }
}

test "a place near a coast is a cell on its own side of the coastline" {
  set_time_limit(120s)
  world = make(usual, 2)
  water = world.drainage()

  // The nearest cell is 38728, in a range.
  trench = world.sample(57.64, -169.08)
  expect world.height_at(57.64, -169.08).round() == -2542.0
  expect world.cell_at(57.64, -169.08) == 38_672 and trench.height == -4648 and trench.plate == 7
  expect feature_at(world, 57.64, -169.08).kind == :trench
  expect world.origin_at(57.64, -169.08) == (try world.origin_of(38_672))
  expect water.flow_at(57.64, -169.08) is none

  // The nearest is the sea cell 73646, and the land cell 73554 is a little farther than this one.
  expect world.height_at(-29.88, -37.88) > 0.0
  expect world.cell_at(-29.88, -37.88) == 73_645 and world.sample(-29.88, -37.88).height == 1871
  expect feature_at(world, -29.88, -37.88).kind == :range
  expect world.origin_at(-29.88, -37.88)?.time == 0
  flow = try water.flow_at(-29.88, -37.88)
  expect flow.level == 1871 and flow.drains_to == 73_646

  // The nearest is the land cell 54001.
  expect world.height_at(-43.74, -155.41).round() == -216.0
  expect world.cell_at(-43.74, -155.41) == 53_924 and world.sample(-43.74, -155.41).height == -1105

  // These are the nearest, though the first is land beside two sea cells.
  expect world.cell_at(-17.19, -55.41) == 67_634 and world.cell_at(26.6, -167.32) == 44_080
  for number, cell in world.cells {
    expect world.cell_at(cell.center.latitude, cell.center.longitude) == number
  }
}

test "the north pole is the first cell, and the south pole is a pentagon" {
  set_time_limit(120s)
  world = make(usual, 2)
  water = world.drainage()

  north = world.sample(90.0, 0.0)
  expect world.cell_at(90.0, 0.0) == 0
  expect north.crust == :ocean and north.height == -2460 and north.plate == 5
  expect water.flow_at(90.0, 0.0) is none

  south = world.sample(-90.0, 0.0)
  expect world.cell_at(-90.0, 0.0) == 14_065
  expect south.crust == :continent and south.height == 266 and south.plate == 2
  expect water.flow_at(-90.0, 0.0)?.drains_to == 69_457
  expect world.neighbors(14_065) == [51_025, 32_593, 14_066, 14_067, 69_457]
}

test "there's no seam at the poles or the date line" {
  world = make(earthlike, 1)
  for degrees in -90..=90 {
    along = F64(degrees)
    expect world.height_at(along, 179.999_999).is_near(world.height_at(along, -180.0), 0.01)
    for pole in [-90.0, 90.0] {
      expect world.cell_at(pole, 2.0 * along) == world.cell_at(pole, 0.0)
    }
  }

  expect world.sample(91.0, 0.0) fails InvalidPlace { .. }
}

test "a place that's off the globe is refused, and the refusal says where it was" {
  world = make(earthlike, 1, 0)
  expect refusal_of(() => world.cell_at(91.0, 7.0)) == "latitude 91, longitude 7 isn't on the globe"
}
