// Where a planet's water goes: its lakes, outlets and mouths.

import tectonics { Drainage, InvalidPlace, Lake, Planet, Settings }
import ../water/drainage
import ./geometry { is_at }
import ./planets { Coarse, DrawnSettings, make, usual }

test "all of any planet's water drains" (resolution: Coarse, drawn: DrawnSettings) {
  world = drawn.planet(resolution)
  drainage.expect_rules(world.drainage(), world.cells.map(cell => cell.height))
}

test "the usual planet has 115 lakes, and 4,461 mouths that drain all its land" {
  set_time_limit(120s)
  world = make(usual, 2)
  water = world.drainage()
  expect water.lakes.size == 115 and water.lakes.sum(lake => lake.cells.size) == 879
  expect water.mouths.size == 4461 and drained_land(water) == 27_649
  expect world.cells.count(cell => cell.is_land()) == 27_649 and water.stand_in is none
}

test "the usual planet's largest lake has its outlet across the date line" {
  set_time_limit(120s)
  world = make(usual, 2)
  water = world.drainage()
  flow = try water.flow_at(26.60, -167.32)
  largest = lake_at(water, 26.60, -167.32)
  expect world.sample(26.60, -167.32).height == 699 and flow.level == 1060
  expect largest == water.lakes.max_by(lake => lake.cells.size)
  expect largest.cells.size == 311 and largest.depth == 361
  expect is_at(world.cells[largest.outlet].center, 25.94, 178.84)
  expect water.flow_of(largest.outlet)?.catchment == 718
  expect is_at(world.cells[flow.mouth].center, 19.89, 173.86)
}

test "a lake's outlet is the cell on its rim that's nearest a spill, and then the lower number" {
  set_time_limit(120s)
  world = make(usual, 2)
  water = world.drainage()

  // This one has two spills beside it, and takes the lower number.
  small = lake_at(water, 48.32, 14.63)
  expect small.cells.size == 3 and small.level == 733 and small.outlet == 2292
  expect is_on_rim(world, small, 2292) and is_on_rim(world, small, 2360)
  expect steps_to_spill(water, 2292) == 0 and steps_to_spill(water, 2360) == 0

  // This one takes a spill, and not a lower number that's some way from one.
  large = lake_at(water, 18.49, -156.44)
  expect large.cells.size == 108 and large.level == 622 and large.outlet == 46_780
  expect is_on_rim(world, large, 46_780) and is_on_rim(world, large, 46_725)
  expect steps_to_spill(water, 46_780) == 0 and steps_to_spill(water, 46_725) == 3
}

test "the sea has no flow, and a place that's off the globe is refused" {
  set_time_limit(120s)
  water = make(usual, 2).drainage()

  // This is a trench.
  expect water.flow_at(6.1, -6.6) is none
  expect water.flow_at(91.0, 0.0) fails InvalidPlace { .. }
}

test "with no sea, the lowest cell stands in for it" {
  world = make(Settings { ..usual, resolution: 24, land_share: 1.0 }, 2)
  water = world.drainage()
  expect water.stand_in == 745 and is_at(world.cells[745].center, -9.39, 51.16)
  expect water.flow_of(745) is none
  expect water.lakes.size == 61 and water.mouths.size == 6 and drained_land(water) == 5761

  first = water.rivers(100_000.0).all[0]
  expect first.cells.size == 142 and first.catchment == 5442
  expect first.line.last() == world.cells[745].center
}

test "with no land, there's nothing to drain" {
  water = make(Settings { ..usual, resolution: 24, land_share: 0.0 }, 2).drainage()
  expect water.lakes.is_empty() and water.mouths.is_empty() and water.stand_in is none
  expect water.rivers(each(0.0, 100_000.0)).all.is_empty()
}

fn lake_at(water: Drainage, latitude: F64, longitude: F64) -> Lake {
  water.lakes[water.flow_at(latitude, longitude)?.lake else panic("expected a lake")]
}

fn drained_land(water: Drainage) -> Int {
  water.mouths.sum(mouth => water.flow_of(mouth)?.catchment else panic("a mouth is land"))
}

fn is_on_rim(world: Planet, lake: Lake, cell: Int) -> Bool {
  world.cells[cell].height == lake.level
    and world.neighbors(cell).any(other => lake.cells.has(other))
}

fn steps_to_spill(water: Drainage, cell: Int) -> Int {
  flow = water.flow_of(cell) else panic("expected land")
  if water.flow_of(flow.drains_to)?.level != flow.level { return 0 }
  1 + steps_to_spill(water, flow.drains_to)
}
