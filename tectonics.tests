import ./tests/geometry {
  has_line_within, is_at, km_over_ground, point_of, sides_of, spacing_km, turned_back,
}
import ./tests/planets { Coarse, DrawnSettings, earthlike, feature_at, make, start, usual }
import ./water/drainage { divert }

test "all of any planet's water drains" (resolution: Coarse, drawn: DrawnSettings) {
  world = drawn.planet(resolution)
  drainage.expect_rules(world.drainage(), world.cells.map(cell => cell.height))
}

fn lake_at(water: Drainage, latitude: F64, longitude: F64) -> Lake {
  water.lakes[water.flow_at(latitude, longitude)?.lake else panic("expected a lake")]
}

fn drained_land(water: Drainage) -> Int {
  water.mouths.sum(mouth => water.flow_of(mouth)?.catchment else panic("a mouth is land"))
}

test "the usual planet has 115 lakes and 4,461 mouths" {
  set_time_limit(120s)
  world = make(usual, 2)
  water = world.drainage()
  expect water.lakes.size == 115 and water.lakes.sum(lake => lake.cells.size) == 879
  expect water.mouths.size == 4461 and drained_land(water) == 27_649
  expect world.cells.count(cell => cell.is_land()) == 27_649 and water.stand_in is none

  // The largest lake's outlet is across the date line.
  flow = try water.flow_at(26.60, -167.32)
  largest = lake_at(water, 26.60, -167.32)
  expect world.sample(26.60, -167.32).height == 699 and flow.level == 1060
  expect largest == water.lakes.max_by(lake => lake.cells.size)
  expect largest.cells.size == 311 and largest.depth == 361
  expect is_at(world.cells[largest.outlet].center, 25.94, 178.84)
  expect water.flow_of(largest.outlet)?.catchment == 718
  expect is_at(world.cells[flow.mouth].center, 19.89, 173.86)

  // This one has two spills beside it, and takes the lower number.
  small = lake_at(water, 48.32, 14.63)
  expect small.cells.size == 3 and small.level == 733 and small.outlet == 2292
  expect is_on_rim(world, small, 2292) and is_on_rim(world, small, 2360)
  expect steps_to_spill(water, 2292) == 0 and steps_to_spill(water, 2360) == 0

  // This one takes a spill, and not a lower number that's some way from one.
  large = lake_at(water, 18.49, -156.44)
  expect large.cells.size == 108 and large.level == 622 and large.outlet == 46_780
  expect is_on_rim(world, large, 46_780) and is_on_rim(world, large, 46_725)
  expect steps_to_spill(water, 46_780) == 0 and steps_to_spill(water, 46_725) == 3

  // This is a trench.
  expect water.flow_at(6.1, -6.6) is none
  expect water.flow_at(91.0, 0.0) fails InvalidPlace { .. }
}

fn is_on_rim(world: Planet, lake: Lake, cell: Int) -> Bool {
  world.cells[cell].height == lake.level
    and world.neighbors(cell).any(other => lake.cells.has(other))
}

fn steps_to_spill(water: Drainage, cell: Int) -> Int {
  flow = water.flow_of(cell) else panic("expected land")
  if water.flow_of(flow.drains_to)?.level != flow.level { return 0 }
  1 + steps_to_spill(water, flow.drains_to)
}

test "the usual planet has 323 rivers" {
  set_time_limit(120s)
  world = make(usual, 2)
  water = world.drainage()
  found = water.rivers(100_000.0)
  expect found.all.size == 323 and found.all.count(river => river.joins is none) == 220

  (first, second) = (found.all[0], found.all[1])
  expect first.cells.size == 41 and first.catchment == 792 and first.length.round() == 3207.0
  expect first.cells.count(cell => water.flow_of(cell)?.lake is not none) == 31
  expect is_at(world.cells[first.cells[0]].center, 31.81, -162.63)
  expect is_at(world.cells[first.cells[40]].center, 19.89, 173.86)
  expect first.line.size == 42 and is_at(first.line[41], 19.38, 173.58)
  expect world.coastlines.any(line => line.has(first.line[41]))
  expect second.catchment == 669 and second.length.round() == 3209.0
  expect second == found.all.max_by(river => river.length)

  // This one joins the first.
  branch = found.all[try found.river_of(world.cell_at(19.81, -172.33))]
  expect is_at(branch.line[0], 19.81, -172.33) and branch.joins == 0
  expect branch.cells.size == 16 and branch.catchment == 288 and branch.length.round() == 1305.0
  meeting = world.cell_at(26.60, 179.23)
  expect first.cells.has(meeting) and branch.line.last() == world.cells[meeting].center
  expect is_at(world.cells[meeting].center, 26.60, 179.23)

  expect water.rivers(1_000_000.0).all.size == 16 and water.rivers(5_000_000.0).all.is_empty()
  expect water.rivers(0.0).all.sum(river => river.cells.size) == 27_649
  expect water.rivers(-1.0) fails InvalidArea { .. }

  // This is a trench.
  expect water.rivers(0.0).river_of(world.cell_at(6.1, -6.6)) is none
}

test "with no sea, the lowest cell stands in for it" {
  world = make(Settings { ..usual, resolution: 24, land_share: 1.0 }, 2)
  water = world.drainage()
  expect water.stand_in == 745 and is_at(world.cells[745].center, -9.39, 51.16)
  expect water.flow_of(745) is none
  expect water.lakes.size == 61 and water.mouths.size == 6 and drained_land(water) == 5761

  first = water.rivers(100_000.0).all[0]
  expect first.cells.size == 142 and first.catchment == 5442
  expect first.line.last() == world.cells[745].center
}

test "with no land, there's nothing to drain" {
  water = make(Settings { ..usual, resolution: 24, land_share: 0.0 }, 2).drainage()
  expect water.lakes.is_empty() and water.mouths.is_empty() and water.stand_in is none
  expect water.rivers(each(0.0, 100_000.0)).all.is_empty()
}

fn last_cell(river: River) -> Int { river.cells[river.cells.size - 1] }

test "a river can be sent to another mouth, another bay or another way through a lake" {
  set_time_limit(120s)
  plain = make(usual, 2).drainage()

  moved = plain.diverted([Diversion { cell: 42_968, drains_to: 42_920 }])
  found = moved.rivers(100_000.0)
  first = found.all[0]
  expect first.cells.size == 42 and first.catchment == 796 and first.length.round() == 3227.0
  expect last_cell(first) == 42_919 and is_at(try first.line.last(), 19.82, 173.08)
  expect moved.flow_at(26.60, -167.32)?.mouth == 42_919
  expect moved.mouths.has(42_967) and moved.flow_of(42_967)?.catchment == 4
  expect found.river_of(42_967) is none and plain.flow_of(42_967)?.catchment == 792

  before = plain.rivers(100_000.0)
  after = divert(plain, [(24_294, 24_252)]).rivers(100_000.0)
  to_bay = after.all[try after.river_of(24_294)]
  expect to_bay.cells == before.all[try before.river_of(24_294)].cells
  expect to_bay.cells.size == 26 and to_bay.catchment == 504 and to_bay.length.round() == 2070.0
  expect is_at(try to_bay.line.last(), 12.41, 93.80)

  in_lake = divert(plain, [(44_080, 44_014)])
  expect plain.flow_of(44_014)?.catchment == 11 and in_lake.flow_of(44_014)?.catchment == 58
  expect plain.flow_of(44_013)?.catchment == 48 and in_lake.flow_of(44_013)?.catchment == 1
  expect in_lake.rivers(100_000.0).all.size == 322 and in_lake.lakes == plain.lakes

  drainage.expect_same(plain.diverted([]), plain)
  drainage.expect_same(divert(plain, [(44_080, 44_013)]), plain)
}

test "a river can be sent into another, and then diverted again" {
  set_time_limit(120s)
  plain = make(usual, 2).drainage()
  before = plain.rivers(100_000.0)
  expect before.all[1].cells[0] == 45_522
  expect before.all[try before.river_of(46_145)].joins is none

  joined = divert(plain, [(47_245, 47_287)])
  found = joined.rivers(100_000.0)
  (first, branch) = (found.all[0], found.all[try found.river_of(46_145)])
  expect first.cells[0] == 45_522 and last_cell(first) == 47_376
  expect first.cells.size == 42 and first.catchment == 909 and first.length.round() == 3257.0
  expect branch.cells[0] == 46_145 and last_cell(branch) == 47_286 and branch.joins == 0
  expect branch.cells.size == 20 and branch.catchment == 228
  expect found.all.size == 323 and found.all.count(river => river.joins is none) == 219

  both = divert(plain, [(47_245, 47_287), (47_331, 47_332)])
  longer = both.rivers(100_000.0).all[0]
  expect longer.cells.size == 42 and longer.catchment == 907 and longer.length.round() == 3294.0
  expect last_cell(longer) == 47_332 and both.flow_of(47_376)?.catchment == 4
  drainage.expect_same(divert(plain, [(47_331, 47_332), (47_245, 47_287)]), both)
  drainage.expect_same(divert(joined, [(47_331, 47_332)]), both)

  inland = divert(plain, [(47_332, 47_376)])
  expect inland.mouths.size == 4460 and not inland.mouths.has(47_332)
  expect inland.flow_of(47_376)?.catchment == 911
  drainage.expect_same(divert(inland, [(47_332, 47_377)]), plain)
}

test "a refusal names the diversion that's at fault" {
  set_time_limit(120s)
  plain = make(usual, 2).drainage()
  refusals: List<(List<(Int, Int)>, Int, DiversionFault)> = [
    ([(92_162, 0)], 92_162, :no_such_cell),
    ([(42_968, -1)], 42_968, :no_such_cell),
    ([(83_776, 83_777)], 83_776, :sea),
    ([(42_968, 42_919)], 42_968, :not_a_neighbor),
    ([(42_968, 42_920), (42_968, 42_920)], 42_968, :repeated),
    ([(47_245, 47_287), (42_968, 42_919)], 42_968, :not_a_neighbor),
  ]

  for (pairs, cell, reason) in refusals {
    expect divert(plain, pairs) fails e and e.cell == cell and e.reason == reason
  }
}
