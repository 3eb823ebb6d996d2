import ./tests/geometry {
  has_line_within, is_at, km_over_ground, point_of, sides_of, spacing_km, turned_back,
}
import ./tests/planets { Coarse, DrawnSettings, earthlike, feature_at, make, start, usual }
import ./water/drainage { divert }

test "continent starts at 1.4 times the share of land, and is older on the whole" (seed: Int) {
  expect_first_crust(seed)
}

test "a continent may have a corner that's as young as old floor" { expect_first_crust(-6_904_983) }

fn expect_first_crust(seed: Int) {
  (land_share, continents) = each((0.0, 0), (0.1, 202), (0.5, 1010), (0.75, 1442))
  cells = make(Settings { ..earthlike, land_share }, seed, 0).cells
  expect cells.count(cell => cell.crust == :continent) == continents
  expect cells.all(cell => cell.crust == :continent or cell.age <= 180)
  expect cells.filter(cell => cell.crust == :continent).sum(cell => cell.age) >= 180 * continents
}

test "a finer grid has much the same plates" {
  seed = each(1, 2, 3)
  var coarse = start(earthlike, seed), fine = start(Settings { ..earthlike, resolution: 24 }, seed)
  for _ in 0..20 {
    coarse.step()
    fine.step()
  }

  var agreed = 0
  for cell, center in coarse.drift.grid.centers {
    agreed += Int(coarse.plate_of(cell) == fine.plate_of(fine.drift.grid.nearest(center)))
  }

  expect agreed * 100 > coarse.cell_count() * 80
}

// From 10 up, a margin is more than one cell wide. At 32 it's four.
type Fine = Int where 5 <= it <= 32

test "the rules hold where margins are several cells wide" (
  resolution: Fine,
  drawn: DrawnSettings,
) {
  set_time_limit(120s)
  expect_every_rule(drawn.planet(resolution), drawn.land_in_255)
}

test "the rules hold on a grid that's fine enough to draw" {
  set_time_limit(120s)
  expect_every_rule(make(Settings { resolution: 96, plate_count: 12, land_share: 0.4 }, 2), 102)
}

fn expect_every_rule(world: Planet, land_in_255: u8) {
  expect_likely_cells(world, land_in_255)
  expect_collisions_named(world)
  expect_origins_nearby(world)
  expect_rising_beside_collisions(world)
  expect_boundaries_where_plates_touch(world)
  expect_coasts_at_sea_level(world)
  expect_lines_face_the_right_way(world)
  expect_all_water_drains(world)
}

test "any planet has the land that was asked for, and likely heights and ages" (
  resolution: Coarse,
  drawn: DrawnSettings,
) {
  expect_likely_cells(drawn.planet(resolution), drawn.land_in_255)
}

fn expect_likely_cells(world: Planet, land_in_255: u8) {
  land = world.cells.count(cell => cell.is_land())
  expect (255 * land - Int(land_in_255) * world.cells.size).abs() <= 127
  expect world.cells.all(cell => 0 < cell.height.abs() < 25_000 and 0 <= cell.age < 4000)
}

test "each range and trench names a collision of its own plate" (
  resolution: Coarse,
  drawn: DrawnSettings,
) {
  expect_collisions_named(drawn.planet(resolution))
}

fn expect_collisions_named(world: Planet) {
  for number, feature in world.features {
    cause = world.boundaries[feature.boundary]
    expect cause.motion == :colliding and not cause.lines.is_empty()
    for member in feature.cells {
      cell = world.cells[member]
      expect cell.feature == number and [cause.plates.0, cause.plates.1].has(cell.plate)
      if feature.kind == :trench { expect cell.crust == :ocean and cause.is_active() }
    }
  }

  in_features = world.features.sum(feature => feature.cells.size)
  expect world.cells.count(cell => cell.feature is not none) == in_features
}

test "the active boundaries are between just the plates that touch" (
  resolution: Coarse,
  drawn: DrawnSettings,
) {
  expect_boundaries_where_plates_touch(drawn.planet(resolution))
}

fn expect_boundaries_where_plates_touch(world: Planet) {
  var touching = Map<(Int, Int), Int>(), drawn = Map<(Int, Int), Int>()
  for number, cell in world.cells {
    for neighbor in world.neighbors(number) {
      other = world.cells[neighbor].plate
      if cell.plate < other { touching.increment((cell.plate, other)) }
    }
  }

  for boundary in world.boundaries.filter(each_one => each_one.is_active()) {
    drawn.get_or_insert(boundary.plates, 0) += boundary.lines.sum(line => line.size - 1)
  }

  expect drawn == touching
}

test "every high mountain has a cause, and some outlast theirs" {
  var outlasting = 0
  for seed in 1..=3 {
    world = make(Settings { ..earthlike, resolution: 20, plate_count: 25 }, seed)
    peaks = world.cells.filter(cell => cell.height > 4000)
    expect not peaks.is_empty()
    for peak in peaks { expect world.features[try peak.feature].kind == :range }
    outlasting += world.features.count(
      feature => not world.boundaries[feature.boundary].is_active()
    )
  }

  expect outlasting > 0
}

test "coastlines are at sea level, and cross every step from land to sea" (
  resolution: Coarse,
  drawn: DrawnSettings,
) {
  expect_coasts_at_sea_level(drawn.planet(resolution))
}

fn expect_coasts_at_sea_level(world: Planet) {
  var shores = 0
  for number, cell in world.cells {
    if cell.is_land() {
      shores += world.neighbors(number).count(other => not world.cells[other].is_land())
    }
  }

  expect world.coastlines.sum(line => line.size - 1) == shores
  for line in world.coastlines {
    expect line.all(shore => world.height_at(shore.latitude, shore.longitude).abs() < 1e-6)
  }
}

test "most land is lowland, even where there's too little continent for it" {
  world = make(Settings { ..earthlike, land_share: each(0.3, 0.8, 1.0) }, 3, each(40, 150))
  land = world.cells.filter(cell => cell.is_land())
  expect land.count(cell => cell.height < 1500) > land.size / 2
}

test "a trench lies along its boundary" {
  world = make(Settings { ..earthlike, resolution: 24 }, each(1, 2))
  trenches = world.features.filter(feature => feature.kind == :trench)
  expect not trenches.is_empty()
  for trench in trenches {
    corners = world.boundaries[trench.boundary].lines.flat_map(line => line.map(point_of))
    for cell in trench.cells {
      expect corners.any(
        corner => place.km_between(corner, point_of(world.cells[cell].center)) < 400.0
      )
    }
  }
}

test "a boundary has its first plate on the left, and a coast has the land there" (
  resolution: Coarse,
  drawn: DrawnSettings,
) {
  expect_lines_face_the_right_way(drawn.planet(resolution))
}

fn expect_lines_face_the_right_way(world: Planet) {
  // A third of the way from one cell's center to the next is well inside it.
  stride = 3.81 / F64(world.cells.size).sqrt() / 3.0
  for boundary in world.boundaries.filter(each_one => each_one.is_active()) {
    for (left, right) in boundary.lines.flat_map(line => sides_of(line, stride)) {
      expect planet.nearest_cell(world, left).plate == boundary.plates.0
      expect planet.nearest_cell(world, right).plate == boundary.plates.1
    }
  }

  for line in world.coastlines {
    expect line.first() == line.last()
    for (left, right) in sides_of(line, 1e-9) {
      expect world.height_at(left.latitude, left.longitude) > 0.0
      expect world.height_at(right.latitude, right.longitude) < 0.0
    }
  }
}

test "a range is dead and its origin is beside it, though its plates now collide far away" {
  set_time_limit(120s)
  world = make(usual, 2)
  range = feature_at(world, -12.39, -33.61)
  cause = world.boundaries[range.boundary]
  expect world.sample(-12.39, -33.61).height == 3439
  expect range.kind == :range and range.cells.size == 22
  expect cause.plates == (2, 4) and cause.is_active()
  expect not range.is_rising
  for cell in range.cells {
    origin = try world.origin_of(cell)
    expect km_over_ground(origin.place, world.cells[cell].center) <= 1240.0
    expect origin.time > 0
  }
}

test "a range is dead and its origin is beside it, though its plates last collided far away" {
  set_time_limit(120s)
  world = make(usual, 4)
  range = feature_at(world, -6.64, 40.68)
  cause = world.boundaries[range.boundary]
  expect world.sample(-6.64, 40.68).height == 5380
  expect range.kind == :range and range.cells.size == 112
  expect cause.plates == (2, 3) and cause.last_seen == 12
  expect not range.is_rising
  for cell in range.cells {
    origin = try world.origin_of(cell)
    expect km_over_ground(origin.place, world.cells[cell].center) <= 1240.0
    expect 12 <= origin.time <= 78
  }
}

test "the highest range is still rising" {
  set_time_limit(120s)
  world = make(usual, 2)
  range = feature_at(world, 9.1, 85.1)
  expect world.sample(9.1, 85.1).height == 9076
  expect range.kind == :range and range.cells.size == 615
  expect world.boundaries[range.boundary].plates == (9, 11)
  expect range.is_rising
}

test "a trench's origin is on its present boundary" {
  set_time_limit(120s)
  world = make(usual, 2)
  trench = feature_at(world, 6.1, -6.6)
  cause = world.boundaries[trench.boundary]
  expect world.sample(6.1, -6.6).height == -9418
  expect trench.kind == :trench and trench.cells.size == 67
  expect cause.plates == (5, 8) and cause.motion == :colliding and cause.is_active()
  for cell in trench.cells {
    origin = try world.origin_of(cell)
    expect origin.time == 0 and has_line_within(cause, 80.0, origin.place)
  }
}

test "a short bend in a sliding boundary can be a collision" {
  set_time_limit(120s)
  collision = try make(usual, 2).boundaries
    .first_where(boundary => boundary.plates == (1, 4) and boundary.motion == :colliding)
  line = try collision.lines.first_where(line => is_at(line[0], -21.64, -102.83))
  expect collision.is_active() and line.size == 4 and is_at(line[3], -21.04, -103.48)
}

// Returns a map from the start, and one from after each step.
fn watch(settings: Settings, seed: Int, steps: Size) -> List<Planet> {
  var simulation = start(settings, seed)
  var maps: List<Planet> = [simulation.planet()]
  for _ in 0..steps {
    simulation.step()
    maps.push(simulation.planet())
  }

  maps
}

type Watchable = Int where 1 <= it <= 24

test "each origin is near its cell, and is where and when its boundary was colliding" (
  resolution: Watchable,
  drawn: DrawnSettings,
) {
  set_time_limit(120s)
  expect_origins_on_past_maps(watch(drawn.at(resolution), drawn.seed, drawn.steps))
}

test "the origins of 57 ranges turn back onto the collisions that raised them" {
  maps = watch(Settings { ..usual, resolution: 24 }, 2, 40)
  expect maps[40].features.count(feature => feature.kind == :range) == 57
  expect_origins_on_past_maps(maps)
}

test "a planet that has taken no steps has only trenches, whose time is 0" {
  maps = watch(Settings { ..usual, resolution: 24 }, 2, 0)
  expect maps[0].features.map(feature => feature.kind) == List.filled(24, FeatureKind.trench)
  expect_origins_on_past_maps(maps)
}

fn expect_origins_on_past_maps(maps: [Planet]) {
  world = maps[maps.size - 1]
  expect_origins_nearby(world)
  for feature in world.features {
    for cell in feature.cells {
      origin = world.origin_of(cell) else panic("expected an origin")
      expect origin.time >= 0 and origin.time % 2 == 0
      cause = maps[maps.size - 1 - origin.time / 2].boundaries[feature.boundary]
      expect cause.motion == :colliding and cause.is_active()
      expect cause.plates == world.boundaries[feature.boundary].plates
      then = turned_back(origin.place, world.plates[world.cells[cell].plate], origin.time)
      expect has_line_within(cause, spacing_km(world), then)
    }
  }
}

fn expect_origins_nearby(world: Planet) {
  for number, cell in world.cells {
    expect (world.origin_of(number) is none) == (cell.feature is none)
    origin = world.origin_of(number) else continue
    expect km_over_ground(origin.place, cell.center) <= 1000.0 + 3.0 * spacing_km(world)
    if cell.feature is some(feature) and world.features[feature].kind == :trench {
      expect origin.time == 0
    }
  }
}

// A collision reaches 800 km from the cells that are next to it.
fn expect_rising_beside_collisions(world: Planet) {
  for feature in world.features {
    cause = world.boundaries[feature.boundary]
    if feature.is_rising {
      expect feature.kind == :range and cause.is_active()
      expect feature.cells.any(
        cell => has_line_within(cause, 801.0 + spacing_km(world), world.cells[cell].center)
      )
    } else if feature.kind == :range {
      expect feature.cells.all(cell => world.origin_of(cell)?.time != 0)
    }
  }
}

test "all of any planet's water drains" (resolution: Coarse, drawn: DrawnSettings) {
  expect_all_water_drains(drawn.planet(resolution))
}

fn expect_all_water_drains(world: Planet) {
  drainage.expect_rules(world.drainage(), world.cells.map(cell => cell.height))
}

fn lake_at(water: Drainage, latitude: F64, longitude: F64) -> Lake {
  water.lakes[water.flow_at(latitude, longitude)?.lake else panic("expected a lake")]
}

fn drained_land(water: Drainage) -> Int {
  water.mouths.sum(mouth => water.flow_of(mouth)?.catchment else panic("a mouth is land"))
}

test "the usual planet has 115 lakes and 4,461 mouths" {
  set_time_limit(120s)
  world = make(usual, 2)
  water = world.drainage()
  expect water.lakes.size == 115 and water.lakes.sum(lake => lake.cells.size) == 879
  expect water.mouths.size == 4461 and drained_land(water) == 27_649
  expect world.cells.count(cell => cell.is_land()) == 27_649 and water.stand_in is none

  // The largest lake's outlet is across the date line.
  flow = try water.flow_at(26.60, -167.32)
  largest = lake_at(water, 26.60, -167.32)
  expect world.sample(26.60, -167.32).height == 699 and flow.level == 1060
  expect largest == water.lakes.max_by(lake => lake.cells.size)
  expect largest.cells.size == 311 and largest.depth == 361
  expect is_at(world.cells[largest.outlet].center, 25.94, 178.84)
  expect water.flow_of(largest.outlet)?.catchment == 718
  expect is_at(world.cells[flow.mouth].center, 19.89, 173.86)

  // This one has two spills beside it, and takes the lower number.
  small = lake_at(water, 48.32, 14.63)
  expect small.cells.size == 3 and small.level == 733 and small.outlet == 2292
  expect is_on_rim(world, small, 2292) and is_on_rim(world, small, 2360)
  expect steps_to_spill(water, 2292) == 0 and steps_to_spill(water, 2360) == 0

  // This one takes a spill, and not a lower number that's some way from one.
  large = lake_at(water, 18.49, -156.44)
  expect large.cells.size == 108 and large.level == 622 and large.outlet == 46_780
  expect is_on_rim(world, large, 46_780) and is_on_rim(world, large, 46_725)
  expect steps_to_spill(water, 46_780) == 0 and steps_to_spill(water, 46_725) == 3

  // This is a trench.
  expect water.flow_at(6.1, -6.6) is none
  expect water.flow_at(91.0, 0.0) fails InvalidPlace { .. }
}

fn is_on_rim(world: Planet, lake: Lake, cell: Int) -> Bool {
  world.cells[cell].height == lake.level
    and world.neighbors(cell).any(other => lake.cells.has(other))
}

fn steps_to_spill(water: Drainage, cell: Int) -> Int {
  flow = water.flow_of(cell) else panic("expected land")
  if water.flow_of(flow.drains_to)?.level != flow.level { return 0 }
  1 + steps_to_spill(water, flow.drains_to)
}

test "the usual planet has 323 rivers" {
  set_time_limit(120s)
  world = make(usual, 2)
  water = world.drainage()
  found = water.rivers(100_000.0)
  expect found.all.size == 323 and found.all.count(river => river.joins is none) == 220

  (first, second) = (found.all[0], found.all[1])
  expect first.cells.size == 41 and first.catchment == 792 and first.length.round() == 3207.0
  expect first.cells.count(cell => water.flow_of(cell)?.lake is not none) == 31
  expect is_at(world.cells[first.cells[0]].center, 31.81, -162.63)
  expect is_at(world.cells[first.cells[40]].center, 19.89, 173.86)
  expect first.line.size == 42 and is_at(first.line[41], 19.38, 173.58)
  expect world.coastlines.any(line => line.has(first.line[41]))
  expect second.catchment == 669 and second.length.round() == 3209.0
  expect second == found.all.max_by(river => river.length)

  // This one joins the first.
  branch = found.all[try found.river_of(world.cell_at(19.81, -172.33))]
  expect is_at(branch.line[0], 19.81, -172.33) and branch.joins == 0
  expect branch.cells.size == 16 and branch.catchment == 288 and branch.length.round() == 1305.0
  meeting = world.cell_at(26.60, 179.23)
  expect first.cells.has(meeting) and branch.line.last() == world.cells[meeting].center
  expect is_at(world.cells[meeting].center, 26.60, 179.23)

  expect water.rivers(1_000_000.0).all.size == 16 and water.rivers(5_000_000.0).all.is_empty()
  expect water.rivers(0.0).all.sum(river => river.cells.size) == 27_649
  expect water.rivers(-1.0) fails InvalidArea { .. }

  // This is a trench.
  expect water.rivers(0.0).river_of(world.cell_at(6.1, -6.6)) is none
}

test "with no sea, the lowest cell stands in for it" {
  world = make(Settings { ..usual, resolution: 24, land_share: 1.0 }, 2)
  water = world.drainage()
  expect water.stand_in == 745 and is_at(world.cells[745].center, -9.39, 51.16)
  expect water.flow_of(745) is none
  expect water.lakes.size == 61 and water.mouths.size == 6 and drained_land(water) == 5761

  first = water.rivers(100_000.0).all[0]
  expect first.cells.size == 142 and first.catchment == 5442
  expect first.line.last() == world.cells[745].center
}

test "with no land, there's nothing to drain" {
  water = make(Settings { ..usual, resolution: 24, land_share: 0.0 }, 2).drainage()
  expect water.lakes.is_empty() and water.mouths.is_empty() and water.stand_in is none
  expect water.rivers(each(0.0, 100_000.0)).all.is_empty()
}

fn last_cell(river: River) -> Int { river.cells[river.cells.size - 1] }

test "a river can be sent to another mouth, another bay or another way through a lake" {
  set_time_limit(120s)
  plain = make(usual, 2).drainage()

  moved = plain.diverted([Diversion { cell: 42_968, drains_to: 42_920 }])
  found = moved.rivers(100_000.0)
  first = found.all[0]
  expect first.cells.size == 42 and first.catchment == 796 and first.length.round() == 3227.0
  expect last_cell(first) == 42_919 and is_at(try first.line.last(), 19.82, 173.08)
  expect moved.flow_at(26.60, -167.32)?.mouth == 42_919
  expect moved.mouths.has(42_967) and moved.flow_of(42_967)?.catchment == 4
  expect found.river_of(42_967) is none and plain.flow_of(42_967)?.catchment == 792

  before = plain.rivers(100_000.0)
  after = divert(plain, [(24_294, 24_252)]).rivers(100_000.0)
  to_bay = after.all[try after.river_of(24_294)]
  expect to_bay.cells == before.all[try before.river_of(24_294)].cells
  expect to_bay.cells.size == 26 and to_bay.catchment == 504 and to_bay.length.round() == 2070.0
  expect is_at(try to_bay.line.last(), 12.41, 93.80)

  in_lake = divert(plain, [(44_080, 44_014)])
  expect plain.flow_of(44_014)?.catchment == 11 and in_lake.flow_of(44_014)?.catchment == 58
  expect plain.flow_of(44_013)?.catchment == 48 and in_lake.flow_of(44_013)?.catchment == 1
  expect in_lake.rivers(100_000.0).all.size == 322 and in_lake.lakes == plain.lakes

  drainage.expect_same(plain.diverted([]), plain)
  drainage.expect_same(divert(plain, [(44_080, 44_013)]), plain)
}

test "a river can be sent into another, and then diverted again" {
  set_time_limit(120s)
  plain = make(usual, 2).drainage()
  before = plain.rivers(100_000.0)
  expect before.all[1].cells[0] == 45_522
  expect before.all[try before.river_of(46_145)].joins is none

  joined = divert(plain, [(47_245, 47_287)])
  found = joined.rivers(100_000.0)
  (first, branch) = (found.all[0], found.all[try found.river_of(46_145)])
  expect first.cells[0] == 45_522 and last_cell(first) == 47_376
  expect first.cells.size == 42 and first.catchment == 909 and first.length.round() == 3257.0
  expect branch.cells[0] == 46_145 and last_cell(branch) == 47_286 and branch.joins == 0
  expect branch.cells.size == 20 and branch.catchment == 228
  expect found.all.size == 323 and found.all.count(river => river.joins is none) == 219

  both = divert(plain, [(47_245, 47_287), (47_331, 47_332)])
  longer = both.rivers(100_000.0).all[0]
  expect longer.cells.size == 42 and longer.catchment == 907 and longer.length.round() == 3294.0
  expect last_cell(longer) == 47_332 and both.flow_of(47_376)?.catchment == 4
  drainage.expect_same(divert(plain, [(47_331, 47_332), (47_245, 47_287)]), both)
  drainage.expect_same(divert(joined, [(47_331, 47_332)]), both)

  inland = divert(plain, [(47_332, 47_376)])
  expect inland.mouths.size == 4460 and not inland.mouths.has(47_332)
  expect inland.flow_of(47_376)?.catchment == 911
  drainage.expect_same(divert(inland, [(47_332, 47_377)]), plain)
}

test "a refusal names the diversion that's at fault" {
  set_time_limit(120s)
  plain = make(usual, 2).drainage()
  refusals: List<(List<(Int, Int)>, Int, DiversionFault)> = [
    ([(92_162, 0)], 92_162, :no_such_cell),
    ([(42_968, -1)], 42_968, :no_such_cell),
    ([(83_776, 83_777)], 83_776, :sea),
    ([(42_968, 42_919)], 42_968, :not_a_neighbor),
    ([(42_968, 42_920), (42_968, 42_920)], 42_968, :repeated),
    ([(47_245, 47_287), (42_968, 42_919)], 42_968, :not_a_neighbor),
  ]

  for (pairs, cell, reason) in refusals {
    expect divert(plain, pairs) fails e and e.cell == cell and e.reason == reason
  }
}
