import random
import ./terrains { DrawnTerrain, Terrain }

test "the rules hold on ground that's full of ties" (drawn: DrawnTerrain) {
  terrain = drawn.terrain()
  expect_rules(drainage_of(terrain), terrain.heights)
}

// The rules that must always hold, found by following the water from every cell.
pub fn expect_rules(water: Drainage, heights: [Int]) {
  expect (water.stand_in is none) == heights.any(height => height < 0)
  all_courses = courses_of(water)
  for cell, height in heights {
    expect (water.flow_of(cell) is none) == (height < 0 or water.stand_in == cell)
    flow = water.flow_of(cell) else continue
    way = way_along(all_courses, cell)
    expect way.size < water.cell_count() and water.grid.neighbors(cell).has(u32(flow.drains_to))
    expect way.map(passed => -flow_on_land(water, passed).level).is_sorted()
    expect way.last() == flow.mouth and water.mouths.has(flow.mouth)
    expect flow.level >= height and (flow.lake is not none) == (flow.level > height)

    lake = flow.lake else continue
    left_at = way.find_where(passed => flow_on_land(water, passed).lake != lake)
      else panic("expected the water to leave its lake")
    expect way[left_at] == water.lakes[lake].outlet
    expect way[left_at..].all(passed => flow_on_land(water, passed).lake != lake)
  }

  land = heights.count(height => height > 0) - Int(water.stand_in is not none)
  expect water.mouths.sum(mouth => flow_on_land(water, mouth).catchment) == land
}

fn flow_on_land(water: Drainage, cell: Int) -> Flow {
  water.flow_of(cell) else panic("expected land")
}

// Returns the land cells that the water passes. If it runs in a circle, the way is cut off at one
// step for each cell.
fn way_along(all_courses: [Int?], source: Int) -> List<Int> {
  var way = List<Int>(), cell = source
  while all_courses[cell] is some(next) and way.size < all_courses.size {
    way.push(cell)
    cell = next
  }

  way
}

fn courses_of(water: Drainage) -> List<Int?> { water.flows.map(flow => flow?.drains_to) }

pub fn drainage_of(terrain: Terrain) -> Drainage {
  work_out(Frozen.of(terrain.grid), terrain.heights)
}

pub fn divert(water: Drainage, pairs: [(Int, Int)]) -> Drainage {
  water.diverted(pairs.map(((cell, drains_to)) => Diversion { cell, drains_to }))
}

pub fn expect_same(water: Drainage, other: Drainage) {
  expect water.flows == other.flows and water.mouths == other.mouths
  expect water.lakes == other.lakes and water.stand_in == other.stand_in
  expect water.rivers(0.0).all == other.rivers(0.0).all
}

// A few diversions to neighbors, so close together that they often help or hinder each other.
pub fn draw_pairs(water: Drainage, edit rng: random.Rng) -> List<(Int, Int)> {
  var pairs = List<(Int, Int)>(), cell = rng.below(water.cell_count())
  for _ in 0..=rng.below(3) {
    ring = water.grid.neighbors(cell)
    var next = Int(ring[rng.below(ring.size)])
    if rng.chance(0.25) and water.flow_of(cell) is some(flow) { next = flow.drains_to }
    pairs.push((cell, next))
    cell = next
  }

  rng.shuffle(edit pairs)
  pairs
}

// The drainage after this many tries at diverting it.
pub fn diverted_at_random(drawn: DrawnTerrain, tries: Int) -> Drainage {
  var rng = random.new(drawn.seed), water = drainage_of(drawn.terrain())
  for _ in 0..tries {
    water = divert(water, draw_pairs(water, edit rng)) catch _ { continue }
  }

  water
}
