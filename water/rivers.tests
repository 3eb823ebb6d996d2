import ../sphere/place { point_at }
import ../tests/refusals { refusal_of }
import ./drainage { Drainage, drainage_of }
import ./terrains { DrawnTerrain, Terrain }

type FewCells = Int where 0 <= it <= 6

test "the rivers follow the rules on ground that's full of ties" (
  drawn: DrawnTerrain,
  least: FewCells,
) {
  terrain = drawn.terrain()
  expect_rivers(terrain.grid, drainage_of(terrain), least)
}

fn expect_rivers(grid: Grid, water: Drainage, least: Int) {
  // A catchment with just the area that's asked for is enough.
  found = water.rivers(water.area_of(least))
  for cell in 0..grid.size() {
    is_enough = water.flow_of(cell) is some(flow) and flow.catchment >= least
    expect found.all.sum(river => river.cells.count(other => other == cell)) == Int(is_enough)
    expect found.river_of(cell) == found.all.find_where(river => river.cells.has(cell))
  }

  for river in found.all {
    for at in 1..river.cells.size {
      expect greatest_into(grid, water, river.cells[at]) == river.cells[at - 1]
    }

    if greatest_into(grid, water, river.cells[0]) is some(above) {
      expect found.river_of(above) is none
    }

    last = river.cells[river.cells.size - 1]
    flow = water.flow_of(last) else panic("expected land")
    expect river.catchment == flow.catchment and river.joins == found.river_of(flow.drains_to)
    expect (river.joins is none) == (flow.mouth == last)
    expect river.joins is none or greatest_into(grid, water, flow.drains_to) != last
  }

  expect found.all.map(river => (-river.catchment, river.cells[river.cells.size - 1])).is_sorted()
}

fn greatest_into(grid: Grid, water: Drainage, cell: Int) -> Int? {
  List
    .filled_by(grid.size(), other => other)
    .filter(other => water.flow_of(other)?.drains_to == cell)
    .max_by(other => (water.flow_of(other)?.catchment else 0, -other))
}

test "a line goes through the centers, and ends at the coast or the next center" (
  drawn: DrawnTerrain,
) {
  terrain = drawn.terrain()
  expect_lines(terrain.grid, terrain.heights, drainage_of(terrain))
}

fn expect_lines(grid: Grid, heights: [Int], water: Drainage) {
  shores = coasts.trace_all(grid, heights).flat_map(line => line)
  for river in water.rivers(0.0).all {
    expect river.line[..river.line.size - 1]
      == river.cells.map(cell => place_of(grid.centers[cell]))

    (last, end) = (river.cells[river.cells.size - 1], river.line[river.line.size - 1])
    next = water.flow_of(last)?.drains_to else panic("expected land")
    if river.joins is not none or water.stand_in == next {
      expect end == place_of(grid.centers[next])
    } else {
      (land, sea) = (river.line[river.line.size - 2], place_of(grid.centers[next]))
      expect shores.has(end) and (km_along([land, end, sea])).is_near(km_along([land, sea]), 1e-3)
    }

    expect river.length.is_near(km_along(river.line), 1e-3)
  }
}

// This goes by the chords, which the code doesn't.
fn km_along(line: [Place]) -> F64 {
  points = line.map(spot => point_at(spot.latitude, spot.longitude))
  List
    .filled_by(points.size - 1, at => (points[at + 1] - points[at]).length())
    .sum(chord => 2.0 * (chord / 2.0).asin() * 6371.0)
}

test "diverted rivers and their lines follow the same rules" (
  drawn: DrawnTerrain,
  least: FewCells,
) {
  Terrain { grid, heights } = drawn.terrain()
  water = drainage.diverted_at_random(drawn, grid.size())
  expect_rivers(grid, water, least)
  expect_lines(grid, heights, water)
}

test "an area that's negative or isn't finite is refused" {
  water = drainage_of(terrains.rings([50, -100]))
  bad = each(-1.0, -1e-300, F64.nan(), F64.infinity(), -F64.infinity())
  expect water.rivers(bad) fails InvalidArea { .. }
  expect water.rivers(each(0.0, -0.0)).all.size == 1
  expect water.rivers(F64.max_value()).all.is_empty()

  expect refusal_of(() => water.rivers(-1.0))
    == "a river's least area has to be finite and at least 0, not -1"
}
