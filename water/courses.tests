import ../sphere/grid { north_pole }
import ./levels
import ./model { Model }
import ./terrains { DrawnTerrain, Terrain }

fn courses_on(terrain: Terrain) -> List<Int?> {
  Terrain { grid, heights } = terrain
  all_levels = levels.find_all(grid, heights)
  from_spill = spills.steps_from(grid, all_levels)
  all_lakes = lakes.find_all(grid, heights, all_levels, from_spill)
  lake_of = regions.group_of_each(grid.size(), all_lakes, lake => lake.cells)
  find_all(grid, all_levels, from_spill, all_lakes, lake_of)
}

test "a peak drains to the neighbor of lowest level, and not into a deeper lake" {
  var peak = terrains.rings([90, 50, 40, -100])
  ring = peak.grid.neighbors(north_pole).map(cell => Int(cell)).sorted()
  expect courses_on(peak)[north_pole] == ring[0]

  peak.heights[ring[3]] = 45
  expect courses_on(peak)[north_pole] == ring[3]

  // Both of these fill to 40, so they tie.
  (peak.heights[ring[1]], peak.heights[ring[3]]) = (30, 10)
  expect courses_on(peak)[north_pole] == ring[1]
}

test "where each cell drains agrees with a plain model" (drawn: DrawnTerrain) {
  terrain = drawn.terrain()
  Terrain { grid, heights } = terrain
  plain = Model { grid, heights, levels: levels.find_all(grid, heights) }
  for cell, next in courses_on(terrain) { expect next == plain.drains_to(cell) }
}
