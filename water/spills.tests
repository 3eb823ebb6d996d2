import ../sphere/grid { north_pole }
import ./levels
import ./terrains { DrawnTerrain }

test "steps are counted to the edge of a plateau, and across any lake on it" {
  terrains.Terrain { grid, heights } = terrains.rings([each(50, 10), each(50, 10), 50, 50, -100])
  steps = steps_from(grid, levels.find_all(grid, heights))
  expect steps[north_pole] == 3 and grid.neighbors(north_pole).all(cell => steps[cell] == 2)
}

test "all land has a way to a spill of its own level, and the sea has none" (drawn: DrawnTerrain) {
  terrains.Terrain { grid, heights } = drawn.terrain()
  all_levels = levels.find_all(grid, heights)
  for cell, steps in steps_from(grid, all_levels) {
    expect (steps is none) == (heights[cell] < 0 or levels.stand_in(heights) == cell)
  }
}
