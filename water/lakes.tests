import ../sphere/grid { north_pole }
import ./levels
import ./model { Model }
import ./spills
import ./terrains { DrawnTerrain, Terrain }

fn lakes_on(terrain: Terrain) -> List<Lake> {
  all_levels = levels.find_all(terrain.grid, terrain.heights)
  find_all(terrain.grid, terrain.heights, all_levels, spills.steps_from(terrain.grid, all_levels))
}

test "a crater's lake leaves by its lowest pass, and by the lower number of two" {
  var crater = terrains.rings([10, 50, 20, -100])
  rim = crater.grid.neighbors(north_pole).map(cell => Int(cell)).sorted()
  for (pass, level) in [(rim[4], 40), (rim[2], 40), (rim[3], 30)] {
    crater.heights[pass] = level
    expect lakes_on(crater)
      == [Lake { cells: [north_pole], level, depth: level - 10, outlet: pass }]
  }
}

test "level ground has no lake, and nor has a hollow that's sea" {
  expect lakes_on(terrains.rings([each(50, -10), 50, -100])).is_empty()
}

test "the lakes and their outlets agree with a plain model" (drawn: DrawnTerrain) {
  terrain = drawn.terrain()
  Terrain { grid, heights } = terrain
  plain = Model { grid, heights, levels: levels.find_all(grid, heights) }
  found = lakes_on(terrain)
  for cell, number in regions.group_of_each(grid.size(), found, lake => lake.cells) {
    expect plain.lake_around(cell) == (number.map(at => found[at].cells.sorted()) else [])
  }

  for lake in found {
    expect lake.cells.all(cell => plain.levels[cell] == lake.level)
    expect lake.depth == lake.cells.map(cell => lake.level - heights[cell]).max()
    expect lake.outlet == plain.outlet(lake.cells)
  }

  expect found.filter_map(lake => lake.cells.min()).is_sorted()
}
