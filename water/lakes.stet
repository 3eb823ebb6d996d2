// Finds the lakes, and the outlet of each.

import ../sphere/grid { Grid }
import ../sphere/regions

// A connected group of land cells whose level is above their height. `cells` and `outlet` are
// positions in the planet's `cells`.
pub data Lake {
  cells: List<Int>,
  // In meters above the sea.
  level: Int,
  // The greatest, in meters.
  depth: Int,
  // The cell beside it that all of its water leaves by.
  outlet: Int,
}

// `from_spill` has how many steps each cell is from a spill of its own level.
pub fn find_all(grid: Grid, heights: [Int], levels: [Int], from_spill: [Int?]) -> List<Lake> {
  // Neighbors that are both under water always have the same level.
  found = regions.groups(grid, cell => {
    if levels[cell] > heights[cell] { some(levels[cell]) } else { none }
  })

  found.map(((level, cells)) => {
    floor = cells.map(cell => heights[cell]).min() else panic("a lake has cells")
    around = cells.flat_map(cell => copy grid.neighbors(cell))
    outlet = regions.least(around, cell => {
      if heights[cell] == level and levels[cell] == level { from_spill[cell] } else { none }
    })

    Lake { cells, level, depth: level - floor, outlet: outlet else panic("a lake overflows") }
  })
}

// Returns the lake that each cell is in, as a position in `all_lakes`.
pub fn lake_of_each(cell_count: Size, all_lakes: [Lake]) -> List<Int?> {
  var lake_of = List<Int?>.filled(cell_count, none)
  for number, lake in all_lakes {
    for cell in lake.cells { lake_of[cell] = number }
  }

  lake_of
}
