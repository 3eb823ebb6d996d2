// Finds the lakes, and the outlet of each.

import ../sphere/grid { Grid }
import ../sphere/regions

// A connected group of land cells whose level is above their height. `cells` and `outlet` are
// positions in the planet's `cells`.
pub data Lake {
  cells: List<Int>,
  // In meters above the sea.
  level: Int,
  // The greatest, in meters.
  depth: Int,
  // The cell beside it that all of its water leaves by.
  outlet: Int,
}

// `from_spill` has how many steps each cell is from a spill of its own level.
pub fn find_all(grid: Grid, heights: [Int], levels: [Int], from_spill: [Int?]) -> List<Lake> {
  proved require heights.size == grid.size() and levels.size == grid.size()
  claim every lake in result { lake.is_filled(heights, levels) }

  // Neighbors that are both under water always have the same level.
  found = regions.groups(grid, cell => {
    if levels[cell] > heights[cell] { some(levels[cell]) } else { none }
  })

  found.map(((level, cells)) => lake_on(grid, heights, levels, from_spill, level, cells))
}

fn lake_on(
  grid: Grid,
  heights: [Int],
  levels: [Int],
  from_spill: [Int?],
  level: Int,
  cells: [Int],
) -> Lake {
  proved require heights.size == levels.size
  proved require every cell in cells {
    0 <= cell < levels.size and heights[cell] < levels[cell] and levels[cell] == level
  }

  claim result.cells == cells and result.is_filled(heights, levels)

  floor = cells.map(cell => heights[cell]).min() else panic("a lake has cells")
  around = cells.flat_map(cell => copy grid.neighbors(cell))
  outlet = regions.least(around, cell => {
    if heights[cell] == level and levels[cell] == level { from_spill[cell] } else { none }
  }) else panic("a lake overflows")

  Lake { cells, level, depth: heights[outlet] - floor, outlet }
}

// Its cells are all under water of its level, and its outlet is dry ground of that level.
pub spec fn Lake.is_filled(self, heights: [Int], levels: [Int]) -> Bool {
  heights.size == levels.size
    and 0 <= @outlet < levels.size
    and levels[@outlet] == @level
    and heights[@outlet] == @level
    and every cell in @cells {
      0 <= cell < levels.size and levels[cell] == @level and 0 < @level - heights[cell] <= @depth
    }
}
