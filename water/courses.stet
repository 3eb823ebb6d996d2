// Chooses the neighbor that each land cell drains to.

import ../sphere/grid { Grid }
import ../sphere/regions
import ./lakes { Lake }
import ./spills

// Returns the cell that each one drains to, or none for the sea and its stand-in. `lake_of` has
// each cell's position in `all_lakes`.
pub fn find_all(
  grid: Grid,
  levels: [Int],
  from_spill: [Int?],
  all_lakes: [Lake],
  lake_of: [Int?],
) -> List<Int?> {
  proved require levels.size == grid.size()
  proved require every lake in all_lakes {
    0 <= lake.outlet < levels.size
      and levels[lake.outlet] == lake.level
      and every cell in lake.cells { 0 <= cell < levels.size and levels[cell] == lake.level }
  }

  proved require lake_of.size == levels.size and every cell, held in lake_of {
    if held is some(lake) {
      0 <= lake < all_lakes.size and all_lakes[lake].cells.has(cell)
    }
  }

  claim result.size == levels.size
  claim every cell, course in result {
    if course is some(next) {
      levels[cell] > 0
        and any other in grid.neighbors(cell) { Int(other) == next }
        and if 0 <= next < levels.size {
          levels[next] <= levels[cell]
            and if lake_of[cell] is some(lake) {
              lake_of[next] == lake or all_lakes[lake].outlet == next
            }
        }
    } else {
      levels[cell] <= 0
    }
  }

  outlets = Set.of(all_lakes.map(lake => lake.outlet))
  from_outlet = regions.count_steps(
    grid,
    cell => outlets.has(cell),
    (from, to) => lake_of[to] is some(lake) and is_way_out(all_lakes, lake_of, lake, from),
  )

  List.filled_by(grid.size(), cell => {
    if levels[cell] <= 0 { return none }
    ring = grid.neighbors(cell)
    next = if lake_of[cell] is some(lake) {
      regions.least(ring, other => {
        if is_way_out(all_lakes, lake_of, lake, other) { from_outlet[other] } else { none }
      })
    } else if spills.is_spill(grid, levels, cell) {
      regions.least(ring, other => levels[other])
    } else {
      regions.least(ring, other => {
        if levels[other] == levels[cell] { from_spill[other] } else { none }
      })
    }

    some(next else panic("every land cell has somewhere to drain"))
  })
}

// A lake's water only moves within the lake or into its own outlet, though another's may be nearer.
fn is_way_out(all_lakes: [Lake], lake_of: [Int?], lake: Int, cell: Int) -> Bool {
  lake_of[cell] == lake or all_lakes[lake].outlet == cell
}
