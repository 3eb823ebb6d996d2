// Finds where water can leave each level for a lower one.

import ../sphere/grid { Grid }
import ../sphere/regions

pub fn is_spill(grid: Grid, levels: [Int], cell: Int) -> Bool {
  levels[cell] > 0 and grid.neighbors(cell).any(other => levels[other] < levels[cell])
}

// Returns how many steps each land cell is from a spill, going only through cells of its own level.
pub fn steps_from(grid: Grid, levels: [Int]) -> List<Int?> {
  regions.count_steps(
    grid,
    cell => is_spill(grid, levels, cell),
    (from, to) => levels[from] == levels[to],
  )
}
