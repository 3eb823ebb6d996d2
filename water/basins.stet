// Follows the water downstream, to find each cell's catchment and mouth.

import ../sphere/grid { Grid }
import ../sphere/regions

// Each has an item for every cell. A sea cell's say that it's a basin by itself.
pub data Basins { catchments: List<Int>, mouths: List<Int> }

// `courses` has the neighbor that each cell drains to, or none for the sea and its stand-in.
pub fn find_all(grid: Grid, courses: [Int?]) -> Basins {
  // The land cell that each one drains to.
  below =
    courses.map(next => if next is some(cell) and courses[cell] is not none { next } else { none })
  order = downstream_first(grid, below)
  Basins { catchments: catchments(below, order), mouths: mouths(below, order) }
}

// Returns all the cells, with each after the one that it drains to.
fn downstream_first(grid: Grid, below: [Int?]) -> List<Int> {
  from_mouth = regions
    .count_steps(grid, cell => below[cell] is none, (from, to) => below[to] == from)
    .map(steps => steps else panic("water never runs in a circle"))
  var cells = List.filled_by(below.size, cell => cell)
  cells.sort_by_int(cell => from_mouth[cell])
  cells
}

fn catchments(below: [Int?], order: [Int]) -> List<Int> {
  var counts = List.filled(below.size, 1)
  for _, cell in reverse order {
    if below[cell] is some(next) { counts[next] += counts[cell] }
  }

  counts
}

fn mouths(below: [Int?], order: [Int]) -> List<Int> {
  var mouth_of = List.filled_by(below.size, cell => cell)
  for cell in order {
    if below[cell] is some(next) { mouth_of[cell] = mouth_of[next] }
  }

  mouth_of
}
