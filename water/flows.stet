// Turns the course that each cell drains by into its flow.

import ../sphere/grid { Grid }
import ./basins

// What water does on a land cell. `drains_to` and `mouth` are positions in the planet's `cells`.
pub data Flow {
  // The least height that water must rise to, to get from here to the sea, in meters.
  level: Int,
  // The lake that it's part of, as a position in the drainage's `lakes`.
  lake: Int?,
  // One of its neighbors.
  drains_to: Int,
  // How many cells drain through it, itself included.
  catchment: Int,
  // The last land cell that its water passes.
  mouth: Int,
}

// `flows` has none for the sea and its stand-in. `mouths` are in rising order.
pub data Runoff { flows: List<Flow?>, mouths: List<Int> }

// `courses` has the neighbor that each cell drains to, or none for the sea and its stand-in.
// `level_of` and `lake_of` are only asked about cells that have a course.
pub fn along(
  grid: Grid,
  courses: [Int?],
  level_of: fn(Int) -> Int,
  lake_of: fn(Int) -> Int?,
) -> Runoff {
  proved require courses.size == grid.size()

  all_basins = basins.find_all(grid, courses)
  flows = List.filled_by(courses.size, cell => {
    drains_to = try courses[cell]
    some(Flow {
      level: level_of(cell),
      lake: lake_of(cell),
      drains_to,
      catchment: all_basins.catchments[cell],
      mouth: all_basins.mouths[cell],
    })
  })

  Runoff { flows, mouths: all_basins.list_mouths(courses) }
}

// Returns the flow of a cell that's known to have one.
pub fn on_land(flows: [Flow?], cell: Int) -> Flow {
  flows[cell] else panic("only a cell that drains is asked for its flow")
}

// With each step, the level never rises, the catchment grows and the mouth stays the same. The
// mouth is the cell that the water leaves the land from.
pub spec fn runs_downstream(flows: [Flow?]) -> Bool {
  every cell, held in flows {
    if held is some(flow) {
      0 <= flow.drains_to < flows.size
        and flow.catchment >= 1
        and if flows[flow.drains_to] is some(next) {
          next.level <= flow.level
            and next.catchment > flow.catchment
            and next.mouth == flow.mouth
            and flow.mouth != cell
        } else {
          flow.mouth == cell
        }
    }
  }
}
