// The ground between the cells' centers. `height_of` gives each cell's height above the sea.

import ../sphere/grid { Grid }
import ../sphere/place { Vector, km_between }

// Rounding leaves distances that are really equal about a thousandth of this apart.
const tie_km = 1e-9

// Returns a height that slopes evenly between the three cells around the point.
pub fn height_at(grid: Grid, point: Vector, height_of: fn(Int) -> Int) -> F64 {
  blend(grid.triangle_around(point), height_of)
}

// Returns the nearest of those three cells that's land or sea as the point is. A tie goes to the
// lower number.
pub fn cell_at(grid: Grid, point: Vector, height_of: fn(Int) -> Int) -> Int {
  corners = grid.triangle_around(point)
  is_land = blend(corners, height_of) > 0.0
  var best: (Int, F64)? = none
  for (cell, _) in corners {
    if (height_of(cell) > 0) != is_land { continue }
    km = km_between(grid.centers[cell], point)
    if best is some((held, held_km)) {
      is_better = if km.is_near(held_km, tie_km) { cell < held } else { km < held_km }
      if not is_better { continue }
    }

    best = (cell, km)
  }

  best?.0 else panic("a blend of heights has the sign of one of them")
}

fn blend(corners: [(Int, F64); 3], height_of: fn(Int) -> Int) -> F64 {
  corners.sum(((cell, weight)) => F64(height_of(cell)) * weight)
}
