// Traces the coastlines.

import ../sphere/grid { Grid }
import ../sphere/place { Place, Vector, place_of }
import ../sphere/regions { Edge }

// Returns closed lines, each of which ends at its first point and has the land on its left. The
// heights are measured from the sea, and none is 0.
pub fn trace_all(grid: Grid, heights: [Int]) -> List<List<Place>> {
  outlines = regions.outlines(grid, cell => if heights[cell] > 0 { some(true) } else { none })
  outlines.map(edges => (edges + [edges[0]]).map(edge => place_of(shore_on(grid, heights, edge))))
}

// Returns the direction in which the slope from a land cell down to a sea cell passes through sea
// level. Its length isn't 1.
pub fn shore_on(grid: Grid, heights: [Int], edge: Edge) -> Vector {
  (height, depth) = (F64(heights[edge.inside]), F64(-heights[edge.outside]))
  grid.centers[edge.inside] * depth + grid.centers[edge.outside] * height
}
