// Small terrains for tests.

import random
import ../sphere/grid { Grid, north_pole }

pub data Terrain { grid: Grid, heights: List<Int> }

// Rough ground with so few different heights that it's full of ties, flats and lakes. It has
// anything from no sea to little else.
pub data DrawnTerrain { resolution: Resolution, highest: Highest, sea: Sea, seed: Int }

pub type Resolution = Int where 1 <= it <= 5
pub type Highest = Int where 1 <= it <= 9

pub table Sea | share: F64 {
  dry         | 0.0
  puddles     | 0.02
  lagoons     | 0.15
  ocean       | 0.8
}

pub fn DrawnTerrain.terrain(self) -> Terrain {
  var rng = random.new(@seed)
  grid = Grid.new(@resolution)
  heights = List.filled_by(grid.size(), _ => {
    if rng.chance(@sea.share) { -1 - rng.below(3) } else { 1 + rng.below(@highest) }
  })

  Terrain { grid, heights }
}

// Rings of ground around the north pole, with one height for each step from it. The last height
// goes on to the south pole.
pub fn rings(profile: [Int]) -> Terrain {
  grid = Grid.new(4)
  var heights = List<Int?>.filled(grid.size(), none), ring: List<Int> = [north_pole]
  for height in profile {
    for cell in ring { heights[cell] = height }
    around = ring.flat_map(cell => grid.neighbors(cell).map(other => Int(other)))
    ring = Set.of(around.filter(cell => heights[cell] is none)).keys()
  }

  Terrain { grid, heights: heights.map(height => height else profile[profile.size - 1]) }
}
