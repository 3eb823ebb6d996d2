// Works out how high water has to rise on each cell before it can get to the sea.

import ../sphere/grid { Grid }

// If there's no sea, returns the lowest cell, which stands in for it.
pub fn stand_in(heights: [Int]) -> Int? {
  claim (result is none) == (heights.is_empty() or any height in heights { height <= 0 })
  claim if result is some(lowest) {
    0 <= lowest < heights.size and every cell, height in heights {
      heights[lowest] < height or (heights[lowest] == height and lowest <= cell)
    }
  }

  if heights.any(height => height <= 0) { none } else { heights.find_min_by(height => height) }
}

data Waiting { cell: Int, level: Int }

// Returns each cell's level, which is above 0 just on land that has to be drained. The sea's is its
// height, and a stand-in's is 0.
pub fn find_all(grid: Grid, heights: [Int]) -> List<Int> {
  claim result.size == heights.size
  claim every cell, level in result {
    if stand_in(heights) == cell {
      level == 0
    } else if heights[cell] <= 0 {
      level == heights[cell]
    } else {
      level >= heights[cell]
    }
  }

  var levels = copy heights
  if stand_in(heights) is some(lowest) { levels[lowest] = 0 }

  var is_reached = levels.map(level => level <= 0), frontier = Heap<Waiting>()
  spec first_levels = levels
  for cell, level in levels {
    if is_reached[cell] and grid.neighbors(cell).any(other => not is_reached[other]) {
      frontier.push(Waiting { cell, level }, is_lower)
    }
  }

  // The sea floods the land from its lowest shore up, so it comes to each cell by the lowest way.
  while frontier.pop(is_lower) is some(shore) {
    invariant every other, first in first_levels {
      levels[other] >= first and if first <= 0 { is_reached[other] and levels[other] == first }
    }

    for cell in grid.neighbors(shore.cell) {
      invariant every other, first in first_levels {
        levels[other] >= first and if first <= 0 { is_reached[other] and levels[other] == first }
      }

      if replace(edit is_reached[cell], true) { continue }
      levels[cell] = max(levels[cell], shore.level)
      frontier.push(Waiting { cell, level: levels[cell] }, is_lower)
    }
  }

  levels
}

fn is_lower(a: Waiting, b: Waiting) -> Bool { a.level < b.level }
