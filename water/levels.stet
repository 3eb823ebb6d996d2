// Works out how high water has to rise on each cell before it can get to the sea.

import ../sphere/grid { Grid }

// If there's no sea, returns the lowest cell, which stands in for it.
pub fn stand_in(heights: [Int]) -> Int? {
  if heights.any(height => height <= 0) { none } else { heights.find_min_by(height => height) }
}

data Waiting { cell: Int, level: Int }

// Returns each cell's level, which is above 0 just on land that has to be drained. The sea's is its
// height, and a stand-in's is 0.
pub fn find_all(grid: Grid, heights: [Int]) -> List<Int> {
  var levels = copy heights
  if stand_in(heights) is some(lowest) { levels[lowest] = 0 }

  var is_reached = levels.map(level => level <= 0), frontier = Heap<Waiting>()
  for cell, level in levels {
    if is_reached[cell] and grid.neighbors(cell).any(other => not is_reached[other]) {
      frontier.push(Waiting { cell, level }, is_lower)
    }
  }

  // The sea floods the land from its lowest shore up, so it comes to each cell by the lowest way.
  while frontier.pop(is_lower) is some(shore) {
    for cell in grid.neighbors(shore.cell) {
      if replace(edit is_reached[cell], true) { continue }
      levels[cell] = max(levels[cell], shore.level)
      frontier.push(Waiting { cell, level: levels[cell] }, is_lower)
    }
  }

  levels
}

fn is_lower(a: Waiting, b: Waiting) -> Bool { a.level < b.level }
