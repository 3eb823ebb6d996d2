// Sets the sea level so that an exact number of cells are land.

// In meters. The sea is put just this far below the lowest cell that stays dry.
pub const lowest_land_height = 1

// Returns the heights as measured from the sea, which leaves the highest `land_count` cells dry. Of
// cells that tie, those with lower numbers stay dry. Land is at least 1 and sea at most -1, so a
// height's sign always says which it is.
pub fn flood(heights: [Int], land_count: Size) -> List<Int> {
  require land_count <= heights.size
  claim result.size == heights.size
  claim result.count(height => height > 0) == land_count
  claim every height in result { height != 0 }
  claim every land in 0..heights.size {
    every sea in 0..heights.size {
      if result[land] > 0 and result[sea] < 0 {
        heights[land] > heights[sea] or (heights[land] == heights[sea] and land < sea)
      }
    }
  }

  // If there's any land, one of its cells has the least height that land can.
  claim land_count == 0 or result.has(lowest_land_height)

  // Flooding never flattens a slope or turns it around.
  claim every high in 0..heights.size {
    every low in 0..heights.size {
      if heights[high] > heights[low] { result[high] > result[low] }
    }
  }

  if heights.is_empty() { return [] }
  ranked = highest_first(heights)
  shore = heights[ranked[max(land_count - 1, 0)]]
  var flooded = List.filled(heights.size, -1)
  for rank, cell in ranked {
    invariant flooded.count(height => height > 0) == min(rank, land_count)
    invariant every later in rank..ranked.size { flooded[ranked[later]] == -1 }
    invariant every done in 0..rank {
      flooded[ranked[done]]
        == heights[ranked[done]] - shore + if done < land_count { lowest_land_height } else { -1 }
    }

    flooded[cell] = heights[cell] - shore + if rank < land_count { lowest_land_height } else { -1 }
  }

  flooded
}

// Returns the cells in order of falling height, and then of rising number.
fn highest_first(heights: [Int]) -> List<Int> {
  claim result.size == heights.size
  claim every cell in result { 0 <= cell < heights.size }
  claim every cell in 0..heights.size { result.has(cell) }
  claim every later in 0..result.size {
    every earlier in 0..later {
      heights[result[earlier]] > heights[result[later]]
        or (heights[result[earlier]] == heights[result[later]] and result[earlier] < result[later])
    }
  }

  var cells = List.filled_by(heights.size, cell => cell)
  cells.sort_with((a, b) => heights[a] > heights[b] or (heights[a] == heights[b] and a < b))
  cells
}
