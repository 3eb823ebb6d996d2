expect flood([-4000, 300, 100, -20], 2) == [-4101, 201, 1, -121]

test "on a flat planet, the first cells are the land" {
  expect flood([7, 7, 7, 7, 7], 2) == [1, 1, -1, -1, -1]
}

test "a planet can be all sea or all land" {
  expect flood([5, 9], 0) == [-5, -1]
  expect flood([5, 9], 2) == [1, 5]
  expect flood([], 0).is_empty()
}

test "a cell is land if too few others outrank it" (levels: List<u8>, wanted: u8) {
  heights = levels.map(level => Int(level % 4))
  land_count = Int(wanted) % (heights.size + 1)
  for cell, flooded in flood(heights, land_count) {
    higher = heights.count(other => other > heights[cell])
    tied_before = heights[..cell].count(other => other == heights[cell])
    expect (flooded > 0) == (higher + tied_before < land_count)
  }
}
