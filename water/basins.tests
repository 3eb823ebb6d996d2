import random

test "a catchment counts the cells whose water passes, and a mouth is the last of those" (
  seed: Int,
) {
  // Water runs to any neighbor that's lower on some rough ground, and the pits are the sea.
  var rng = random.new(seed)
  grid = Grid.new(4)
  ground = grid.centers.map(center => center.z + 0.6 * rng.float())
  courses = List.filled_by(grid.size(), cell => {
    lower = grid.neighbors(cell).filter(other => ground[other] < ground[cell])
    rng.choice(lower).map(other => Int(other))
  })

  found = find_all(grid, courses)
  var passed = List.filled(grid.size(), 0)
  for source in 0..grid.size() {
    var cell = source, last = source
    while courses[cell] is some(next) {
      passed[cell] += 1
      (last, cell) = (cell, next)
    }

    expect found.mouths[source] == last
  }

  expect found.catchments == passed.map(count => max(count, 1))
  expect found.list_mouths(courses) == List
    .filled_by(grid.size(), cell => cell)
    .filter(cell => courses[cell] is some(next) and courses[next] is none)
}
