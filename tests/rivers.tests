// A planet's rivers.

import tectonics { InvalidArea }
import ./geometry { is_at }
import ./planets { make, usual }

test "the usual planet has 323 rivers, and its second greatest is the longest" {
  set_time_limit(120s)
  world = make(usual, 2)
  water = world.drainage()
  found = water.rivers(100_000.0)
  expect found.all.size == 323 and found.all.count(river => river.joins is none) == 220

  (first, second) = (found.all[0], found.all[1])
  expect first.cells.size == 41 and first.catchment == 792 and first.length.round() == 3207.0
  expect first.cells.count(cell => water.flow_of(cell)?.lake is not none) == 31
  expect is_at(world.cells[first.cells[0]].center, 31.81, -162.63)
  expect is_at(world.cells[first.cells[40]].center, 19.89, 173.86)
  expect first.line.size == 42 and is_at(first.line[41], 19.38, 173.58)
  expect world.coastlines.any(line => line.has(first.line[41]))
  expect second.catchment == 669 and second.length.round() == 3209.0
  expect second == found.all.max_by(river => river.length)
}

test "a branch ends at the center of the cell where it joins a greater river" {
  set_time_limit(120s)
  world = make(usual, 2)
  found = world.drainage().rivers(100_000.0)
  first = found.all[0]
  branch = found.all[try found.river_of(world.cell_at(19.81, -172.33))]
  expect is_at(branch.line[0], 19.81, -172.33) and branch.joins == 0
  expect branch.cells.size == 16 and branch.catchment == 288 and branch.length.round() == 1305.0
  meeting = world.cell_at(26.60, 179.23)
  expect first.cells.has(meeting) and branch.line.last() == world.cells[meeting].center
  expect is_at(world.cells[meeting].center, 26.60, 179.23)
}

test "a greater area makes fewer rivers, 0 takes in just the land, and less is refused" {
  set_time_limit(120s)
  world = make(usual, 2)
  water = world.drainage()
  expect water.rivers(1_000_000.0).all.size == 16 and water.rivers(5_000_000.0).all.is_empty()
  expect water.rivers(0.0).all.sum(river => river.cells.size) == 27_649
  expect water.rivers(-1.0) fails InvalidArea { .. }

  // This is a trench.
  expect water.rivers(0.0).river_of(world.cell_at(6.1, -6.6)) is none
}
