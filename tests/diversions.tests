// Diverting a planet's rivers.

import tectonics { Diversion, DiversionFault, River }
import ../water/drainage { divert }
import ./geometry { is_at }
import ./planets { make, usual }
import ./refusals { refusal_of }

test "a river can be sent to another mouth, another bay or another way through a lake" {
  set_time_limit(120s)
  plain = make(usual, 2).drainage()

  moved = plain.diverted([Diversion { cell: 42_968, drains_to: 42_920 }])
  found = moved.rivers(100_000.0)
  first = found.all[0]
  expect first.cells.size == 42 and first.catchment == 796 and first.length.round() == 3227.0
  expect last_cell(first) == 42_919 and is_at(try first.line.last(), 19.82, 173.08)
  expect moved.flow_at(26.60, -167.32)?.mouth == 42_919
  expect moved.mouths.has(42_967) and moved.flow_of(42_967)?.catchment == 4
  expect found.river_of(42_967) is none and plain.flow_of(42_967)?.catchment == 792

  before = plain.rivers(100_000.0)
  after = divert(plain, [(24_294, 24_252)]).rivers(100_000.0)
  to_bay = after.all[try after.river_of(24_294)]
  expect to_bay.cells == before.all[try before.river_of(24_294)].cells
  expect to_bay.cells.size == 26 and to_bay.catchment == 504 and to_bay.length.round() == 2070.0
  expect is_at(try to_bay.line.last(), 12.41, 93.80)

  in_lake = divert(plain, [(44_080, 44_014)])
  expect plain.flow_of(44_014)?.catchment == 11 and in_lake.flow_of(44_014)?.catchment == 58
  expect plain.flow_of(44_013)?.catchment == 48 and in_lake.flow_of(44_013)?.catchment == 1
  expect in_lake.rivers(100_000.0).all.size == 322 and in_lake.lakes == plain.lakes

  drainage.expect_same(plain.diverted([]), plain)
  drainage.expect_same(divert(plain, [(44_080, 44_013)]), plain)
}

test "a river can be sent into another, and then diverted again" {
  set_time_limit(120s)
  plain = make(usual, 2).drainage()
  before = plain.rivers(100_000.0)
  expect before.all[1].cells[0] == 45_522
  expect before.all[try before.river_of(46_145)].joins is none

  joined = divert(plain, [(47_245, 47_287)])
  found = joined.rivers(100_000.0)
  (first, branch) = (found.all[0], found.all[try found.river_of(46_145)])
  expect first.cells[0] == 45_522 and last_cell(first) == 47_376
  expect first.cells.size == 42 and first.catchment == 909 and first.length.round() == 3257.0
  expect branch.cells[0] == 46_145 and last_cell(branch) == 47_286 and branch.joins == 0
  expect branch.cells.size == 20 and branch.catchment == 228
  expect found.all.size == 323 and found.all.count(river => river.joins is none) == 219

  both = divert(plain, [(47_245, 47_287), (47_331, 47_332)])
  longer = both.rivers(100_000.0).all[0]
  expect longer.cells.size == 42 and longer.catchment == 907 and longer.length.round() == 3294.0
  expect last_cell(longer) == 47_332 and both.flow_of(47_376)?.catchment == 4
  drainage.expect_same(divert(plain, [(47_331, 47_332), (47_245, 47_287)]), both)
  drainage.expect_same(divert(joined, [(47_331, 47_332)]), both)

  inland = divert(plain, [(47_332, 47_376)])
  expect inland.mouths.size == 4460 and not inland.mouths.has(47_332)
  expect inland.flow_of(47_376)?.catchment == 911
  drainage.expect_same(divert(inland, [(47_332, 47_377)]), plain)
}

test "a refusal names the diversion that's at fault" {
  set_time_limit(120s)
  plain = make(usual, 2).drainage()
  refusals: List<(List<(Int, Int)>, Int, DiversionFault)> = [
    ([(92_162, 0)], 92_162, :no_such_cell),
    ([(42_968, -1)], 42_968, :no_such_cell),
    ([(83_776, 83_777)], 83_776, :sea),
    ([(42_968, 42_919)], 42_968, :not_a_neighbor),
    ([(42_968, 42_920), (42_968, 42_920)], 42_968, :repeated),
    ([(47_245, 47_287), (42_968, 42_919)], 42_968, :not_a_neighbor),
  ]

  for (pairs, cell, reason) in refusals {
    expect divert(plain, pairs) fails e and e.cell == cell and e.reason == reason
  }
}

test "a refusal says that water can't rise by a meter, leave a lake or go back into it" {
  set_time_limit(120s)
  plain = make(usual, 2).drainage()

  expect (try plain.flow_of(43_072)).level == (try plain.flow_of(43_071)).level + 1
  expect refusal_of(() => divert(plain, [(43_071, 43_072)]))
    == "cell 43071 can't be diverted to 43072: the water's level would rise"

  expect plain.lakes[try plain.flow_of(2361)?.lake].outlet == 2292
  expect refusal_of(() => divert(plain, [(2361, 2360)]))
    == "cell 2361 can't be diverted to 2360: water can only leave a lake by its outlet"
  expect refusal_of(() => divert(plain, [(2292, 2361)]))
    == "cell 2292 can't be diverted to 2361: the water would run in a circle"
}

fn last_cell(river: River) -> Int { river.cells[river.cells.size - 1] }
