import random
import ../sphere/grid { north_pole }
import ../tests/refusals { refusal_of }
import ./terrains { DrawnTerrain }

fn course_of(water: Drainage, cell: Int) -> Int {
  water.flow_of(cell)?.drains_to else panic("expected land")
}

test "a number that isn't a cell's is refused, even if its low bits are a neighbor's" {
  water = drainage_of(terrains.rings([50, -100]))
  next = course_of(water, north_pole)
  bad = each(-1, water.cell_count(), next + (1 << 32), Int.min_value(), Int.max_value())
  for (cell, drains_to) in [(north_pole, bad), (bad, next)] {
    expect divert(water, [(cell, drains_to)]) fails e
      and e == InvalidDiversion { cell, drains_to, reason: :no_such_cell }
  }
}

test "a cell isn't its own neighbor, and a refusal says what was wrong" {
  water = drainage_of(terrains.rings([50, -100]))
  expect refusal_of(() => divert(water, [(0, 0)]))
    == "cell 0 can't be diverted to 0: they aren't neighbors"
}

test "water can be sent to a stand-in, but not from it" {
  water = drainage_of(terrains.rings([10, 50]))
  [a, b, ..] =
    water.grid.neighbors(north_pole).map(cell => Int(cell)) else panic("expected neighbors")
  expect divert(water, [(north_pole, a)]) fails InvalidDiversion { reason: :sea, .. }

  aside = divert(water, [(a, b)])
  expect aside.mouths == water.mouths.filter(mouth => mouth != a)
  expect_same(divert(aside, [(a, north_pole)]), water)
}

test "a lake can't leave by a second pass as low as its outlet, or be fed by its outlet" {
  water = drainage_of(terrains.rings([10, 50, 20, -100]))
  outlet = water.lakes[0].outlet
  pass = Int(try water.grid.neighbors(north_pole).first_where(cell => cell != outlet))
  expect divert(water, [(north_pole, pass)]) fails InvalidDiversion { reason: :leaves_lake, .. }
  expect divert(water, [(outlet, north_pole)]) fails InvalidDiversion { reason: :circle, .. }
  expect divert(water, [(pass, north_pole)]).flow_of(north_pole)?.catchment == 2
}

test "a stream on level ground can be turned around, but only by diverting both ends" {
  water = drainage_of(terrains.rings([50, 50, -100]))
  next = course_of(water, north_pole)
  other = Int(try water.grid.neighbors(north_pole).first_where(cell => cell != next))
  turned = divert(water, [(next, north_pole), (north_pole, other)])
  expect turned.flow_of(next)?.mouth == other

  // The pole has the lower number, but its course is as it was.
  expect divert(water, [(north_pole, next), (next, north_pole)]) fails e
    and e == InvalidDiversion { cell: next, drains_to: north_pole, reason: :circle }

  // An earlier diversion can make a cell's first course a circle.
  expect divert(turned, [(north_pole, next)]) fails InvalidDiversion {
    cell: 0,
    reason: :circle,
    ..,
  }
}

test "of several faults, the first is named, and a circle comes last" {
  water = drainage_of(terrains.rings([50, 50, -100]))
  [a, b, ..] =
    water.grid.neighbors(north_pole).map(cell => Int(cell)) else panic("expected neighbors")
  circle: List<(Int, Int)> = each([(a, b), (b, a)], [(b, a), (a, b)])
  expect divert(water, circle) fails e and e.cell == min(a, b) and e.reason == :circle
  expect divert(water, circle + [(a, b), (-1, a)]) fails e and e.cell == a and e.reason == :repeated
  expect divert(water, circle + [(b, b), (a, b)]) fails e
    and e.cell == b
    and e.reason == :not_a_neighbor
}

test "a list is refused just if it would break a rule, and is otherwise followed" (
  drawn: DrawnTerrain,
  seed: Int,
) {
  var rng = random.new(seed), water = drainage_of(drawn.terrain())
  for _ in 0..20 {
    pairs = draw_pairs(water, edit rng)
    var wanted = courses_of(water)
    for (cell, next) in pairs { wanted[cell] = next }

    after = divert(water, pairs) catch e {
      expect pairs.has((e.cell, e.drains_to)) and is_to_blame(water, pairs, wanted, e)
      expect divert(water, pairs.reversed()) fails InvalidDiversion { .. }
      continue
    }

    expect Set.of(pairs.map(pair => pair.0)).size == pairs.size
    expect courses_of(after) == wanted
    expect after.flows.map(flow => (flow?.level, flow?.lake))
      == water.flows.map(flow => (flow?.level, flow?.lake))
    expect after.lakes == water.lakes and after.stand_in == water.stand_in
    expect_rules(after, water.heights)
    expect_same(after, divert(water, pairs.reversed()))

    var passed = List.filled(wanted.size, 0)
    for source in 0..wanted.size {
      for cell in way_along(wanted, source) { passed[cell] += 1 }
    }

    expect after.flows.map(flow => flow?.catchment else 0) == passed
    water = after
  }
}

// Every pair is of neighbors. `wanted` has the courses that the list asks for.
fn is_to_blame(
  water: Drainage,
  pairs: [(Int, Int)],
  wanted: [Int?],
  refusal: InvalidDiversion,
) -> Bool {
  InvalidDiversion { cell, drains_to, reason } = refusal
  flow = water.flow_of(cell) else return reason == :sea
  match reason {
    :no_such_cell | :sea | :not_a_neighbor => false
    :uphill => water.flow_of(drains_to) is some(next) and next.level > flow.level
    :leaves_lake => water.lakes.any(lake => {
      lake.cells.has(cell) and not (lake.cells + [lake.outlet]).has(drains_to)
    })
    :repeated => pairs.count(pair => pair.0 == cell) > 1
    :circle => way_along(wanted, drains_to).has(cell) and drains_to != flow.drains_to
  }
}
