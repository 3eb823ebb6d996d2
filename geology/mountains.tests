import ../sphere/place { point_at }
import ./drift { Drift }
import ./worlds

fn uplift_at(world: Drift, latitude: F64, longitude: F64) -> F64 {
  world.surface[world.grid.nearest(point_at(latitude, longitude))].crust.uplift?.height else 0.0
}

test "a range rises over a sinking ocean, and not inland or where the plates part" {
  world = worlds.tipping(:ocean, :continent, 20)
  expect uplift_at(world, 0.0, -90.0) > 2000.0
  expect uplift_at(world, 5.0, -90.0) == 0.0 and uplift_at(world, -20.0, -90.0) == 0.0
  expect uplift_at(world, 0.0, 90.0) == 0.0
}

test "two continents both crumple" {
  world = worlds.tipping(:continent, :continent, 20)
  expect uplift_at(world, -14.0, -90.0) > 2000.0 and uplift_at(world, -19.0, -90.0) > 2000.0
}

fn push_of(height: F64, against: Int) -> Uplift { Uplift { height, against, hardest_push: height } }

test "a nudge from another plate doesn't take the credit for a range, but a harder push does" {
  range = Uplift { height: 4000.0, against: 1, hardest_push: 500.0 }
  expect after_step(range, push_of(20.0, 2))?.against == 1
  expect after_step(range, push_of(600.0, 2))?.against == 2
}

test "a range levels off while it's pushed, and wears away afterward" {
  var uplift: Uplift? = none
  for _ in 0..500 { uplift = after_step(uplift, push_of(2000.0, 1)) }
  expect 7000.0 < (try uplift).height < 8500.0
  for _ in 0..200 { uplift = after_step(uplift, none) }
  expect (try uplift).height < 50.0
}
