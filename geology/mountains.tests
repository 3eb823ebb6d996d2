import ../sphere/place { point_at }
import ./crust { Crust, push_of, uplift_of }
import ./drift { Drift }
import ./worlds

fn uplift_at(world: Drift, latitude: F64, longitude: F64) -> F64 {
  world.surface[world.grid.nearest(point_at(latitude, longitude))].crust.uplift?.height else 0.0
}

test "a range rises over a sinking ocean, and not inland or where the plates part" {
  world = worlds.tipping(:ocean, :continent, 20)
  expect uplift_at(world, 0.0, -90.0) > 2000.0
  expect uplift_at(world, 5.0, -90.0) == 0.0 and uplift_at(world, -20.0, -90.0) == 0.0
  expect uplift_at(world, 0.0, 90.0) == 0.0
}

test "two continents both crumple" {
  world = worlds.tipping(:continent, :continent, 20)
  expect uplift_at(world, -14.0, -90.0) > 2000.0 and uplift_at(world, -19.0, -90.0) > 2000.0
}

// Returns a cell's uplift after one more step of erosion, and perhaps a push.
fn after_step(uplift: Uplift?, push: Push?) -> Uplift? {
  var worn = uplift
  wear_down(edit worn)
  after_push(worn, push else return worn)
}

test "a nudge from another plate doesn't take the credit for a range, but a harder push does" {
  range = Uplift { height: 4000.0, hardest: push_of(500.0, 1) }
  expect after_step(range, push_of(20.0, 2))?.hardest.against == 1
  expect after_step(range, push_of(600.0, 2))?.hardest.against == 2
}

test "of two pushes that tie, the earlier keeps the credit" {
  both = try after_step(uplift_of(500.0), push_of(500.0 * kept_each_step, 2))
  expect both.hardest == push_of(500.0 * kept_each_step, 1)
}

test "a range levels off while it's pushed, and wears away afterward" {
  var uplift: Uplift? = none
  for _ in 0..500 { uplift = after_step(uplift, push_of(2000.0, 1)) }
  expect 7000.0 < (try uplift).height < 8500.0
  for _ in 0..200 { uplift = after_step(uplift, none) }
  expect (try uplift).height < 50.0
}

test "a range halves in about 45 million years" {
  var uplift: Uplift? = uplift_of(4000.0)
  for _ in 0..44 / step_length { uplift = after_step(uplift, none) }
  expect (try after_step(uplift, none)).height < 2000.0 < (try uplift).height
}

// A step's push, if it has one, is from a plate with that step's number.
test "a range's cause is the hardest push, allowing for erosion since" (pushes: List<u8?>) {
  var uplift: Uplift? = none, left_of = List<(Int, F64)>()
  for step, push in pushes {
    uplift = after_step(uplift, push.map(height => push_of(F64(height), step)))
    for edit earlier in left_of { earlier.1 *= kept_each_step }
    if push is some(height) { left_of.push((step, F64(height))) }
    hardest = left_of.max_by(each_one => each_one.1).map(((from, left)) => push_of(left, from))
    expect uplift?.hardest == hardest
  }
}

test "all of a range halves twice in 92 million years, while its plate carries it" {
  range = Crust { kind: :continent, formed: 0, uplift: uplift_of(4000.0) }
  plate = plates.turning_about(point_at(20.0, 10.0), 50.0)
  var world = worlds.lone_plate(8, plate, _ => range)
  for _ in 0..46 { world.step() }
  for piece in world.surface { expect 950.0 < (try piece.crust.uplift).height < 1000.0 }
}
