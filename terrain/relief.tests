import math
import ../geology/crust { Crust, CrustKind, uplift_of }
import ../geology/worlds { DrawnWorld }
import ../sphere/place { point_at }

// Returns the heights at these latitudes, along one meridian.
fn profile(world: Drift, longitude: F64, latitudes: [F64]) -> List<Int> {
  var rng = random.new(1)
  all = heights(world, Texture.new(edit rng))
  latitudes.map(latitude => all[world.grid.nearest(point_at(latitude, longitude))])
}

test "an ocean runs into a continent through a trench and then a range" {
  world = worlds.tipping(:ocean, :continent, 20)
  [abyss, trench, range, plain] = profile(world, -90.0, [30.0, 4.0, 0.0, -30.0]) else panic("four")
  expect trench < abyss - 1000 and abyss < plain - 3000 and plain < range
}

test "the floor gets deeper away from a ridge" {
  world = worlds.tipping(:ocean, :ocean, 40)
  [old_floor, flank, ridge] = profile(world, 90.0, [-20.0, 8.0, 20.0]) else panic("three")
  expect old_floor < flank < ridge
}

test "hills travel with their plate" {
  // A fifth of a turn about the poles lays the grid on itself. At this speed, it takes ten steps.
  plate = plates.turning_about(point_at(90.0, 0.0), math.tau / 5.0 * place.radius_km / 20.0)
  var world = worlds.lone_plate(6, plate, _ => Crust { kind: :continent, formed: -100 })
  var rng = random.new(1)
  texture = Texture.new(edit rng)
  before = heights(world, texture)
  for _ in 0..10 { world.step() }
  after = heights(world, texture)
  expect after != before
  for cell, center in world.grid.centers {
    expect after[world.grid.nearest(plates.rotation(plate, 20).apply(center))] == before[cell]
  }
}

test "a continent that's raised 4,000 m stands about 3,600 m higher" {
  var rng = random.new(1)
  texture = Texture.new(edit rng)
  still = plates.turning_about(point_at(90.0, 0.0), 0.0)
  plain = Crust { kind: :continent, formed: -100 }
  [low, high] = [plain, Crust { ..plain, uplift: uplift_of(4000.0) }].map(crust => {
    world = worlds.lone_plate(16, still, _ => crust)
    F64(heights(world, texture).sum()) / F64(world.grid.size())
  }) else panic("two")

  expect 3400.0 <= high - low <= 3800.0
}

type Rise = Int where 1000 <= it <= 8500

test "any crust shows nine tenths of its rise, in peaks and passes, and only where it was raised" (
  plate_count: worlds.PlateCount,
  seed: Int,
  rise: Rise,
) {
  var rng = random.new(seed)
  texture = Texture.new(edit rng)
  world = DrawnWorld { resolution: 14, plate_count, seed }.start()
  kind = each(CrustKind.all)

  // This kind of crust is raised all over the north, whether or not there's a trench on it.
  is_north = world.grid.centers.map(center => center.z > 0.0)
  plain = world.surface.map(piece => {
    if is_north[piece.cell] { Crust { ..piece.crust, kind } } else { piece.crust }
  })

  lifted = List.filled_by(plain.size, cell => {
    if is_north[cell] { Crust { ..plain[cell], uplift: uplift_of(F64(rise)) } } else { plain[cell] }
  })

  low = heights(worlds.restarted(world, world.plates, plain), texture)
  high = heights(worlds.restarted(world, world.plates, lifted), texture)
  var shares = List<F64>()
  for cell, north in is_north {
    if world.grid.neighbors(cell).any(other => is_north[other] != north) { continue }
    gain = high[cell] - low[cell]
    if north { shares.push(F64(gain) / F64(rise)) } else { expect gain == 0 }
  }

  expect 0.85 <= shares.sum() / F64(shares.size) <= 0.95
  expect shares.all(share => share > 0.0)
  expect shares.count(share => 0.6 < share < 1.2) * 100 >= shares.size * 97
  expect shares.any(share => share < 0.75) and shares.any(share => share > 1.05)
}
