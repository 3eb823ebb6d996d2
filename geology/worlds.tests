// Small worlds for tests.

import random
import ../sphere/grid { Grid }
import ../sphere/place { Vector, point_at }
import ./continents
import ./crust { Crust, CrustKind }
import ./drift { Drift }
import ./plates { Plate }

// A world whose crust is all 100 million years old. `ground_at` gives the plate and the kind of
// crust at each cell's center.
pub fn laid_out(
  take grid: Grid,
  all_plates: [Plate],
  ground_at: fn(Vector) -> (Int, CrustKind),
) -> Drift {
  ground = grid.centers.map(center => ground_at(center))
  owners = ground.map(((plate, _)) => plate)
  first_crust = ground.map(((_, kind)) => Crust { kind, formed: -100 })
  Drift.new(grid, all_plates, owners, first_crust)
}

// A world that's all one plate. `crust_on` gives each cell's crust.
pub fn lone_plate(resolution: grid.Resolution, plate: Plate, crust_on: fn(Int) -> Crust) -> Drift {
  cells = Grid.new(resolution)
  first_crust = List.filled_by(cells.size(), cell => crust_on(cell))
  Drift.new(cells, [plate], List.filled(first_crust.size, 0), first_crust)
}

// A new world whose plates have the same shapes as this one's, but these motions and this crust.
pub fn restarted(world: Drift, all_plates: [Plate], first_crust: [Crust]) -> Drift {
  Drift.new(world.grid.value, all_plates, world.surface.map(piece => Int(piece.plate)), first_crust)
}

// Plate 0 is the northern half of the globe, and plate 1 is the southern, which stands still. The
// north tips over at up to 50 km in a million years. It runs into the south at longitude -90, and
// pulls away from it at longitude 90.
pub fn tipping(north: CrustKind, south: CrustKind, steps: Size) -> Drift {
  turning(0.0, north, south, steps)
}

// The same, but the higher the north's pole is, the more it slides and the less it tips.
pub fn turning(pole_latitude: F64, north: CrustKind, south: CrustKind, steps: Size) -> Drift {
  pole = point_at(pole_latitude, 0.0)
  both = [plates.turning_about(pole, 50.0), plates.turning_about(pole, 0.0)]
  var world =
    laid_out(Grid.new(16), both, center => if center.z < 0.02 { (1, south) } else { (0, north) })
  for _ in 0..steps { world.step() }
  world
}

// A world of several plates, which each have both kinds of crust and meet in every way.
pub data DrawnWorld { resolution: Resolution, plate_count: PlateCount, seed: Int }

pub type Resolution = Int where 2 <= it <= 14
pub type PlateCount = Int where 2 <= it <= 20

pub fn DrawnWorld.start(self) -> Drift {
  var rng = random.new(@seed)
  grid = Grid.new(@resolution)
  owners = plates.divide(grid, @plate_count, edit rng)
  all_plates = List.filled_by(@plate_count, _ => plates.random_plate(edit rng))
  first_crust = continents.first_crust(grid, owners, @plate_count, 0.35, edit rng)
  Drift.new(grid, all_plates, owners, first_crust)
}
