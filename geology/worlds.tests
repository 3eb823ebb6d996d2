// Small worlds for tests.

import random
import ../sphere/grid { Grid }
import ../sphere/place { point_at }
import ./continents
import ./crust { Crust, CrustKind }
import ./drift { Drift }
import ./plates

// Plate 0 is the northern half of the globe, and plate 1 is the southern, which stands still. The
// north tips over at up to 50 km in a million years. It runs into the south at longitude -90, and
// pulls away from it at longitude 90.
pub fn tipping(north: CrustKind, south: CrustKind, steps: Size) -> Drift {
  turning(0.0, north, south, steps)
}

// The same, but the higher the north's pole is, the more it slides and the less it tips.
pub fn turning(pole_latitude: F64, north: CrustKind, south: CrustKind, steps: Size) -> Drift {
  grid = Grid.new(16)
  pole = point_at(pole_latitude, 0.0)
  owners = grid.centers.map(center => Int(center.z < 0.02))
  first_crust = owners.map(plate => Crust { kind: [north, south][plate], formed: -100 })
  both = [plates.turning_about(pole, 50.0), plates.turning_about(pole, 0.0)]
  var world = Drift.new(grid, both, owners, first_crust)
  for _ in 0..steps { world.step() }
  world
}

// A world of several plates, which each have both kinds of crust and meet in every way.
pub data DrawnWorld { resolution: Resolution, plate_count: PlateCount, seed: Int }

pub type Resolution = Int where 2 <= it <= 14
pub type PlateCount = Int where 2 <= it <= 20

pub fn DrawnWorld.start(self) -> Drift {
  var rng = random.new(@seed)
  grid = Grid.new(@resolution)
  owners = plates.divide(grid, @plate_count, edit rng)
  all_plates = List.filled_by(@plate_count, _ => plates.random_plate(edit rng))
  first_crust = continents.first_crust(grid, owners, @plate_count, 0.35, edit rng)
  Drift.new(grid, all_plates, owners, first_crust)
}
