// A small world whose future is easy to work out by hand.

import ../sphere/grid { Grid }
import ../sphere/place { point_at }
import ./crust { Crust, CrustKind }
import ./drift { Drift }
import ./plates

// Plate 0 is the northern half of the globe, and plate 1 is the southern, which stands still. The
// north tips over at up to 50 km in a million years. It runs into the south at longitude -90, and
// pulls away from it at longitude 90.
pub fn tipping(north: CrustKind, south: CrustKind, steps: Size) -> Drift {
  grid = Grid.new(16)
  pole = point_at(0.0, 0.0)
  owners = grid.centers.map(center => Int(center.z < 0.02))
  first_crust = owners.map(plate => Crust { kind: [north, south][plate], formed: -100 })
  both = [plates.turning_about(pole, 50.0), plates.turning_about(pole, 0.0)]
  var world = Drift.new(grid, both, owners, first_crust)
  for _ in 0..steps { world.step() }
  world
}
