// The crust that a planet starts with.

import random
import ../sphere/grid { Grid }
import ../sphere/noise { Noise }
import ./crust { Crust }

// There's more continent than land, since collisions use some up and the shelves are under water.
const continent_per_land = 1.4

// Returns each cell's crust. `owners` has each cell's plate.
pub fn first_crust(
  grid: Grid,
  owners: [Int],
  plate_count: Size,
  land_share: F64,
  edit rng: random.Rng,
) -> List<Crust> {
  shape = Noise.new(edit rng, 1.7, 5)
  age = Noise.new(edit rng, 1.5, 2)

  // Some plates are mostly continent and some mostly ocean, as the Earth's are.
  leanings = List.filled_by(plate_count, _ => 0.2 * rng.float())
  buoyancy =
    List.filled_by(grid.size(), cell => shape.at(grid.centers[cell]) + leanings[owners[cell]])
  ocean_count =
    (F64(grid.size()) * (1.0 - continent_per_land * land_share)).to_int_clamped(0, grid.size())
  least_for_continent = buoyancy.sorted().get(ocean_count) else F64.infinity()

  List.filled_by(grid.size(), cell => {
    is_continent = buoyancy[cell] >= least_for_continent
    usual_age = if is_continent { 1800.0 } else { 90.0 }
    Crust {
      kind: if is_continent { :continent } else { :ocean },
      formed: (-usual_age * (1.0 + age.at(grid.centers[cell]))).to_int()
        else panic("noise is finite"),
    }
  })
}
