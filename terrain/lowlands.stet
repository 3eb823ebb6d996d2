// Flattens the ocean floor that the sea has left dry.

import ./relief { shelf_height }
import ./sea { lowest_land_height }

// Dry floor keeps one meter of height in this many.
const flattening = 16

// If there's less continent than the land that was asked for, the sea has to fall below the
// shelves, which would leave every continent as a plateau some km high. So the floor that's dry is
// flattened into lowlands. That makes ties, so it has to wait until the land has been chosen.
// `flooded` is `ground` as measured from the sea.
pub fn flatten_dry_floor(edit flooded: [Int], ground: [Int]) {
  // Land stays land, and the sea is left alone.
  claim every cell, before in old flooded {
    if before > 0 { flooded[cell] > 0 } else { flooded[cell] == before }
  }

  // No cell ends up above one that was higher.
  claim every high in 0..flooded.size {
    every low in 0..flooded.size {
      if (old flooded)[high] > (old flooded)[low] { flooded[high] >= flooded[low] }
    }
  }

  // `sea.flood` gives its lowest land this height, so only a planet with no land has no such cell.
  lowest_land = flooded.find(lowest_land_height) else return
  floor_rise = shelf_height - ground[lowest_land]
  if floor_rise <= 0 { return }
  for edit height in flooded { height = flattened(height, floor_rise) }
}

// The dry floor rises by `floor_rise` meters from the lowest land to the shelves. That rise
// shrinks, so the shelves come down, and all that's above them comes down as far.
fn flattened(height: Int, floor_rise: Int) -> Int {
  if height < lowest_land_height { return height }
  above_shelf = height - (lowest_land_height + floor_rise)
  lowered_shelf = lowest_land_height + shrunk(floor_rise)
  if above_shelf >= 0 { lowered_shelf + above_shelf } else { lowered_shelf - shrunk(-above_shelf) }
}

fn shrunk(meters: Int) -> Int { meters.ceil_div(flattening) }
