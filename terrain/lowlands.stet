// Flattens the ocean floor that the sea has left dry.

import ./relief { shelf_height }

// If there's less continent than the land that was asked for, the sea has to fall below the
// shelves, which would leave every continent as a plateau some km high. So the floor that's dry is
// flattened into lowlands. That makes ties, so it has to wait until the land has been chosen.
// `flooded` is `ground` as measured from the sea.
pub fn flatten_dry_floor(edit flooded: [Int], ground: [Int]) {
  // Land stays land, and the sea is left alone.
  claim every cell, before in old flooded {
    if before > 0 { flooded[cell] > 0 } else { flooded[cell] == before }
  }

  // No cell ends up above one that was higher.
  claim every high in 0..flooded.size {
    every low in 0..flooded.size {
      if (old flooded)[high] > (old flooded)[low] { flooded[high] >= flooded[low] }
    }
  }

  lowest_land = flooded.find(1) else return
  drop = shelf_height - ground[lowest_land]
  if drop <= 0 { return }
  for edit height in flooded { height = flattened(height, drop) }
}

// The sea is `drop` meters below the shelves, and that much of the land shrinks to a sixteenth.
fn flattened(height: Int, drop: Int) -> Int {
  below_shelf = (drop - (height - 1)).clamp(0, drop)
  height + below_shelf * 15 / 16 - drop * 15 / 16
}
