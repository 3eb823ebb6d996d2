// Works out heights from the crust, in meters, before there's any sea.

import random
import ../geology/drift { Drift }
import ../geology/mountains { bell }
import ../geology/plates
import ../sphere/noise { Noise }
import ../sphere/place { km_between }
import ../sphere/regions { Edge }

// The detail that the plates don't account for.
pub type Texture { hills: Noise, peaks: Noise }

pub fn Texture.new(edit rng: random.Rng) -> Texture {
  Texture { hills: Noise.new(edit rng, 4.0, 6), peaks: Noise.new(edit rng, 22.0, 4) }
}

// The floor is pulled down by `depth` as it sinks under the plate `under`, which it meets at
// `edge`.
pub data Trench { depth: F64, under: Int, edge: Edge }

const shelf_height = -500

pub fn heights(world: Drift, texture: Texture) -> List<Int> {
  turns_back = world.plates.map(plate => plates.rotation(plate, -world.time))
  edge_km = km_from_continent_edge(world)
  rough = List.filled_by(world.grid.size(), cell => {
    piece = world.surface[cell]

    // The texture is read where the crust started, so that it travels with its plate.
    start = turns_back[piece.plate].apply(world.grid.centers[cell])
    hills = texture.hills.at(start)
    base = match piece.crust.kind {
      :continent => continent_height(edge_km[cell]) + 1300.0 * hills
      :ocean => floor_height(world.time - piece.crust.formed, edge_km[cell]) + 400.0 * hills
    }

    uplift = piece.crust.uplift else return base
    base + uplift.height * (0.9 + 0.8 * texture.peaks.at(start))
  })

  List.filled_by(rough.size, cell => {
    // Sharing with the neighbors hides the steps where a sheet was rounded onto the cells.
    ring = world.grid.neighbors(cell)
    smooth = (rough[cell] + ring.sum(other => rough[other]) / F64(ring.size)) / 2.0
    depth = trench_at(world, cell)?.depth else 0.0
    (smooth - depth).round().to_int() else panic("heights are finite")
  })
}

// If there's less continent than the land that was asked for, the sea has to fall below the
// shelves, which would leave every continent as a plateau some km high. So the floor that's dry is
// flattened into lowlands. That makes ties, so it has to wait until the land has been chosen.
// `flooded` is `ground` as measured from the sea.
pub fn flatten_dry_floor(edit flooded: [Int], ground: [Int]) {
  // Land stays land, and the sea is left alone.
  claim every cell, before in old flooded {
    if before > 0 { flooded[cell] > 0 } else { flooded[cell] == before }
  }

  // No cell ends up above one that was higher.
  claim every high in 0..flooded.size {
    every low in 0..flooded.size {
      if (old flooded)[high] > (old flooded)[low] { flooded[high] >= flooded[low] }
    }
  }

  lowest_land = flooded.find(1) else return
  drop = shelf_height - ground[lowest_land]
  if drop <= 0 { return }
  for edit height in flooded { height = flattened(height, drop) }
}

// The sea is `drop` meters below the shelves, and that much of the land shrinks to a sixteenth.
fn flattened(height: Int, drop: Int) -> Int {
  below_shelf = (drop - (height - 1)).clamp(0, drop)
  height + below_shelf * 15 / 16 - drop * 15 / 16
}

// A continent rises from a shelf at its edge.
fn continent_height(inland_km: F64) -> F64 {
  F64(shelf_height) + 1000.0 * (1.0 - (-inland_km / 400.0).exp())
}

// Floor is made high on a ridge and subsides as it cools. It also slopes up to a continent.
fn floor_height(age: Int, offshore_km: F64) -> F64 {
  open_sea = -2500.0 - 3400.0 * (F64(age).sqrt() / 10.0).tanh()
  open_sea * (1.0 - 0.85 * (-offshore_km / 130.0).exp())
}

// A trench only lasts while the floor is sinking, so it's found from the present boundaries.
pub fn trench_at(world: Drift, cell: Int) -> Trench? {
  claim if result is not none { world.surface[cell].crust.kind == :ocean }

  margin = try world.margins.at(cell)
  contact = margin.contact
  (side, other) = (world.surface[contact.edge.inside], world.surface[contact.edge.outside])
  is_floor = side.crust.kind == :ocean and world.surface[cell].crust.kind == :ocean
  if contact.meeting.motion != :colliding or not is_floor or not side.sinks_under(other) {
    return none
  }

  Trench {
    depth: 5000.0 * (contact.closing / 25.0).tanh() * bell(margin.km - 50.0, 90.0),
    under: other.plate,
    edge: contact.edge,
  }
}

// Returns how far each cell is from where continent meets ocean floor, or infinity if they never
// do.
fn km_from_continent_edge(world: Drift) -> List<F64> {
  grid = world.grid
  edge_cells = world.surface.filter_map(piece => {
    is_edge =
      grid.neighbors(piece.cell).any(other => world.surface[other].crust.kind != piece.crust.kind)
    if is_edge { some(Int(piece.cell)) } else { none }
  })

  reached = regions.spread(grid, edge_cells, (source, cell) => {
    km_between(grid.centers[edge_cells[source]], grid.centers[cell])
  })

  reached.map(reach => (reach?.distance else F64.infinity()) + grid.spacing_km() / 2.0)
}
