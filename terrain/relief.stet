// Works out heights from the crust, in meters, before there's any sea.

import random
import ../geology/drift { Drift }
import ../geology/plates
import ../sphere/noise { Noise }
import ../sphere/place { km_between }
import ../sphere/regions
import ./trenches { trench_at }

// The detail that the plates don't account for.
pub type Texture { hills: Noise, peaks: Noise }

pub fn Texture.new(edit rng: random.Rng) -> Texture {
  Texture { hills: Noise.new(edit rng, 4.0, 6), peaks: Noise.new(edit rng, 22.0, 4) }
}

pub const shelf_height = -500

pub fn heights(world: Drift, texture: Texture) -> List<Int> {
  turns_back = world.plates.map(plate => plates.rotation(plate, -world.time))
  edge_km = km_from_continent_edge(world)
  rough = List.filled_by(world.grid.size(), cell => {
    piece = world.surface[cell]

    // The texture is read where the crust started, so that it travels with its plate.
    start = turns_back[piece.plate].apply(world.grid.centers[cell])
    hills = texture.hills.at(start)
    base = match piece.crust.kind {
      :continent => continent_height(edge_km[cell]) + 1300.0 * hills
      :ocean => floor_height(world.time - piece.crust.formed, edge_km[cell]) + 400.0 * hills
    }

    uplift = piece.crust.uplift else return base
    base + uplift.height * (0.9 + 0.8 * texture.peaks.at(start))
  })

  List.filled_by(rough.size, cell => {
    // Sharing with the neighbors hides the steps where a sheet was rounded onto the cells.
    ring = world.grid.neighbors(cell)
    smooth = (rough[cell] + ring.sum(other => rough[other]) / F64(ring.size)) / 2.0
    depth = trench_at(world, cell)?.depth else 0.0
    (smooth - depth).round().to_int() else panic("heights are finite")
  })
}

// A continent rises from a shelf at its edge.
fn continent_height(inland_km: F64) -> F64 {
  F64(shelf_height) + 1000.0 * (1.0 - (-inland_km / 400.0).exp())
}

// Floor is made high on a ridge and subsides as it cools. It also slopes up to a continent.
fn floor_height(age: Int, offshore_km: F64) -> F64 {
  open_sea = -2500.0 - 3400.0 * (F64(age).sqrt() / 10.0).tanh()
  open_sea * (1.0 - 0.85 * (-offshore_km / 130.0).exp())
}

// Returns how far each cell is from where continent meets ocean floor, or infinity if they never
// do.
fn km_from_continent_edge(world: Drift) -> List<F64> {
  grid = world.grid
  edge_cells = world.surface.filter_map(piece => {
    is_edge =
      grid.neighbors(piece.cell).any(other => world.surface[other].crust.kind != piece.crust.kind)
    if is_edge { some(Int(piece.cell)) } else { none }
  })

  reached = regions.spread(grid, edge_cells, (source, cell) => {
    km_between(grid.centers[edge_cells[source]], grid.centers[cell])
  })

  reached.map(reach => (reach?.distance else F64.infinity()) + grid.spacing_km() / 2.0)
}
