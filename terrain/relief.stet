// Works out heights from the crust, in meters, before there's any sea.

import random
import ../geology/drift { Drift }
import ../geology/plates
import ../sphere/noise { Noise }
import ../sphere/place { km_between }
import ../sphere/regions
import ./trenches { trench_at }

// The widest hills are about 1,600 km across, and the widest peaks about 300 km.
const hill_frequency = 4.0
const hill_octaves = 6
const peak_frequency = 22.0
const peak_octaves = 4

// The most that hills can add or take away. They usually stay within two fifths of it.
const continent_hill_height = 1300.0
const floor_hill_height = 400.0

// A range shows this share of its uplift on average. Peaks add up to `peak_share` more, and passes
// take as much away.
const range_share = 0.9
const peak_share = 0.8

// A continent is a shelf at its edge, and rises inland. It gains about two thirds of `inland_rise`
// in the first `inland_rise_km`.
pub const shelf_height = -500
const inland_rise = 1000.0
const inland_rise_km = 400.0

// Floor is made high on a ridge and subsides as it cools. It has sunk by about three quarters of
// `greatest_subsidence` after `cooling_time` million years.
const ridge_height = -2500.0
const greatest_subsidence = 3400.0
const cooling_time = 100.0

// Floor loses this share of its depth at a continent's edge, and about a third as much at
// `offshore_slope_km` from there.
const offshore_slope_share = 0.85
const offshore_slope_km = 130.0

// The detail that the plates don't account for.
pub type Texture { hills: Noise, peaks: Noise }

pub fn Texture.new(edit rng: random.Rng) -> Texture {
  Texture {
    hills: Noise.new(edit rng, hill_frequency, hill_octaves),
    peaks: Noise.new(edit rng, peak_frequency, peak_octaves),
  }
}

pub fn heights(world: Drift, texture: Texture) -> List<Int> {
  turns_back = world.plates.map(plate => plates.rotation(plate, -world.time))
  edge_km = km_from_continent_edge(world)
  rough = List.filled_by(world.grid.size(), cell => {
    piece = world.surface[cell]

    // The texture is read where the crust started, so that it travels with its plate.
    start = turns_back[piece.plate].apply(world.grid.centers[cell])
    hills = texture.hills.at(start)
    age = world.time - piece.crust.formed
    base = match piece.crust.kind {
      :continent => continent_height(edge_km[cell]) + continent_hill_height * hills
      :ocean => floor_height(age, edge_km[cell]) + floor_hill_height * hills
    }

    uplift = piece.crust.uplift else return base
    base + uplift.height * (range_share + peak_share * texture.peaks.at(start))
  })

  List.filled_by(rough.size, cell => {
    // Sharing with the neighbors hides the steps where a sheet was rounded onto the cells.
    ring = world.grid.neighbors(cell)
    smooth = (rough[cell] + ring.sum(other => rough[other]) / F64(ring.size)) / 2.0
    depth = trench_at(world, cell)?.depth else 0.0
    (smooth - depth).round().to_int() else panic("heights are finite")
  })
}

fn continent_height(inland_km: F64) -> F64 {
  F64(shelf_height) + inland_rise * (1.0 - (-inland_km / inland_rise_km).exp())
}

fn floor_height(age: Int, offshore_km: F64) -> F64 {
  open_sea = ridge_height - greatest_subsidence * (F64(age).sqrt() / cooling_time.sqrt()).tanh()
  open_sea * (1.0 - offshore_slope_share * (-offshore_km / offshore_slope_km).exp())
}

// Returns how far each cell is from where continent meets ocean floor, or infinity if they never
// do.
fn km_from_continent_edge(world: Drift) -> List<F64> {
  grid = world.grid
  edge_cells = world.surface.filter_map(piece => {
    is_edge =
      grid.neighbors(piece.cell).any(other => world.surface[other].crust.kind != piece.crust.kind)
    if is_edge { some(Int(piece.cell)) } else { none }
  })

  reached = regions.spread(grid, edge_cells, (source, cell) => {
    km_between(grid.centers[edge_cells[source]], grid.centers[cell])
  })

  reached.map(reach => (reach?.distance else F64.infinity()) + grid.spacing_km() / 2.0)
}
