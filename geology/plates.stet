// The plates' first shapes, and how they move.

import random
import vectors { vec3 }
import extra/space { Mat3, Quat }
import ../sphere/grid { Grid }
import ../sphere/noise { Noise }
import ../sphere/place { Place, Vector, place_of, radius_km, random_point }
import ../sphere/regions

// The plates move in steps of this many million years. A step is as long at every resolution, so a
// finer grid tells the same story.
pub const step_length = 2

// A plate turns steadily about its own axis. `spin` points along that axis, and its length is in
// radians per million years.
pub type Plate { spin: Vector }

// The plate turns counterclockwise as seen from above `pole`.
pub fn turning_about(pole: Vector, speed: F64) -> Plate {
  Plate { spin: pole * (speed / radius_km) }
}

// The speeds are like those of the Earth's plates, 1.5 to 5 cm a year.
pub fn random_plate(edit rng: random.Rng) -> Plate {
  pole = random_point(edit rng)
  turning_about(pole, 15.0 + 35.0 * rng.float())
}

// Where the plate's axis leaves the globe. Seen from above there, it turns counterclockwise.
pub fn Plate.pole(self) -> Place { place_of(@spin) }

// In km per million years, a quarter of the way around the globe from the pole, where it's
// greatest.
pub fn Plate.speed(self) -> F64 { @spin.length() * radius_km }

// In km per million years.
pub fn velocity(plate: Plate, point: Vector) -> Vector { plate.spin.cross(point) * radius_km }

// How far the plate turns in this many million years.
pub fn rotation(plate: Plate, time: Int) -> Mat3<F64> {
  Mat3.from_quat(Quat.from_rotation_vector(plate.spin * F64(time)))
}

// Returns each cell's plate. Every plate is in one piece, and has at least one cell.
pub fn divide(grid: Grid, plate_count: Int, edit rng: random.Rng) -> List<Int> {
  require 1 <= plate_count <= grid.size()
  claim result.size == grid.size() and every plate in result { 0 <= plate < plate_count }

  // Distances are measured on a dented globe, so that the borders wander.
  dents = List.filled_by(3, _ => Noise.new(edit rng, 1.8, 5))
  dented =
    grid.centers.map(at => at + vec3(dents[0].at(at), dents[1].at(at), dents[2].at(at)) * 0.5)
  seeds = distinct_cells(grid, plate_count, edit rng)
  growth_rates = List.filled_by(plate_count, _ => 1.0 + 0.5 * rng.float())
  reached = regions.spread(grid, seeds, (plate, cell) => {
    (dented[cell] - dented[seeds[plate]]).length() / growth_rates[plate]
  })

  reached.map(reach => reach?.source else panic("the grid is connected"))
}

// It draws places and not cell numbers, so that each resolution gets much the same plates.
fn distinct_cells(grid: Grid, count: Size, edit rng: random.Rng) -> List<Int> {
  require count <= grid.size()
  claim result.size == count

  var cells = List<Int>(), is_taken = List.filled(grid.size(), false)
  for _ in 0..count {
    var cell = grid.nearest(random_point(edit rng))
    while is_taken[cell] { cell = (cell + 1) % grid.size() }
    is_taken[cell] = true
    cells.push(cell)
  }

  cells
}
