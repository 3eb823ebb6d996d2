// Builds whole-globe terrain by moving rigid plates over a sphere of cells.
//
// The code is in layers, and each only imports those before it.
// - sphere/ has the grid of cells, and geometry on it.
// - geology/ moves the plates and their crust. Start at `Drift.step`.
// - terrain/ turns that crust into heights, coastlines, ranges and trenches.
// - water/ works out lakes and rivers from the heights. Start at `drainage.work_out`.
// - planet.stet puts those together as the map that a caller gets.

pub module

import random
import ./geology/boundaries
import ./geology/continents
import ./geology/crust
import ./geology/drift { Drift }
import ./geology/history
import ./geology/plates
import ./planet
import ./sphere/grid { Grid, check_cell }
import ./sphere/place
import ./terrain/features
import ./terrain/origins
import ./terrain/relief { Texture }
import ./water/drainage
import ./water/flows
import ./water/lakes
import ./water/rivers

pub type Planet = planet.Planet
pub type Cell = planet.Cell
pub type CrustKind = crust.CrustKind
pub type Plate = plates.Plate
pub type Boundary = history.Boundary
pub type Motion = boundaries.Motion
pub type Feature = features.Feature
pub type FeatureKind = features.FeatureKind
pub type Origin = origins.Origin
pub type Drainage = drainage.Drainage
pub type Flow = flows.Flow
pub type Lake = lakes.Lake
pub type Rivers = rivers.Rivers
pub type River = rivers.River
pub type InvalidArea = rivers.InvalidArea
pub type Diversion = drainage.Diversion
pub type InvalidDiversion = drainage.InvalidDiversion
pub type DiversionFault = drainage.DiversionFault
pub type Place = place.Place
pub type InvalidPlace = place.InvalidPlace
pub type InvalidCell = grid.InvalidCell

// Makes a planet by letting its plates drift for `steps` steps of two million years. It uses
// no port, such as the clock, so the same arguments always give the same planet.
pub fn generate(settings: Settings, edit rng: random.Rng, steps: Size = 40) -> Planet
    fails InvalidSettings uses nothing {
  claim succeeds == settings.is_valid()
  claim if succeeds { result.plates.size == settings.plate_count }
  claim if succeeds {
    result.cells.count(cell => cell.is_land()) == settings.land_count()
  }

  // It's a simulation's own map, so all that's claimed of those holds here too.
  claim if succeeds {
    Simulation.step.calls.size == steps and Simulation.planet returned result
  }

  var simulation = Simulation.new(settings, edit rng)
  for _ in 0..steps { simulation.step() }
  simulation.planet()
}

// Fails just if a drainage's `rivers` would, so that an area can be refused before a planet is
// made.
pub fn check_river_area(least_area: F64) fails InvalidArea {
  claim succeeds == (least_area >= 0.0 and least_area.is_finite())

  rivers.check_river_area(least_area)
}

pub data Settings {
  // The globe has 10 * resolution^2 + 2 cells, which are about 7,700 / resolution km apart.
  resolution: Int,
  // From 1 to the number of cells.
  plate_count: Int,
  // The share of the cells that are land, from 0 to 1.
  land_share: F64,
}

pub type InvalidSettings = resolution(Int) | plate_count(Int) | land_share(F64)

InvalidSettings is Shown {
  fn text(self) -> Text {
    match self {
      :resolution(given) => "the resolution has to be from 1 to {grid.max_resolution}, not {given}"
      :plate_count(given) => "the plate count has to be from 1 to the number of cells, not {given}"
      :land_share(given) => "the share of land has to be from 0 to 1, not {given}"
    }
  }
}

// Returns how many cells will be land: the share of them all, rounded to the nearest.
pub fn Settings.land_count(self) -> Size fails InvalidSettings {
  claim succeeds == @is_valid()
  claim if succeeds { result <= grid.cell_count(@resolution) }
  claim if succeeds {
    (F64(result) - @land_share * F64(10 * @resolution * @resolution + 2)).abs() <= 0.500_01
  }

  resolution = grid.Resolution.of(@resolution) else fail :resolution(@resolution)
  cell_count = grid.cell_count(resolution)
  if not 1 <= @plate_count <= cell_count { fail :plate_count(@plate_count) }
  if not 0.0 <= @land_share <= 1.0 { fail :land_share(@land_share) }
  (@land_share * F64(cell_count)).round().to_int(0, cell_count)
    else panic("a share is at most the whole")
}

pub spec fn Settings.is_valid(self) -> Bool {
  1 <= @resolution <= 20_724
    and 1 <= @plate_count <= 10 * @resolution * @resolution + 2
    and 0.0 <= @land_share <= 1.0
}

// A planet in the making, for a caller who wants to watch each step.
pub type Simulation { drift: Drift, texture: Texture, pub readonly land_count: Size }

pub fn Simulation.new(settings: Settings, edit rng: random.Rng) -> Simulation
    fails InvalidSettings {
  claim succeeds == settings.is_valid()
  claim if succeeds {
    result.plate_count() == settings.plate_count and result.land_count == settings.land_count()
  }

  land_count = settings.land_count()
  cells = Grid.new(settings.resolution)
  owners = plates.divide(cells, settings.plate_count, edit rng)
  all_plates = List.filled_by(settings.plate_count, _ => plates.random_plate(edit rng))
  first_crust =
    continents.first_crust(cells, owners, all_plates.size, settings.land_share, edit rng)
  Simulation {
    drift: Drift.new(cells, all_plates, owners, first_crust),
    texture: Texture.new(edit rng),
    land_count,
  }
}

// Moves the plates on by two million years.
pub fn Simulation.step(edit self) {
  claim Drift.step.calls.size == 1 and @drift.time == old @drift.time + 2
  claim @land_count == old @land_count
  claim @cell_count() == (old self).cell_count() and @plate_count() == (old self).plate_count()

  @drift.step()
}

// Maps the planet as it is now. The simulation can go on afterward.
pub fn Simulation.planet(self) -> Planet {
  claim result.cells.count(cell => cell.is_land()) == @land_count
  claim identical(result, planet.map_of(@drift, @texture, @land_count))
  claim result.ground == relief.heights(@drift, @texture)
  claim result.cells.size == @cell_count()
  claim every number, cell in result.cells { cell.plate == @plate_of(number) }

  planet.map_of(@drift, @texture, @land_count)
}

pub fn Simulation.cell_count(self) -> Size { @drift.grid.size() }

// It includes any plate that has sunk altogether, and so has no cells left.
pub fn Simulation.plate_count(self) -> Size { @drift.plates.size }

pub fn Simulation.plate_of(self, cell: Int) -> Int fails InvalidCell {
  claim never panics
  claim succeeds == (0 <= cell < @cell_count())
  claim if fails refusal { refusal.cell == cell }
  claim if succeeds { 0 <= result < @plate_count() }

  check_cell(cell, @cell_count())
  @drift.surface[cell].plate
}
