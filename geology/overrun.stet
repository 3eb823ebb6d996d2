// Finds the ocean floor that continents ride over in the course of a step. Comparing what comes to
// each cell at its end would miss some: on a fine grid a step can be wider than a continent, and on
// any grid, floor can travel a long way between the cells' centers.

import extra/space { Mat3 }
import ../sphere/grid { Grid }
import ../sphere/place { Vector, km_between }
import ./plates { Plate }
import ./sheet { Sheet }

// Returns the plate and the home of all floor that passes under a continent between these times.
pub fn find(
  grid: Grid,
  sheets: [Sheet],
  all_plates: [Plate],
  start: Int,
  end: Int,
) -> Set<(Int, Int)> {
  claim every floor in result {
    0 <= floor.0 < sheets.size and sheets[floor.0].get(floor.1)?.kind == :ocean
  }

  before = all_plates.map(plate => plates.rotation(plate, start))
  after = all_plates.map(plate => plates.rotation(plate, end))
  zones = zones_for(grid, all_plates, end - start)
  nearby = continents_near(zones, grid, sheets, before)
  var found = Set<(Int, Int)>()
  for plate, sheet in sheets {
    for home, crust in sheet {
      if crust.kind != :ocean { continue }
      (from, to) = (before[plate].apply(grid.centers[home]), after[plate].apply(grid.centers[home]))
      for other in nearby[zones.nearest(from)] {
        if other == plate { continue }
        (first, last) = (before[other].transpose().apply(from), after[other].transpose().apply(to))
        if crosses_continent(grid, sheets[other], first, last) { found.add((plate, home)) }
      }
    }
  }

  found
}

// Follows a path across a sheet, at most half a cell at a time.
fn crosses_continent(grid: Grid, sheet: Sheet, from: Vector, to: Vector) -> Bool {
  strides = 1 + (2.0 * km_between(from, to) / grid.spacing_km()).to_int_clamped()
  for stride in 1..=strides {
    home = grid.nearest(from + (to - from) * (F64(stride) / F64(strides)))
    if sheet.get(home)?.kind == :continent { return true }
  }

  false
}

// Returns a grid so coarse that, in this time, crust only meets crust from its own zone or the
// next.
fn zones_for(grid: Grid, all_plates: [Plate], time: Int) -> Grid {
  fastest = all_plates.map(plate => plate.speed()).max() else panic("there's a plate")
  reach_km = 2.0 * fastest * F64(time) + grid.spacing_km()
  Grid.new(max((least_side_km / reach_km).to_int_clamped(), 1))
}

// Cells that aren't neighbors are at least this far apart, divided by the resolution.
const least_side_km = 2600.0

// Returns the plates that have continent in each zone, or in one next to it.
fn continents_near(
  zones: Grid,
  grid: Grid,
  sheets: [Sheet],
  turns: [Mat3<F64>],
) -> List<List<Int>> {
  var nearby = List<List<Int>>.filled(zones.size(), [])
  for plate, sheet in sheets {
    var held = Set<Int>()
    for home, crust in sheet {
      if crust.kind == :continent {
        held.add(zones.nearest(turns[plate].apply(grid.centers[home])))
      }
    }

    for zone in held.keys() { held.extend(zones.neighbors(zone).map(next => Int(next))) }
    for zone in held { nearby[zone].push(plate) }
  }

  nearby
}
