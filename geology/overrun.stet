// Finds the ocean floor that continents ride over in the course of a step. Comparing what comes to
// each cell at its end would miss some: on a fine grid a step can be wider than a continent, and on
// any grid, floor can travel a long way between the cells' centers.

import extra/space { Mat3 }
import ../sphere/grid { Grid }
import ../sphere/place { Vector, km_between }
import ./plates { Plate }
import ./sheet { Sheet }

// Only floor that starts within `km` of `center` can meet this plate's continent.
data Threat { plate: Int, center: Vector, km: F64 }

// On a grid of resolution n, no side of any cell is shorter than this many km divided by n. Two
// cells that aren't neighbors have at least the length of one side between them.
const least_side_km = 2600.0

// Returns the plate and the home of all floor that passes under a continent between these times.
pub fn find(
  grid: Grid,
  sheets: [Sheet],
  all_plates: [Plate],
  start: Int,
  end: Int,
) -> Set<(Int, Int)> {
  claim every floor in result {
    0 <= floor.0 < sheets.size and sheets[floor.0].get(floor.1)?.kind == :ocean
  }

  before = all_plates.map(plate => plates.rotation(plate, start))
  after = all_plates.map(plate => plates.rotation(plate, end))
  fastest = all_plates.map(plate => plate.speed()).max() else panic("there's a plate")
  reach_km = 2.0 * fastest * F64(end - start) + grid.spacing_km()

  // Zones are the cells of a grid so coarse that each side is at least `reach_km` long, or else of
  // the coarsest. So crust only meets crust from its own zone or the next.
  zones = Grid.new(max((least_side_km / reach_km).to_int_clamped(), 1))
  threats = threats_by_zone(zones, grid, sheets, before, reach_km)
  var found = Set<(Int, Int)>()
  for plate, sheet in sheets {
    for home, crust in sheet {
      if crust.kind != :ocean { continue }
      (from, to) = (before[plate].apply(grid.centers[home]), after[plate].apply(grid.centers[home]))
      for threat in threats[zones.nearest(from)] {
        other = threat.plate
        if other == plate or km_between(from, threat.center) > threat.km { continue }
        (first, last) = (before[other].transpose().apply(from), after[other].transpose().apply(to))
        if crosses_continent(grid, sheets[other], first, last) {
          found.add((plate, home))
          break
        }
      }
    }
  }

  found
}

// Follows a path across a sheet, at most half a cell at a time.
fn crosses_continent(grid: Grid, sheet: Sheet, from: Vector, to: Vector) -> Bool {
  strides = 1 + (2.0 * km_between(from, to) / grid.spacing_km()).to_int_clamped()
  for stride in 1..=strides {
    home = grid.nearest(from + (to - from) * (F64(stride) / F64(strides)))
    if sheet.get(home)?.kind == :continent { return true }
  }

  false
}

// Lists the plates that have continent in each zone, or in one next to it.
fn threats_by_zone(
  zones: Grid,
  grid: Grid,
  sheets: [Sheet],
  turns: [Mat3<F64>],
  reach_km: F64,
) -> List<List<Threat>> {
  var threats = List<List<Threat>>.filled(zones.size(), [])
  for plate, sheet in sheets {
    spots = sheet.filter_map((home, crust) => {
      if crust.kind == :continent { some(turns[plate].apply(grid.centers[home])) } else { none }
    })

    radius_km = spots.map(spot => km_between(spots[0], spot)).max() else continue
    var held = Set.of(spots.map(spot => zones.nearest(spot)))
    for zone in held.keys() { held.extend(zones.neighbors(zone).map(next => Int(next))) }
    for zone in held {
      threats[zone].push(Threat { plate, center: spots[0], km: radius_km + reach_km })
    }
  }

  threats
}
