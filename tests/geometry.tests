// The tests' own geometry. It's kept apart from the package's, so that one slip can't change both.

import tectonics { Boundary, Place, Planet, Plate }
import ../sphere/place

pub fn point_of(spot: Place) -> place.Vector { place.point_at(spot.latitude, spot.longitude) }

// The latitude and longitude are the place's, to the nearest hundredth of a degree.
pub fn is_at(spot: Place, latitude: F64, longitude: F64) -> Bool {
  (spot.latitude - latitude).abs() <= 0.005 and (spot.longitude - longitude).abs() <= 0.005
}

pub fn km_over_ground(start: Place, end: Place) -> F64 {
  (from, to) = (point_of(start), point_of(end))
  from.cross(to).length().atan2(from.dot(to)) * 6371.0
}

pub fn spacing_km(world: Planet) -> F64 { 3.81 * 6371.0 / F64(world.cells.size).sqrt() }

pub fn has_line_within(boundary: Boundary, km: F64, spot: Place) -> Bool {
  boundary.lines.any(line => line.any(corner => km_over_ground(corner, spot) <= km))
}

// Returns the places that are this many radians to the left and right of each step along a line.
pub fn sides_of(line: [Place], radians: F64) -> List<(Place, Place)> {
  List.filled_by(line.size - 1, at => {
    (start, end) = (point_of(line[at]), point_of(line[at + 1]))
    (middle, left) = (place.on_globe(start + end), place.on_globe(start.cross(end)))
    (place.place_of(middle + left * radians), place.place_of(middle - left * radians))
  })
}

// This uses only what a user knows of a plate, and none of the code that turns one.
pub fn turned_back(spot: Place, plate: Plate, time: Int) -> Place {
  (point, pole) = (point_of(spot), point_of(plate.pole()))
  angle = -plate.speed() * F64(time) / 6371.0
  on_axis = pole * pole.dot(point)
  place.place_of(on_axis + (point - on_axis) * angle.cos() + pole.cross(point) * angle.sin())
}
