// Points on the globe, as vectors for working with and as latitudes and longitudes for callers.

import random
import vectors { vec3 }

// The z axis points to the north pole, and the x axis to latitude 0, longitude 0. A point on the
// globe has a length of 1.
pub type Vector = vectors.Vec3<F64>

// In degrees. North and east are positive.
pub data Place { latitude: F64, longitude: F64 }

pub data InvalidPlace { latitude: F64, longitude: F64 }

InvalidPlace is Shown {
  fn text(self) -> Text {
    "latitude {@latitude}, longitude {@longitude} isn't on the globe"
  }
}

// Every planet is the size of the Earth.
pub const radius_km = 6371.0

// Any finite longitude is accepted, since it only goes around the globe again.
pub fn point_at(latitude: F64, longitude: F64) -> Vector fails InvalidPlace {
  claim succeeds == is_on_globe(latitude, longitude)

  if not (-90.0 <= latitude <= 90.0 and longitude.is_finite()) {
    fail InvalidPlace { latitude, longitude }
  }

  north = latitude.to_radians()
  east = longitude.floor_mod(360.0).to_radians()
  vec3(north.cos() * east.cos(), north.cos() * east.sin(), north.sin())
}

pub spec fn is_on_globe(latitude: F64, longitude: F64) -> Bool {
  -90.0 <= latitude <= 90.0 and longitude.is_finite()
}

pub fn place_of(point: Vector) -> Place {
  Place {
    latitude: point.z.atan2(point.x.hypot(point.y)).to_degrees(),
    longitude: point.y.atan2(point.x).to_degrees(),
  }
}

// Returns the point on the globe that lies in this direction from its center.
pub fn on_globe(direction: Vector) -> Vector { direction / direction.length() }

// Measures in a straight line, which is within 0.1% of the way over the ground up to 900 km.
pub fn km_between(a: Vector, b: Vector) -> F64 { (a - b).length() * radius_km }

// Measures along a great circle. Only the directions matter, so their lengths needn't be 1.
pub fn km_over_ground(a: Vector, b: Vector) -> F64 {
  a.cross(b).length().atan2(a.dot(b)) * radius_km
}

// Every part of the globe is equally likely.
pub fn random_point(edit rng: random.Rng) -> Vector {
  z = 2.0 * rng.float() - 1.0
  east = (360.0 * rng.float()).to_radians()
  from_axis = (1.0 - z * z).sqrt()
  vec3(from_axis * east.cos(), from_axis * east.sin(), z)
}
