test "a place comes back from its point" {
  latitude = each(-89.0, -30.5, 0.0, 72.0)
  longitude = each(-179.0, 0.0, 45.25, 179.0)
  place = place_of(point_at(latitude, longitude))
  expect place.latitude.is_near(latitude, 1e-9) and place.longitude.is_near(longitude, 1e-9)
}

test "longitudes wrap around" {
  expect point_at(10.0, each(-340.0, 380.0, 360_000_020.0)) == point_at(10.0, 20.0)
  expect point_at(10.0, 1e300).length().is_near(1.0, 1e-12)
}

test "a place that isn't on the globe is refused" {
  expect point_at(each(90.001, -91.0, F64.nan()), 0.0) fails InvalidPlace { .. }
  expect point_at(0.0, each(F64.infinity(), F64.nan())) fails InvalidPlace { .. }
}

expect km_between(point_at(0.0, 0.0), point_at(1.0, 0.0)).is_near(111.2, 0.1)
