import ../sphere/place { point_at }

test "each plate starts in one piece, even with as many plates as cells" {
  grid = Grid.new(4)
  plate_count = each(1, 2, 12, 161, 162)
  var rng = random.new(each(1..6))
  owners = divide(grid, plate_count, edit rng)
  pieces = regions.groups(grid, cell => some(owners[cell]))
  expect pieces.map(((plate, _)) => plate).sorted() == List.filled_by(plate_count, plate => plate)
}

test "a plate that turns about the north pole goes east" {
  plate = turning_about(point_at(90.0, 0.0), 50.0)
  start = point_at(0.0, 0.0)
  expect plate.pole().latitude.is_near(90.0, 1e-9) and plate.speed().is_near(50.0, 1e-9)
  expect (velocity(plate, start) - vec3(0.0, 50.0, 0.0)).length() < 1e-9

  // 1,000 km is 8.993 degrees.
  end = place_of(rotation(plate, 20).apply(start))
  expect end.latitude.is_near(0.0, 1e-9) and end.longitude.is_near(8.993, 0.001)
}

test "a plate reports the pole that it turns about" {
  pole = turning_about(point_at(-35.0, 120.0), 20.0).pole()
  expect pole.latitude.is_near(-35.0, 1e-9) and pole.longitude.is_near(120.0, 1e-9)
}

test "plates move at 1.5 to 5 cm a year" {
  var rng = random.new(1)
  cm_a_year = List.filled_by(1000, _ => random_plate(edit rng).speed() / 10.0)
  expect 1.5 <= (try cm_a_year.min()) < 1.6 and 4.9 < (try cm_a_year.max()) <= 5.0
}
