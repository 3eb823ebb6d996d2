import ./sea

test "flattening the dry floor never turns a slope around" (drawn: List<i16>, wanted: u8) {
  ground = drawn.map(height => Int(height)).sorted_by(height => -height)
  var falling = sea.flood(ground, Int(wanted) % (ground.size + 1))
  flatten_dry_floor(edit falling, ground)
  expect falling.reversed().is_sorted()
}

test "dry floor shrinks to a sixteenth, and the shelves and what's above them keep their shape" {
  ground = [1000, -500, -2100, -3700, -3800]
  var flooded = sea.flood(ground, 4)
  flatten_dry_floor(edit flooded, ground)
  expect flooded == [1701, 201, 101, 1, -101]
}

test "dry floor is measured down from the shelves, and a part of a meter counts as a whole one" {
  ground = [-500, -501, -516, -517, -533]
  var flooded = sea.flood(ground, 5)
  flatten_dry_floor(edit flooded, ground)
  expect flooded == [4, 3, 3, 2, 1]
}
