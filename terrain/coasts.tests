test "a coast runs east around land at the north pole, and west around a sea there" {
  grid = Grid.new(4)
  sign = each(1, -1)
  heights = grid.centers.map(center => if center.z > 0.999 { sign } else { -sign })
  [coast] = trace_all(grid, heights) else panic("expected one coastline")
  expect coast.size == 6 and coast[0] == coast[5]
  for at in 1..coast.size {
    eastward = (coast[at].longitude - coast[at - 1].longitude) * F64(sign)
    expect eastward.floor_mod(360.0).is_near(72.0, 1e-6)
  }
}

test "all land or all sea has no coast" {
  expect trace_all(Grid.new(1), List.filled(12, each(1, -1))).is_empty()
}
