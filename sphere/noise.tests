import ./place { point_at }

test "noise varies smoothly all the way around the globe" {
  var rng = random.new(each(1, 2, 3))
  noise = Noise.new(edit rng, 3.0, 4)
  values = List.filled_by(3601, tenths => noise.at(point_at(20.0, F64(tenths) / 10.0)))
  expect values.any(value => value > 0.1) and values.any(value => value < -0.1)
  for at in 1..values.size {
    expect values[at].abs() <= 1.0 and values[at].is_near(values[at - 1], 0.03)
  }
}
