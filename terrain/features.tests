import ../geology/worlds

test "a trench is on the ocean's side and its range on the continent's, whichever is moving" {
  ocean_plate = each(0, 1)
  world = if ocean_plate == 0 {
    worlds.tipping(:ocean, :continent, 20)
  } else {
    worlds.tipping(:continent, :ocean, 20)
  }

  all = world.history.boundaries(world.grid, world.time)
  found = find_all(world)
  expect FeatureKind.all.all(kind => found.any(feature => feature.kind == kind))
  for feature in found {
    cause = all[feature.boundary]
    expect cause.motion == :colliding and cause.first_seen == 40 and cause.is_active()
    expect feature.cells.all(
      cell => (world.surface[cell].plate == ocean_plate) == (feature.kind == :trench)
    )
  }
}

test "two continents make a range and no trench" {
  found = find_all(worlds.tipping(:continent, :continent, 20))
  expect not found.is_empty() and found.all(feature => feature.kind == :range)
}
