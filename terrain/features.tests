import ../geology/crust { CrustKind }
import ../geology/plates
import ../geology/worlds { DrawnWorld }
import ../sphere/grid { Grid }
import ../sphere/place { point_at }

test "a trench is on the ocean's side and its range on the continent's, whichever is moving" {
  ocean_plate = each(0, 1)
  world = if ocean_plate == 0 {
    worlds.tipping(:ocean, :continent, 20)
  } else {
    worlds.tipping(:continent, :ocean, 20)
  }

  all = world.history.boundaries(world.grid, world.time)
  found = find_all(world)
  expect FeatureKind.all.all(kind => found.any(feature => feature.kind == kind))
  for feature in found {
    cause = all[feature.boundary]
    expect cause.motion == :colliding and cause.first_seen == 40 and cause.is_active()
    expect feature.cells.all(
      cell => (world.surface[cell].plate == ocean_plate) == (feature.kind == :trench)
    )
  }
}

test "two continents make a range and no trench" {
  found = find_all(worlds.tipping(:continent, :continent, 20))
  expect not found.is_empty() and found.all(feature => feature.kind == :range)
}

test "of two ocean floors, the lower plate number gets an arc and the other a trench" {
  world = worlds.tipping(:ocean, :ocean, 20)
  found = find_all(world)
  expect FeatureKind.all.all(kind => found.any(feature => feature.kind == kind))
  for feature in found {
    plate = if feature.kind == :range { 0 } else { 1 }
    expect feature.cells.all(cell => world.surface[cell].plate == plate)
  }

  for piece in world.surface {
    is_off_axis = world.grid.centers[piece.cell].x.abs() < 0.8
    if piece.plate == 0 { expect trench_at(world, piece.cell) is none }
    if piece.plate == 1 and is_off_axis { expect piece.crust.uplift is none }
  }
}

test "plates that only slide make no range or trench" {
  expect find_all(worlds.turning(90.0, each(:ocean, :continent), :continent, 3)).is_empty()
}

// Plate 0 is a band around the equator that stands still. Plate 1 runs into it from the north, and
// plate 2 from the south.
fn band_between_caps(band: CrustKind, caps: CrustKind) -> Drift {
  all_plates = [0.0, 50.0, 50.0].map(speed => plates.turning_about(point_at(0.0, 0.0), speed))
  var world = worlds.laid_out(Grid.new(16), all_plates, center => {
    if center.z > 0.5 { (1, caps) } else if center.z < -0.5 { (2, caps) } else { (0, band) }
  })

  for _ in 0..12 { world.step() }
  world
}

test "a plate that's hit from two sides names the right collision on each" {
  (band, caps) =
    each((CrustKind.continent, CrustKind.ocean), (:ocean, :continent), (:continent, :continent))
  world = band_between_caps(band, caps)
  all = world.history.boundaries(world.grid, world.time)
  var named = Set<(Int, Int)>()
  for feature in find_all(world) {
    cause = all[feature.boundary].plates
    for cell in feature.cells {
      expect cause == if world.grid.centers[cell].z > 0.0 { (0, 1) } else { (0, 2) }
      if world.surface[cell].plate == 0 { named.add(cause) }
    }
  }

  expect named.size == 2
}

test "a cell is in a range or a trench just if it's been moved by 1,000 m" (drawn: DrawnWorld) {
  var world = drawn.start()
  for _ in 0..15 { world.step() }
  var kinds = Map<Int, FeatureKind>()
  for feature in find_all(world) {
    for cell in feature.cells { kinds[cell] = feature.kind }
  }

  for cell, piece in world.surface {
    raised = piece.crust.uplift?.height else 0.0
    lowered = trench_at(world, cell)?.depth else 0.0
    expect (kinds.get(cell) == :range) == (raised - lowered >= 1000.0)
    expect (kinds.get(cell) == :trench) == (lowered - raised >= 1000.0)
  }
}

test "a range is rising just if one of its cells is beside its own collision, on a side that's raised" (
  drawn: DrawnWorld,
) {
  var world = drawn.start()
  for _ in 0..30 {
    world.step()
    for feature in find_all(world) {
      is_pushed = feature.cells.any(cell => {
        contact = world.margins.at(cell)?.contact else return false
        (side, other) = (world.surface[contact.edge.inside], world.surface[contact.edge.outside])
        world.history.number_of(contact.meeting) == feature.boundary
          and (side.crust.kind == :continent or not side.sinks_under(other))
      })

      expect feature.is_rising == (feature.kind == :range and is_pushed)
    }
  }
}
