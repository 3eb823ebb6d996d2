import random
import ../sphere/place { on_globe, point_at }

expect classify(10.0, 10.0) == :colliding and classify(-10.0, 10.0) == :parting
expect classify(3.4, 10.0) == :sliding and classify(3.5, 10.0) == :colliding
expect classify(0.0, 0.0) == :sliding

// Plate 0 is the northern half of the globe, and plate 1 stands still. The row of cells on the
// equator wavers by just over 0.01, and all of it goes to plate 1 so that the border is straight.
fn survey_hemispheres(grid: Grid, pole: Vector) -> List<Stretch> {
  both = [plates.turning_about(pole, 40.0), plates.turning_about(pole, 0.0)]
  survey(grid, both, grid.centers.map(center => Int(center.z < 0.02)))
}

test "a hemisphere that spins in place slides all the way around" {
  grid = Grid.new(each(4, 9, 24))
  [stretch] = survey_hemispheres(grid, point_at(90.0, 0.0)) else panic("expected one stretch")
  expect stretch.meeting == Meeting { plates: (0, 1), motion: :sliding }
  line = stretch.line(grid)
  expect line.all(place => place.latitude.abs() < 12.0)
  expect line[0].longitude.is_near(line[line.size - 1].longitude, 1e-9)
}

test "a hemisphere that tips over collides on one side and parts on the other" {
  grid = Grid.new(16)
  for stretch in survey_hemispheres(grid, point_at(0.0, 0.0)) {
    for contact in stretch.contacts {
      // Turning about the x axis takes the side where y is negative southward.
      y = grid.centers[contact.edge.inside].y
      expect contact.closing.is_near(-40.0 * y, 2.0)
      if y < -0.1 { expect stretch.meeting.motion == :colliding }
      if y > 0.1 { expect stretch.meeting.motion == :parting }
    }
  }
}

test "each edge between two plates is classified once" (seed: Int) {
  grid = Grid.new(3)
  var rng = random.new(seed), unseen = Set<Edge>()
  all_plates = List.filled_by(1 + rng.below(30), _ => plates.random_plate(edit rng))
  owners = List.filled_by(grid.size(), _ => rng.below(all_plates.size))
  for inside, plate in owners {
    for outside in grid.neighbors(inside) {
      if plate < owners[outside] { unseen.add(Edge { inside: u32(inside), outside }) }
    }
  }

  for stretch in survey(grid, all_plates, owners) {
    for contact in stretch.contacts {
      expect unseen.swap_remove(contact.edge)
      expect stretch.meeting.plates == (owners[contact.edge.inside], owners[contact.edge.outside])
    }
  }

  expect unseen.is_empty()
}

test "a border is in one stretch, wherever its plate's outline begins" {
  grid = Grid.new(6)
  still = List.filled(3, plates.turning_about(point_at(90.0, 0.0), 0.0))
  turn = F64(30 * each(0..12))
  owners = grid.centers.map(center => {
    ((place_of(center).longitude + turn).floor_mod(360.0) / 120.0).to_int_clamped(0, 2)
  })

  borders = survey(grid, still, owners).map(stretch => stretch.meeting.plates)
  expect borders.sorted() == [(0, 1), (0, 2), (1, 2)]
}

test "a plate that's inside another collides in front and parts behind" {
  grid = Grid.new(16)
  island = grid.nearest(point_at(0.0, 0.0))
  owners = List.filled_by(grid.size(), cell => Int(cell != island))
  eastward = [40.0, 0.0].map(speed => plates.turning_about(point_at(90.0, 0.0), speed))
  for contact in survey(grid, eastward, owners).flat_map(stretch => stretch.contacts) {
    east = (grid.centers[contact.edge.outside] - grid.centers[island]).normalize_or_zero().y
    if east > 0.45 { expect contact.meeting.motion == :colliding }
    if east < -0.45 { expect contact.meeting.motion == :parting }
  }
}

type Radius = Int where 0 <= it <= 6

test "the boundary of a round plate inside another faces outward" (radius: Radius, seed: Int) {
  expect_facing_outward(radius, 1, seed)
}

test "the boundary of a lone cell faces outward, whichever plates are around it" (seed: Int) {
  expect_facing_outward(0, each(2, 3), seed)
}

// A round plate, which may have any number, moves among others that stand still.
fn expect_facing_outward(radius: Radius, others: Int, seed: Int) {
  grid = Grid.new(12)
  var rng = random.new(seed)
  (round, middle) = (rng.below(others + 1), grid.centers[rng.below(grid.size())])
  owners = grid.centers.map(center => {
    is_inside = place.km_between(center, middle) < (F64(radius) + 0.5) * grid.spacing_km()
    if is_inside { round } else { (round + 1 + rng.below(others)) % (others + 1) }
  })

  pole = on_globe(middle.cross(place.random_point(edit rng)))
  var all_plates = List.filled(others + 1, plates.turning_about(pole, 0.0))
  all_plates[round] = plates.turning_about(pole, 40.0)
  for contact in survey(grid, all_plates, owners).flat_map(stretch => stretch.contacts) {
    Edge { inside, outside } = contact.edge
    if owners[inside] != round and owners[outside] != round { continue }
    spot = on_globe(grid.centers[inside] + grid.centers[outside])
    heading = on_globe(velocity(all_plates[round], spot))
    degrees_out = heading.dot(on_globe(middle.cross(spot).cross(spot))).asin().to_degrees()

    // Cells only make a rough circle, so this leaves 40 degrees to spare.
    if degrees_out.abs() > 40.0 { expect (contact.closing > 0.0) == (degrees_out > 0.0) }
    if degrees_out.abs() > 60.0 { expect contact.meeting.motion != :sliding }
  }
}

// NOTES.md gives these figures.
test "a direction is averaged over about 180 km each way, or three edges on a coarse grid" {
  (resolution, edges) = each((24, 3), (76, 3), (77, 4), (95, 4), (96, 5), (256, 13))
  grid = Grid.new(resolution)
  up = point_at(50.0, 20.0)
  border = regions.outlines(grid, cell => some(grid.centers[cell].dot(up) > 0.0))[0]
  expect smoothing_edges(grid, border) == edges

  reaches = List.filled_by(border.size - edges, at => {
    place.km_between(border[at].middle(grid), border[at + edges].middle(grid))
  })

  // Among hexagons, an edge gets from √3/4 to 1/2 of a spacing along, by the border's direction.
  km = reaches.sum() / F64(reaches.size)
  expect 0.433 < km / F64(edges) / grid.spacing_km() < 0.5
  if edges > 3 { expect 140.0 < km < 200.0 }
}
