// The plates, the crust that they start with and the boundaries between them.

import tectonics { Planet, Settings }
import ../planet
import ../sphere/grid { Grid }
import ./geometry { is_at, sides_of }
import ./planets { Coarse, DrawnSettings, earthlike, make, start, usual }

test "a finer grid has much the same plates" {
  seed = each(1, 2, 3)
  var coarse = start(earthlike, seed), fine = start(Settings { ..earthlike, resolution: 24 }, seed)
  for _ in 0..20 {
    coarse.step()
    fine.step()
  }

  fine_grid = Grid.new(24)
  var agreed = 0
  for cell, center in Grid.new(earthlike.resolution).centers {
    agreed += Int(coarse.plate_of(cell) == fine.plate_of(fine_grid.nearest(center)))
  }

  expect agreed * 100 > coarse.cell_count() * 80
}

test "a plate is still listed when it has no cells left" {
  set_time_limit(120s)
  world = make(usual, 27)
  expect world.plates.size == 12
  for plate in 0..12 {
    expect world.cells.any(cell => cell.plate == plate) == (plate != 11)
  }
}

test "a lone plate has no boundary, range or trench" {
  world = make(Settings { ..usual, resolution: 24, plate_count: 1 }, 2)
  expect world.boundaries.is_empty() and world.features.is_empty()
}

test "continent starts at 1.4 times the share of land, and is older on the whole" (seed: Int) {
  expect_first_crust(seed)
}

test "a continent may have a corner that's as young as old floor" { expect_first_crust(-6_904_983) }

test "the active boundaries are between just the plates that touch" (
  resolution: Coarse,
  drawn: DrawnSettings,
) {
  expect_boundaries_where_plates_touch(drawn.planet(resolution))
}

test "a boundary has its first plate on the left" (resolution: Coarse, drawn: DrawnSettings) {
  expect_first_plates_on_the_left(drawn.planet(resolution))
}

test "a short bend in a sliding boundary can be a collision" {
  set_time_limit(120s)
  collision = try make(usual, 2).boundaries
    .first_where(boundary => boundary.plates == (1, 4) and boundary.motion == :colliding)
  line = try collision.lines.first_where(line => is_at(line[0], -21.64, -102.83))
  expect collision.is_active() and line.size == 4 and is_at(line[3], -21.04, -103.48)
}

fn expect_first_crust(seed: Int) {
  (land_share, continents) = each((0.0, 0), (0.1, 202), (0.5, 1010), (0.75, 1442))
  cells = make(Settings { ..earthlike, land_share }, seed, 0).cells
  expect cells.count(cell => cell.crust == :continent) == continents
  expect cells.all(cell => cell.crust == :continent or cell.age <= 180)
  expect cells.filter(cell => cell.crust == :continent).sum(cell => cell.age) >= 180 * continents
}

pub fn expect_boundaries_where_plates_touch(world: Planet) {
  var touching = Map<(Int, Int), Int>(), drawn = Map<(Int, Int), Int>()
  for number, cell in world.cells {
    for neighbor in world.neighbors(number) {
      other = world.cells[neighbor].plate
      if cell.plate < other { touching.increment((cell.plate, other)) }
    }
  }

  for boundary in world.boundaries.filter(each_one => each_one.is_active()) {
    drawn.get_or_insert(boundary.plates, 0) += boundary.lines.sum(line => line.size - 1)
  }

  expect drawn == touching
}

pub fn expect_first_plates_on_the_left(world: Planet) {
  // A third of the way from one cell's center to the next is well inside it.
  stride = 3.81 / F64(world.cells.size).sqrt() / 3.0
  for boundary in world.boundaries.filter(each_one => each_one.is_active()) {
    for (left, right) in boundary.lines.flat_map(line => sides_of(line, stride)) {
      expect planet.nearest_cell(world, left).plate == boundary.plates.0
      expect planet.nearest_cell(world, right).plate == boundary.plates.1
    }
  }
}
