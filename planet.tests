import random
import ./geology/worlds { DrawnWorld }
import ./sphere/place { Vector, km_between, random_point }

test "the highest ground is the land, even where it's flattened" {
  world = worlds.tipping(:continent, :ocean, 10)
  var rng = random.new(1)
  texture = Texture.new(edit rng)
  ground = relief.heights(world, texture)

  // The sort is stable, so cells that tie stay in the order of their numbers.
  ranked = List.filled_by(ground.size, cell => cell).sorted_by(cell => -ground[cell])
  for land_count in 0..=ground.size by 61 {
    cells = map_of(world, texture, land_count).cells
    for rank, cell in ranked { expect cells[cell].is_land() == (rank < land_count) }
  }
}

test "a cell's age counts from when its crust formed" {
  var rng = random.new(1)
  cells = map_of(worlds.tipping(:continent, :continent, 10), Texture.new(edit rng), 0).cells
  ages = cells.filter(cell => cell.crust == :ocean).map(cell => cell.age)
  expect ages.min() == 0 and ages.all(age => age < 20)
  expect cells.all(cell => cell.crust == :ocean or cell.age == 120)
}

// It has anything from no land to no sea.
fn drawn_planet(drawn: DrawnWorld, edit rng: random.Rng) -> Planet {
  world = drawn.start()
  map_of(world, Texture.new(edit rng), rng.below(world.grid.size() + 1))
}

test "a place samples as land just if the coastlines put it on land" (drawn: DrawnWorld) {
  var rng = random.new(drawn.seed)
  planet = drawn_planet(drawn, edit rng)
  water = planet.drainage()
  coasts = planet.coastlines.map(line => line.map(spot => point_at(spot.latitude, spot.longitude)))
  for _ in 0..100 {
    point = random_point(edit rng)
    Place { latitude, longitude } = place_of(point)

    // Each coastline on the way from a cell's center changes land to sea, or sea to land.
    start = planet.grid.nearest(point)
    crossed = coasts.sum(line => count_crossings(line, planet.grid.centers[start], point))
    is_land = planet.cells[start].is_land() == (crossed % 2 == 0)
    expect planet.sample(latitude, longitude).is_land() == is_land

    cell = planet.cell_at(latitude, longitude)
    expect water.flow_at(latitude, longitude) == water.flow_of(cell)
  }
}

// Counts the steps of a line that cross the shortest way between two points.
fn count_crossings(line: [Vector], from: Vector, to: Vector) -> Int {
  var count = 0
  for at in 1..line.size {
    (start, end) = (line[at - 1], line[at])
    is_this_side_of_globe = (start + end).dot(from + to) > 0.0
    if is_this_side_of_globe
        and separates(from, to, start, end)
        and separates(start, end, from, to) {
      count += 1
    }
  }

  count
}

// Says whether the great circle through two points runs between two others.
fn separates(from: Vector, to: Vector, one: Vector, other: Vector) -> Bool {
  (from.cross(to).dot(one) > 0.0) != (from.cross(to).dot(other) > 0.0)
}

test "a place's cell is the nearest of its kind, of the three around it" (drawn: DrawnWorld) {
  var rng = random.new(drawn.seed)
  planet = drawn_planet(drawn, edit rng)
  for _ in 0..200 {
    Place { latitude, longitude } = place_of(random_point(edit rng))
    expect planet.cell_at(latitude, longitude)
      == nearest_of_its_kind(planet, latitude, longitude)[0]
  }
}

// The grid is its own mirror image across each of these meridians, so they're full of ties.
test "of cells that are as near as each other, a place has the one with the lower number" {
  var rng = random.new(each(1, 2, 3)), ties = 0
  planet =
    drawn_planet(DrawnWorld { resolution: each(2, 7, 12), plate_count: 9, seed: 1 }, edit rng)
  for longitude in -180..=180 by 36 {
    for latitude in -90..=90 {
      tied = nearest_of_its_kind(planet, F64(latitude), F64(longitude))
      expect planet.cell_at(F64(latitude), F64(longitude)) == tied.min()
      ties += Int(tied.size > 1)
    }
  }

  expect ties > 50
}

// Of the three cells around a place, returns those that tie for the nearest that's land or sea as
// the place is.
fn nearest_of_its_kind(planet: Planet, latitude: F64, longitude: F64) -> List<Int> {
  point = point_at(latitude, longitude)
  is_land = planet.height_at(latitude, longitude) > 0.0
  around = planet.grid.triangle_around(point).map(((cell, _)) => cell)
  alike = around.filter(cell => planet.cells[cell].is_land() == is_land)
  alike.filter(cell => {
    km = km_between(planet.grid.centers[cell], point)
    alike.all(other => km < km_between(planet.grid.centers[other], point) + 1e-8)
  })
}

// Boundaries run halfway between cells' centers, even by a coast, where sampling may differ.
pub fn nearest_cell(planet: Planet, spot: Place) -> Cell {
  planet.cells[planet.grid.nearest(point_at(spot.latitude, spot.longitude))]
}
