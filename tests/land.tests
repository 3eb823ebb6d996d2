// The land, its heights and its coastlines.

import tectonics { Planet, Settings }
import ./geometry { is_at, sides_of }
import ./planets { Coarse, DrawnSettings, earthlike, make, usual }

test "any planet has the land that was asked for, and likely heights and ages" (
  resolution: Coarse,
  drawn: DrawnSettings,
) {
  expect_likely_cells(drawn.planet(resolution), drawn.land_in_255)
}

test "the coarsest planet has twelve heights and two coastlines" {
  world = make(Settings { ..usual, resolution: 1 }, 2)
  expect world.cells.map(cell => cell.height)
    == [-4031, -3732, -3707, 1, -4417, -1761, -641, 2031, 450, 1941, -3029, -366]
  expect world.coastlines.size == 2
}

test "asking for a little more land can drown some" {
  set_time_limit(120s)
  (less, more) = (make(usual, 2).cells, make(Settings { ..usual, land_share: 0.31 }, 2).cells)
  drowned = List.filled_by(less.size, cell => less[cell].is_land() and not more[cell].is_land())
  expect more.count(cell => cell.is_land()) == 28_570
    and drowned.count(is_drowned => is_drowned) == 83
  expect is_at(less[3440].center, 40.71, 32.25)
  expect less[3440].height == 2243 and more[3440].height == -2485
}

test "most land is lowland, even where there's too little continent for it" {
  world = make(Settings { ..earthlike, land_share: each(0.3, 0.8, 1.0) }, 3, each(40, 150))
  land = world.cells.filter(cell => cell.is_land())
  expect land.count(cell => cell.height < 1500) > land.size / 2
}

test "coastlines are at sea level, and cross every step from land to sea" (
  resolution: Coarse,
  drawn: DrawnSettings,
) {
  expect_coasts_at_sea_level(drawn.planet(resolution))
}

test "a coastline is closed, and has the land on its left" (
  resolution: Coarse,
  drawn: DrawnSettings,
) {
  expect_land_on_the_left(drawn.planet(resolution))
}

pub fn expect_likely_cells(world: Planet, land_in_255: u8) {
  land = world.cells.count(cell => cell.is_land())
  expect (255 * land - Int(land_in_255) * world.cells.size).abs() <= 127
  expect world.cells.all(cell => 0 < cell.height.abs() < 25_000 and 0 <= cell.age < 4000)
}

pub fn expect_coasts_at_sea_level(world: Planet) {
  var shores = 0
  for number, cell in world.cells {
    if cell.is_land() {
      shores += world.neighbors(number).count(other => not world.cells[other].is_land())
    }
  }

  expect world.coastlines.sum(line => line.size - 1) == shores
  for line in world.coastlines {
    expect line.all(shore => world.height_at(shore.latitude, shore.longitude).abs() < 1e-6)
  }
}

pub fn expect_land_on_the_left(world: Planet) {
  for line in world.coastlines {
    expect line.first() == line.last()
    for (left, right) in sides_of(line, 1e-9) {
      expect world.height_at(left.latitude, left.longitude) > 0.0
      expect world.height_at(right.latitude, right.longitude) < 0.0
    }
  }
}
