import random
import ./place { km_between, random_point }

// On every grid.
pub const north_pole = 0

test "there are twelve pentagons, and the other cells are hexagons" {
  resolution = each(1, 2, 3, 7, 16)
  grid = Grid.new(resolution)
  sides = List.filled_by(grid.size(), cell => grid.neighbors(cell).size)
  expect grid.size() == cell_count(resolution)
  expect sides.count(n => n == 5) == 12 and sides.count(n => n == 6) == grid.size() - 12
}

test "neighbors are mutual, and go counterclockwise around a cell" {
  grid = Grid.new(each(1, 2, 5))
  for cell, center in grid.centers {
    ring = grid.neighbors(cell)
    for at, neighbor in ring {
      next = ring[(at + 1) % ring.size]
      expect grid.neighbors(neighbor).has(u32(cell)) and grid.neighbors(neighbor).has(next)
      expect grid.centers[neighbor].cross(grid.centers[next]).dot(center) > 0.0
    }
  }
}

test "cells are evenly spaced" {
  grid = Grid.new(20)
  for cell, center in grid.centers {
    for neighbor in grid.neighbors(cell) {
      expect 0.85 < km_between(center, grid.centers[neighbor]) / grid.spacing_km() < 1.15
    }
  }
}

test "the nearest cell is the one that a search of them all finds" {
  grid = Grid.new(each(1, 2, 3, 8, 21))
  var rng = random.new(1)
  for _ in 0..500 {
    point = random_point(edit rng)
    expect grid.nearest(point) == grid.centers.find_max_by(center => center.dot(point))
  }

  for cell, center in grid.centers { expect grid.nearest(center) == cell }
}

test "the triangle around a point blends back to that point" {
  grid = Grid.new(each(1, 2, 9))
  var rng = random.new(2)
  for _ in 0..300 {
    point = random_point(edit rng)
    var blend = vec3(0.0, 0.0, 0.0)
    for (cell, weight) in grid.triangle_around(point) {
      expect 0.0 <= weight <= 1.0
      blend += grid.centers[cell] * weight
    }

    expect km_between(on_globe(blend), point) < 1e-6
  }
}
