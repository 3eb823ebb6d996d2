import random
import ./grid { north_pole }
import ./place { km_between }

fn random_labels(grid: Grid, seed: Int) -> List<Int?> {
  var rng = random.new(seed)
  List<Int?>.filled_by(grid.size(), _ => if rng.chance(0.3) { none } else { rng.below(2) })
}

test "each cell goes to its nearest source" {
  grid = Grid.new(8)
  sources = [3, 200, 417]
  km = List.filled_by(grid.size(), cell => {
    sources.map(source => km_between(grid.centers[source], grid.centers[cell]))
  })

  for cell, reach in spread(grid, sources, (source, cell) => km[cell][source]) {
    expect reach?.distance == km[cell].min() and km[cell][(try reach).source] == km[cell].min()
  }
}

test "a source doesn't jump over cells that it can't spread to" {
  grid = Grid.new(8)
  reached = spread(grid, [north_pole, north_pole], (_, cell) => {
    if grid.centers[cell].z.abs() < 0.2 { none } else { 1.0 }
  })

  for cell, reach in reached {
    expect reach?.source == if grid.centers[cell].z >= 0.2 { some(0) } else { none }
  }
}

test "a cell is one step farther than its nearest neighbor that leads to it" (seed: Int) {
  grid = Grid.new(3)
  labels = random_labels(grid, seed)
  steps = count_steps(grid, cell => cell % 20 == 0, (from, to) => labels[from] == labels[to])
  for cell, taken in steps {
    ways = grid.neighbors(cell).filter(other => labels[other] == labels[cell])
    nearest = ways.filter_map(other => steps[other]).min()
    expect taken == if cell % 20 == 0 { some(0) } else { nearest.map(before => before + 1) }
  }
}

test "the least cell has a key, and is the lower of two that tie" {
  keys: List<Int?> = [none, 7, 5, 5, 6]
  expect least([4, 3, 0, 2, 1], cell => keys[cell]) == 2
  expect least([2, 3], cell => keys[cell]) == 2
  expect least([0], cell => keys[cell]) is none
}

test "two polar caps are two groups, with an outline each" {
  grid = Grid.new(6)
  caps = grid.centers.map(center => if center.z.abs() > 0.7 { some(true) } else { none })
  expect groups(grid, cell => caps[cell]).size == 2
  [north, _] = outlines(grid, cell => caps[cell]) else panic("expected two outlines")

  // With the north on its left, it runs east.
  for edge in north {
    expect (grid.centers[edge.inside] + grid.centers[edge.outside]).cross(
      grid.centers[edge.cell_ahead(grid)]
    ).z > 0.0
  }
}

test "each labeled cell is in one group, with all its like neighbors" (seed: Int) {
  grid = Grid.new(3)
  labels = random_labels(grid, seed)
  found = groups(grid, cell => labels[cell])
  for cell, label in labels {
    expect found.sum(((_, cells)) => cells.count(other => other == cell)) == Int(label is not none)
  }

  for (label, cells) in found {
    for cell in cells {
      expect grid.neighbors(cell).all(other => cells.has(other) == (labels[other] == label))
    }
  }
}

test "outlines are closed, and pass along each region's edges once" (seed: Int) {
  grid = Grid.new(3)
  labels = random_labels(grid, seed)
  var expected = Set<Edge>()
  for inside, label in labels {
    for outside in grid.neighbors(inside) {
      if label is not none and labels[outside] != label {
        expected.add(Edge { inside: u32(inside), outside })
      }
    }
  }

  for edges in outlines(grid, cell => labels[cell]) {
    for at, edge in edges {
      next = edges[(at + 1) % edges.size]
      expect expected.swap_remove(edge)
      expect (next.inside == edge.inside) != (next.outside == edge.outside)
    }
  }

  expect expected.is_empty()
}
