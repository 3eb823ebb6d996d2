// Joins the cells that drain enough land into rivers.

import ../sphere/grid { Grid, InvalidCell, check_cell }
import ../sphere/place { Place, km_over_ground, place_of }
import ../sphere/regions { Edge }
import ../terrain/coasts
import ./flows { Flow, on_land }

pub data River {
  // From the source down, as positions in the planet's `cells`. Some may be in lakes.
  cells: List<Int>,
  // Its last cell's.
  catchment: Int,
  // The river that it ends in, as a position in `all`, or none if it gets to the sea or its
  // stand-in.
  joins: Int?,
  // Its cells' centers, and then a point on the coastline. If it joins a river or gets to the
  // stand-in, that last point is the next cell's center.
  line: List<Place>,
  // Its line's, in km.
  length: F64,
}

pub type Rivers {
  // By falling catchment, and then by the numbers of their last cells.
  pub readonly all: List<River>,
  river_of_each: List<Int?>,
}
  // A cell is in just the river that's given for it.
  claim every number, river in @all {
    every cell in river.cells {
      0 <= cell < @river_of_each.size and @river_of_each[cell] == number
    }
  }

  claim every cell, held in @river_of_each {
    if held is some(number) { 0 <= number < @all.size and @all[number].cells.has(cell) }
  }

// Returns the river that a cell is in, as a position in `all`.
pub fn Rivers.river_of(self, cell: Int) -> Int? fails InvalidCell {
  claim never panics
  claim succeeds == (0 <= cell < @cell_count())
  claim if fails refusal { refusal.cell == cell }

  check_cell(cell, @cell_count())
  @river_of_each[cell]
}

pub fn Rivers.cell_count(self) -> Size { @river_of_each.size }

pub data InvalidArea { area: F64 }

InvalidArea is Shown {
  fn text(self) -> Text {
    "a river's least area has to be finite and at least 0, not {@area}"
  }
}

pub fn check_river_area(least_area: F64) fails InvalidArea {
  if least_area < 0.0 or not least_area.is_finite() { fail InvalidArea { area: least_area } }
}

// A river as it's followed up from its last cell.
data Branch { upstream: List<Int>, joins: Int? }

// `is_enough` says whether a catchment makes a river.
pub fn find_all(grid: Grid, heights: [Int], flows: [Flow?], is_enough: fn(Int) -> Bool) -> Rivers {
  claim result.river_of_each.size == flows.size
  claim every cell, held in flows {
    (result.river_of_each[cell] is not none) == (held is some(flow) and is_enough(flow.catchment))
  }

  // Each of a river's cells drains to the next.
  claim every river in result.all {
    every at in 1..river.cells.size { flows[river.cells[at - 1]]?.drains_to == river.cells[at] }
  }

  var cells = List.filled_by(flows.size, cell => cell)
  cells.retain(cell => flows[cell] is some(flow) and is_enough(flow.catchment))
  cells.sort_by_int(cell => -on_land(flows, cell).catchment)

  // In that order, a cell comes after the one that it drains to, and the first to arrive at a cell
  // is the one that goes on. The rivers are also started in the order that they're listed in.
  var branches = List<Branch>(), river_of_each = List<Int?>.filled(flows.size, none)
  prove every later in 0..cells.size {
    every earlier in 0..later { cells[earlier] != cells[later] }
  }

  for at, cell in cells {
    invariant river_of_each.size == flows.size
    invariant every other, held in river_of_each { (held is not none) == cells[..at].has(other) }
    invariant every number, branch in branches {
      every other in branch.upstream { 0 <= other < flows.size and river_of_each[other] == number }
    }

    invariant every other, held in river_of_each {
      if held is some(number) {
        0 <= number < branches.size and branches[number].upstream.has(other)
      }
    }

    invariant every branch in branches {
      every up in 1..branch.upstream.size {
        flows[branch.upstream[up]]?.drains_to == branch.upstream[up - 1]
      }
    }

    next = on_land(flows, cell).drains_to
    if river_of_each[next] is some(number) and branches[number].upstream.last() == next {
      branches[number].upstream.push(cell)
      river_of_each[cell] = number
    } else {
      branches.push(Branch { upstream: [cell], joins: river_of_each[next] })
      river_of_each[cell] = branches.size - 1
    }
  }

  var all = List<River>()
  for number, branch in branches {
    invariant all.size == number
      and every done, river in all { river.cells == branches[done].upstream.reversed() }

    all.push(river_along(grid, heights, flows, branch))
  }

  Rivers { all, river_of_each }
}

fn river_along(grid: Grid, heights: [Int], flows: [Flow?], branch: Branch) -> River {
  cells = branch.upstream.reversed()
  last = branch.upstream[0]
  Flow { catchment, drains_to, .. } = on_land(flows, last)

  var points = cells.map(cell => grid.centers[cell])
  points.push(
    if heights[drains_to] > 0 {
      grid.centers[drains_to]
    } else {
      coasts.shore_on(grid, heights, Edge { inside: u32(last), outside: u32(drains_to) })
    }
  )

  var length = 0.0
  for at in 1..points.size { length += km_over_ground(points[at - 1], points[at]) }
  River { cells, catchment, joins: branch.joins, line: points.map(place_of), length }
}
