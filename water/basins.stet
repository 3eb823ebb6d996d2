// Follows the water downstream, to find each cell's catchment and mouth.

import ../sphere/grid { Grid }
import ../sphere/regions

// Each has an item for every cell. A sea cell's say that it's a basin by itself.
pub data Basins { catchments: List<Int>, mouths: List<Int> }

// `courses` has the neighbor that each cell drains to, or none for the sea and its stand-in.
pub fn find_all(grid: Grid, courses: [Int?]) -> Basins {
  proved require courses.size == grid.size()
  claim result.catchments.size == courses.size and result.mouths.size == courses.size
  claim every cell, course in courses {
    if course is some(next) {
      0 <= next < courses.size
        and result.catchments[cell] >= 1
        and if courses[next] is none {
          result.mouths[cell] == cell
        } else {
          result.mouths[cell] == result.mouths[next]
            and result.mouths[cell] != cell
            and result.catchments[next] > result.catchments[cell]
        }
    }
  }

  // Each land cell is counted at just one mouth.
  claim range_list(0, courses.size).sum(cell => result.at_mouth(courses, cell))
    == courses.count(course => course is not none)

  // The land cell that each one drains to.
  below =
    courses.map(next => if next is some(cell) and courses[cell] is not none { next } else { none })
  order = downstream_first(grid, below)
  found = Basins { catchments: catchments(below, order), mouths: mouths(below, order) }
  proof sea_is_left_out(courses, below, found, courses.size)
  found
}

// Returns the cells that drain straight to the sea or its stand-in, in rising order.
pub fn Basins.list_mouths(self, courses: [Int?]) -> List<Int> {
  claim every cell: Int {
    result.has(cell) == (courses.get(cell) is some(some(_)) and @mouths.get(cell) == cell)
  }

  claim result.sum(mouth => @catchments.get(mouth) else 0)
    == range_list(0, courses.size).sum(cell => @at_mouth(courses, cell))

  var found = List<Int>()
  for cell, course in courses {
    if course is not none and @mouths[cell] == cell { found.push(cell) }
  }

  found
}

// A mouth's catchment, or 0 for any other cell.
pub spec fn Basins.at_mouth(self, courses: [Int?], cell: Int) -> Int {
  if courses.get(cell) is some(some(_)) and @mouths.get(cell) == cell {
    @catchments.get(cell) else 0
  } else {
    0
  }
}

// The basins that aren't a mouth's are the sea cells, which count 1 each.
proof fn sea_is_left_out(courses: [Int?], below: [Int?], found: Basins, count: Int) {
  require 0 <= count <= courses.size,
    below.size == courses.size,
    found.catchments.size == courses.size
  require every cell, course in courses {
    (if below[cell] is none { found.catchments[cell] } else { 0 })
      == found.at_mouth(courses, cell) + Int(course is none)
  }

  claim range_list(0, count).sum(cell => found.at_mouth(courses, cell)) + count
    == range_list(0, count)
        .sum(cell => if below[cell] is none { found.catchments[cell] } else { 0 })
      + courses[..count].count(course => course is not none)

  if count > 0 { sea_is_left_out(courses, below, found, count - 1) }
}

// Returns all the cells, with each after the one that it drains to.
fn downstream_first(grid: Grid, below: [Int?]) -> List<Int> {
  proved require below.size == grid.size()
  claim is_downstream_first(result, below)

  from_mouth = regions
    .count_steps(grid, cell => below[cell] is none, (from, to) => below[to] == from)
    .map(steps => steps else panic("water never runs in a circle"))
  var cells = List.filled_by(below.size, cell => cell)
  cells.sort_by_int(cell => from_mouth[cell])
  cells
}

spec fn is_downstream_first(order: [Int], below: [Int?]) -> Bool {
  every cell in order { 0 <= cell < below.size }
    and every cell in 0..below.size { order.has(cell) }
    and every later in 0..order.size {
      every earlier in 0..later {
        order[earlier] != order[later] and below[order[earlier]] != order[later]
      }
    }
    and every cell, held in below {
      if held is some(next) { 0 <= next < below.size and next != cell }
    }
}

fn catchments(below: [Int?], order: [Int]) -> List<Int> {
  proved require is_downstream_first(order, below)
  claim result.size == below.size
  claim every cell, count in result {
    count >= 1 and if below[cell] is some(next) { result[next] > count }
  }

  // Nothing is lost or made on the way down.
  claim range_list(0, below.size).sum(cell => if below[cell] is none { result[cell] } else { 0 })
    == below.size
  claim every cell, count in result { count == 1 or below.has(some(cell)) }

  var counts = List.filled(below.size, 1)

  // What each cell has yet to pass on.
  spec var held = List.filled(below.size, 1)
  for at, cell in reverse order {
    invariant counts.size == below.size and held.size == below.size and held.sum() == below.size
    invariant every other, count in counts { count >= 1 and (count == 1 or below.has(some(other))) }
    invariant every other in order[..at] { held[other] == counts[other] }
    invariant every other in order[at..] {
      if below[other] is some(next) {
        held[other] == 0 and counts[next] > counts[other]
      } else {
        held[other] == counts[other]
      }
    }

    if below[cell] is some(next) {
      counts[next] += counts[cell]
      spec held[next] += held[cell]
      spec held[cell] = 0
    }
  }

  prove range_list(0, below.size).map(cell => if below[cell] is none { counts[cell] } else { 0 })
    == held
  counts
}

fn mouths(below: [Int?], order: [Int]) -> List<Int> {
  proved require is_downstream_first(order, below)
  claim result.size == below.size
  claim every cell, mouth in result {
    0 <= mouth < below.size
      and below[mouth] is none
      and mouth == if below[cell] is some(next) { result[next] } else { cell }
  }

  var mouth_of = List.filled_by(below.size, cell => cell)
  for at, cell in order {
    invariant every other, held in below { held is not none or mouth_of[other] == other }
    invariant every done in order[..at] {
      0 <= mouth_of[done] < below.size
        and below[mouth_of[done]] is none
        and if below[done] is some(next) { mouth_of[done] == mouth_of[next] }
    }

    if below[cell] is some(next) { mouth_of[cell] = mouth_of[next] }
  }

  mouth_of
}
