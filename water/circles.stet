// Looks for water that runs in a circle.

// Returns the cells of a circle, each of which drains to the next, if there is one. `courses` has
// the cell that each one drains to, or none for the sea and its stand-in.
pub fn find(courses: [Int?]) -> List<Int>? {
  claim if result is some(circle) { not circle.is_empty() and is_way(courses, circle, circle[0]) }

  var is_passed = List.filled(courses.size, false), way = List<Int>()
  for source in 0..courses.size {
    way.clear()
    var cell = source
    while not is_passed[cell] and courses[cell] is some(next) {
      invariant is_way(courses, way, cell)

      is_passed[cell] = true
      way.push(cell)
      cell = next
    }

    // The water has met its own way, or else the sea or an earlier way that gets there.
    if way.find(cell) is some(at) { return way.split_off(at) }
  }

  none
}

// Each of the cells drains to the next, and the last to `end`.
pub spec fn is_way(courses: [Int?], cells: [Int], end: Int) -> Bool {
  every at, cell in cells {
    0 <= cell < courses.size and courses[cell] == (cells.get(at + 1) else end)
  }
}
