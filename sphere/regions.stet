// Growing, finding and outlining regions of cells.

import ./grid { Grid }
import ./place { Vector, on_globe }

// Says which source reached a cell, by its position in the list of sources.
pub data Reach { source: Int, distance: F64 }

// The side that two neighbors share.
pub data Edge { inside: u32, outside: u32 }

data Waiting { cell: Int, distance: F64 }

// Grows a connected region from each source cell, always adding the nearest cell next.
// `distance(source, cell)` is none for a cell that the source can't spread to. If a cell is listed
// twice as a source, the first gets it.
pub fn spread(grid: Grid, sources: [Int], distance: fn(Int, Int) -> F64?) -> List<Reach?> {
  claim result.size == grid.size() and has_sources_below(result, sources.size)

  var reached = List<Reach?>.filled(grid.size(), none), frontier = Heap<Waiting>()
  for source, cell in sources {
    offer(edit reached, edit frontier, cell, Reach { source, distance: 0.0 })
  }

  var is_settled = List.filled(grid.size(), false)
  while frontier.pop(is_nearer) is some(next) {
    if replace(edit is_settled[next.cell], true) { continue }
    source = reached[next.cell]?.source else panic("a cell on the frontier has been reached")
    for cell in grid.neighbors(next.cell) {
      if not is_settled[cell] and distance(source, cell) is some(far) {
        offer(edit reached, edit frontier, cell, Reach { source, distance: far })
      }
    }
  }

  reached
}

pub spec fn has_sources_below(reached: [Reach?], count: Int) -> Bool {
  every reach in reached {
    if reach is some(found) { 0 <= found.source < count }
  }
}

// Gives a cell to a source, unless one that's as near already has it.
fn offer(edit reached: [Reach?], edit frontier: Heap<Waiting>, cell: Int, reach: Reach) {
  if reached[cell] is some(best) and best.distance <= reach.distance { return }
  reached[cell] = reach
  frontier.push(Waiting { cell, distance: reach.distance }, is_nearer)
}

fn is_nearer(a: Waiting, b: Waiting) -> Bool {
  a.distance < b.distance or (a.distance == b.distance and a.cell < b.cell)
}

// Returns the fewest steps from any source to each cell, or none if there's no way there.
// `can_step(from, to)` says whether a step between two neighbors is allowed.
pub fn count_steps(
  grid: Grid,
  is_source: fn(Int) -> Bool,
  can_step: fn(Int, Int) -> Bool,
) -> List<Int?> {
  claim result.size == grid.size()

  claim are_steps_taken(result, is_source, can_step)

  var steps = List<Int?>.filled(grid.size(), none), waiting = Deque<(Int, Int)>()
  for cell in 0..grid.size() {
    invariant steps.size == grid.size()
      and every other, held in steps { held is none or is_source(other) }
    invariant every entry in waiting {
      0 <= entry.0 < steps.size and steps[entry.0] == 0 and entry.1 == 0
    }

    if is_source(cell) {
      steps[cell] = 0
      waiting.push_back((cell, 0))
    }
  }

  while waiting.pop_front() is some((from, taken)) {
    invariant steps.size == grid.size() and are_steps_taken(steps, is_source, can_step)
    invariant every entry in waiting { 0 <= entry.0 < steps.size and steps[entry.0] == entry.1 }

    for to in grid.neighbors(from) {
      invariant steps.size == grid.size() and are_steps_taken(steps, is_source, can_step)
      invariant every entry in waiting { 0 <= entry.0 < steps.size and steps[entry.0] == entry.1 }
      invariant steps[from] == taken

      if steps[to] is none and can_step(from, to) {
        steps[to] = taken + 1
        waiting.push_back((to, taken + 1))
      }
    }
  }

  steps
}

// Each cell that has been reached is a source, or is one step on from another.
pub spec fn are_steps_taken(
  steps: [Int?],
  is_source: fn(Int) -> Bool,
  can_step: fn(Int, Int) -> Bool,
) -> Bool {
  every to, held in steps {
    if held is some(taken) {
      is_source(to) or any from, before in steps {
        can_step(from, to) and before is some(fewer) and fewer + 1 == taken
      }
    }
  }
}

// Returns the cell with the least key, apart from those that have none. A tie goes to the lower
// number.
pub fn least(cells: [u32], key_of: fn(Int) -> Int?) -> Int? {
  claim if result is some(chosen) {
    any cell in cells { Int(cell) == chosen }
      and key_of(chosen) is some(lowest)
      and every cell in cells {
        if key_of(cell) is some(key) { lowest < key or (lowest == key and chosen <= cell) }
      }
  } else {
    every cell in cells { key_of(cell) is none }
  }

  var best: (Int, Int)? = none
  for at, cell in cells {
    invariant if best is some((lowest, chosen)) {
      any other in cells { Int(other) == chosen }
        and key_of(chosen) == lowest
        and every other in cells[..at] {
          if key_of(other) is some(key) { lowest < key or (lowest == key and chosen <= other) }
        }
    } else {
      every other in cells[..at] { key_of(other) is none }
    }

    key = key_of(cell) else continue
    if best is some(held) and held <= (key, Int(cell)) { continue }
    best = (key, Int(cell))
  }

  (try best).1
}

// Returns each connected group of cells that have the same label, apart from those that have none.
pub fn groups<Label: Equal + Plain>(
  grid: Grid,
  label_of: fn(Int) -> Label?,
) -> List<(Label, List<Int>)> {
  claim every group in result {
    not group.1.is_empty()
      and every cell in group.1 { 0 <= cell < grid.size() and label_of(cell) == some(group.0) }
  }

  var found = List<(Label, List<Int>)>(), is_seen = List.filled(grid.size(), false)
  for first in 0..grid.size() {
    label = label_of(first) else continue
    if replace(edit is_seen[first], true) { continue }
    var cells: List<Int> = [first], done = 0
    while done < cells.size {
      for neighbor in grid.neighbors(cells[done]) {
        if not is_seen[neighbor] and label_of(neighbor) == label {
          is_seen[neighbor] = true
          cells.push(neighbor)
        }
      }

      done += 1
    }

    found.push((label, cells))
  }

  found
}

// Returns the group that each cell is in, such as its lake, as a position in `all_groups`.
pub fn group_of_each<Group>(
  cell_count: Size,
  all_groups: [Group],
  cells_of: fn(Group) -> [Int],
) -> List<Int?> {
  claim result.size == cell_count
  claim every cell, held in result {
    if held is some(number) {
      0 <= number < all_groups.size and cells_of(all_groups[number]).has(cell)
    } else {
      every group in all_groups { not cells_of(group).has(cell) }
    }
  }

  var group_of = List<Int?>.filled(cell_count, none)
  for number, group in all_groups {
    for cell in cells_of(group) { group_of[cell] = number }
  }

  group_of
}

// Returns the closed loops of edges around every region of cells that have the same label, apart
// from those that have none. Each loop has its region on the left, as seen from space.
pub fn outlines<Label: Equal + Plain>(grid: Grid, label_of: fn(Int) -> Label?) -> List<List<Edge>> {
  var loops = List<List<Edge>>(), traced = Set<Edge>()
  for inside in 0..grid.size() {
    label = label_of(inside) else continue
    for outside in grid.neighbors(inside) {
      var edge = Edge { inside: u32(inside), outside }
      if label_of(outside) == label or traced.has(edge) { continue }
      var edges = List<Edge>()
      while traced.add(edge) {
        edges.push(edge)
        ahead = edge.cell_ahead(grid)
        if label_of(ahead) == label { edge.inside = ahead } else { edge.outside = ahead }
      }

      loops.push(edges)
    }
  }

  loops
}

// Returns the cell that you'd run into by walking along the edge with its inside on your left.
pub fn Edge.cell_ahead(self, grid: Grid) -> u32 {
  ring = grid.neighbors(@inside)
  at = ring.find(@outside) else panic("an edge is between neighbors")
  ring[(at + 1) % ring.size]
}

pub fn Edge.middle(self, grid: Grid) -> Vector {
  on_globe(grid.centers[@inside] + grid.centers[@outside])
}

pub fn Edge.reversed(self) -> Edge { Edge { inside: @outside, outside: @inside } }
