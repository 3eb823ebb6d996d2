// The rules of drainage, worked out for one cell at a time in the plainest way. It shares no code
// with what it checks, apart from the levels that it's given.

import ../sphere/grid { Grid }

pub data Model { grid: Grid, heights: List<Int>, levels: List<Int> }

// In rising order, so that a search for the least finds the lowest number of any that tie.
fn Model.beside(self, cells: [Int]) -> List<Int> {
  around = cells.flat_map(cell => @grid.neighbors(cell).map(other => Int(other)))
  Set.of(around).difference(Set.of(cells)).keys().sorted()
}

// Returns the cells that are 0 steps from `start`, then those that are 1 step from it, and so on.
fn Model.ripples(self, start: Int, may_enter: fn(Int) -> Bool) -> List<List<Int>> {
  var found: List<List<Int>> = [[start]], seen = Set.of([start])
  loop {
    next = @beside(found[found.size - 1]).filter(cell => may_enter(cell) and not seen.has(cell))
    if next.is_empty() { return found }
    seen.extend(next)
    found.push(next)
  }
}

fn Model.is_spill(self, cell: Int) -> Bool {
  @beside([cell]).any(other => @levels[other] < @levels[cell])
}

fn Model.nearest_a_spill(self, cells: [Int], level: Int) -> Int {
  cells.filter(cell => @levels[cell] == level).min_by(cell => {
    @ripples(cell, other => @levels[other] == level)
        .find_where(ripple => ripple.any(other => @is_spill(other)))
      else panic("expected a spill")
  }) else panic("expected a cell of that level")
}

// Returns the cells of the lake that this cell is in, in rising order, or no cells.
pub fn Model.lake_around(self, cell: Int) -> List<Int> {
  if @levels[cell] <= @heights[cell] { return [] }
  @ripples(cell, other => @levels[other] > @heights[other]).flat_map(ripple => ripple).sorted()
}

pub fn Model.outlet(self, lake: [Int]) -> Int { @nearest_a_spill(@beside(lake), @levels[lake[0]]) }

pub fn Model.drains_to(self, cell: Int) -> Int? {
  if @levels[cell] <= 0 { return none }
  ring = @beside([cell])
  if @is_spill(cell) { return ring.min_by(other => @levels[other]) }
  lake = @lake_around(cell)
  if lake.is_empty() { return @nearest_a_spill(ring, @levels[cell]) }
  @ripples(@outlet(lake), other => lake.has(other))
    .filter_map(ripple => ripple.first_where(other => ring.has(other)))
    .first()
}
