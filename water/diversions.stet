// Makes cells drain to neighbors of the caller's choosing.

part of drainage

// A land cell and the neighbor that it should drain to, as positions in the planet's `cells`.
pub data Diversion { cell: Int, drains_to: Int }

// A diversion that's at fault, and why.
pub data InvalidDiversion { cell: Int, drains_to: Int, reason: DiversionFault }

pub table DiversionFault | explanation: Str {
  no_such_cell           | "one of those numbers isn't a cell's"
  sea                    | "it's sea, or the sea's stand-in"
  not_a_neighbor         | "they aren't neighbors"
  uphill                 | "the water's level would rise"
  leaves_lake            | "water can only leave a lake by its outlet"
  repeated               | "the list diverts it twice"
  circle                 | "the water would run in a circle"
}

InvalidDiversion is Shown {
  fn text(self) -> Text {
    "cell {@cell} can't be diverted to {@drains_to}: {@reason.explanation}"
  }
}

// Returns a drainage in which each of these cells drains to the neighbor that's given, and every
// other drains where it does now. They take effect all at once, or the whole list is refused.
pub fn Drainage.diverted(self, diversions: [Diversion]) -> Drainage fails InvalidDiversion {
  all_courses = @courses_after(diversions)
  all_basins = basins.find_all(@grid, all_courses)
  flows = List.filled_by(@cell_count(), cell => {
    some(Flow {
      ..try @flows[cell],
      drains_to: try all_courses[cell],
      catchment: all_basins.catchments[cell],
      mouth: all_basins.mouths[cell],
    })
  })

  Drainage { ..self, mouths: all_basins.list_mouths(all_courses), flows }
}

// Returns the cell that each one would drain to, or none for the sea and its stand-in.
fn Drainage.courses_after(self, diversions: [Diversion]) -> List<Int?> fails InvalidDiversion {
  var all_courses = @flows.map(flow => flow?.drains_to)
  var is_listed = List.filled(@cell_count(), false)
  for diversion in diversions {
    Diversion { cell, drains_to } = diversion
    if @fault_in(diversion) is some(reason) { fail InvalidDiversion { cell, drains_to, reason } }
    if is_listed[cell] { fail InvalidDiversion { cell, drains_to, reason: :repeated } }
    is_listed[cell] = true
    all_courses[cell] = drains_to
  }

  // One diversion may open a circle that another closes, so this has to wait for them all. One that
  // leaves a cell's course as it was isn't to blame.
  circle = circles.find(all_courses) else return all_courses
  cell = circle.filter(passed => all_courses[passed] != @flows[passed]?.drains_to).min()
    else panic("there was no circle before")
  drains_to = all_courses[cell] else panic("a circle is on land")
  fail InvalidDiversion { cell, drains_to, reason: :circle }
}

// Returns what's wrong with a diversion, whatever else is in its list.
fn Drainage.fault_in(self, diversion: Diversion) -> DiversionFault? {
  Diversion { cell, drains_to } = diversion
  if not (0 <= cell < @cell_count() and 0 <= drains_to < @cell_count()) { return :no_such_cell }
  flow = @flows[cell] else return :sea
  if not @grid.neighbors(cell).any(other => other == drains_to) { return :not_a_neighbor }
  if @flows[drains_to] is some(next) and next.level > flow.level { return :uphill }
  if flow.lake is some(lake)
      and @flows[drains_to]?.lake != lake
      and drains_to != @lakes[lake].outlet {
    return :leaves_lake
  }

  none
}
