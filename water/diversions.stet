// Makes cells drain to neighbors of the caller's choosing.

part of drainage

// A land cell and the neighbor that it should drain to, as positions in the planet's `cells`.
pub data Diversion { cell: Int, drains_to: Int }

// A diversion that's at fault, and why.
pub data InvalidDiversion { cell: Int, drains_to: Int, reason: DiversionFault }

pub table DiversionFault | explanation: Str {
  no_such_cell           | "one of those numbers isn't a cell's"
  sea                    | "it's sea, or the sea's stand-in"
  not_a_neighbor         | "they aren't neighbors"
  uphill                 | "the water's level would rise"
  leaves_lake            | "water can only leave a lake by its outlet"
  repeated               | "the list diverts it twice"
  circle                 | "the water would run in a circle"
}

InvalidDiversion is Shown {
  fn text(self) -> Text {
    "cell {@cell} can't be diverted to {@drains_to}: {@reason.explanation}"
  }
}

// Returns a drainage in which each of these cells drains to the neighbor that's given, and every
// other drains where it does now. They take effect all at once, or the whole list is refused.
pub fn Drainage.diverted(self, diversions: [Diversion]) -> Drainage fails InvalidDiversion {
  claim if succeeds {
    result.flows.size == @flows.size and identical(result.grid, @grid)
  }

  claim if succeeds {
    every diversion in diversions {
      result.flows.get(diversion.cell) is some(some(flow)) and flow.drains_to == diversion.drains_to
    }
  }

  claim if succeeds {
    every cell, before in @flows {
      after = result.flows[cell]
      after?.level == before?.level
        and after?.lake == before?.lake
        and (diverts(diversions, cell) or after?.drains_to == before?.drains_to)
    }
  }

  claim if succeeds {
    result.lakes == @lakes and result.heights == @heights and result.stand_in == @stand_in
  }

  // Every other fault would break a claim of Drainage itself.
  claim if succeeds { has_no_repeats(diversions) }

  claim if fails refusal { @is_at_fault(diversions, refusal) }

  runoff = flows.along(
    @grid,
    @courses_after(diversions),
    cell => on_land(@flows, cell).level,
    cell => on_land(@flows, cell).lake,
  )

  Drainage { ..self, mouths: runoff.mouths, flows: runoff.flows }
}

// Returns the cell that each one would drain to, or none for the sea and its stand-in.
fn Drainage.courses_after(self, diversions: [Diversion]) -> List<Int?> fails InvalidDiversion {
  claim if succeeds { @allows(result) }
  claim if succeeds {
    every diversion in diversions {
      0 <= diversion.cell < result.size and result[diversion.cell] == diversion.drains_to
    }
  }

  claim if succeeds {
    every cell, held in @flows { diverts(diversions, cell) or result[cell] == held?.drains_to }
  }

  claim if succeeds { has_no_repeats(diversions) }

  claim if fails refusal { @is_at_fault(diversions, refusal) }

  var all_courses = @flows.map(flow => flow?.drains_to)
  var is_listed = List.filled(@cell_count(), false)
  for at, diversion in diversions {
    invariant all_courses.size == @flows.size and is_listed.size == @flows.size
    invariant every done in diversions[..at] {
      0 <= done.cell < @flows.size
        and is_listed[done.cell]
        and all_courses[done.cell] == done.drains_to
    }

    invariant every other, held in @flows {
      if is_listed[other] {
        diverts(diversions[..at], other)
      } else {
        all_courses[other] == held?.drains_to
      }
    }

    invariant @allows(all_courses)
    invariant has_no_repeats(diversions[..at])

    Diversion { cell, drains_to } = diversion
    if @fault_in(diversion) is some(reason) { fail InvalidDiversion { cell, drains_to, reason } }
    if is_listed[cell] { fail InvalidDiversion { cell, drains_to, reason: :repeated } }
    is_listed[cell] = true
    all_courses[cell] = drains_to
  }

  // One diversion may open a circle that another closes, so this has to wait for them all. One that
  // leaves a cell's course as it was isn't to blame.
  circle = circles.find(all_courses) else return all_courses
  cell = circle.filter(passed => all_courses[passed] != @flows[passed]?.drains_to).min()
    else panic("there was no circle before")
  drains_to = all_courses[cell] else panic("a circle is on land")
  prove circle.has(cell) and @would_circle(diversions, circle)
  fail InvalidDiversion { cell, drains_to, reason: :circle }
}

// Returns what's wrong with a diversion, whatever else is in its list.
fn Drainage.fault_in(self, diversion: Diversion) -> DiversionFault? {
  Diversion { cell, drains_to } = diversion
  if not (0 <= cell < @cell_count() and 0 <= drains_to < @cell_count()) { return :no_such_cell }
  flow = @flows[cell] else return :sea
  if not @grid.neighbors(cell).any(other => other == drains_to) { return :not_a_neighbor }
  if @flows[drains_to] is some(next) and next.level > flow.level { return :uphill }
  if flow.lake is some(lake)
      and @flows[drains_to]?.lake != lake
      and drains_to != @lakes[lake].outlet {
    return :leaves_lake
  }

  none
}

pub spec fn diverts(diversions: [Diversion], cell: Int) -> Bool {
  any diversion in diversions { diversion.cell == cell }
}

pub spec fn has_no_repeats(diversions: [Diversion]) -> Bool {
  every later in 0..diversions.size {
    every earlier in 0..later { diversions[earlier].cell != diversions[later].cell }
  }
}

// Each course keeps the rules for one step.
spec fn Drainage.allows(self, all_courses: [Int?]) -> Bool {
  all_courses.size == @flows.size and every cell, held in @flows {
    if held is some(flow) {
      all_courses[cell] is some(next)
        and 0 <= next < @flows.size
        and any other in @grid.neighbors(cell) { Int(other) == next }
        and if @flows[next] is some(below) { below.level <= flow.level }
        and if flow.lake is some(lake) {
          @flows[next]?.lake == lake or @lakes.get(lake)?.outlet == next
        }
    } else {
      all_courses[cell] is none
    }
  }
}

// The refusal names one of the diversions, and its reason is true of that one.
pub spec fn Drainage.is_at_fault(self, diversions: [Diversion], refusal: InvalidDiversion) -> Bool {
  InvalidDiversion { cell, drains_to, reason } = refusal
  if not diversions.has(Diversion { cell, drains_to }) { return false }
  if @flows.get(cell) is none or @flows.get(drains_to) is none { return reason == :no_such_cell }
  flow = @flows[cell] else return reason == :sea
  match reason {
    :no_such_cell | :sea => false
    :not_a_neighbor => every other in @grid.neighbors(cell) { Int(other) != drains_to }
    :uphill => @flows[drains_to] is some(next) and next.level > flow.level
    :leaves_lake => flow.lake is some(lake)
      and @flows[drains_to]?.lake != lake
      and @lakes[lake].outlet != drains_to
    :repeated => any later in 0..diversions.size {
      diversions[later].cell == cell and diverts(diversions[..later], cell)
    }
    :circle => drains_to != flow.drains_to
      and any circle: List<Int> { circle.has(cell) and @would_circle(diversions, circle) }
  }
}

// With the diversions made, each of the cells would drain to the next, and the last to the first.
pub spec fn Drainage.would_circle(self, diversions: [Diversion], cells: [Int]) -> Bool {
  every at, cell in cells {
    next = cells.get(at + 1) else cells[0]
    if diverts(diversions, cell) {
      any diversion in diversions { diversion.cell == cell and diversion.drains_to == next }
    } else {
      @flows.get(cell) is some(some(flow)) and flow.drains_to == next
    }
  }
}

// Two orders of a list give the same drainage.
pub proof fn order_is_ignored(water: Drainage, first: [Diversion], second: [Diversion]) {
  require is_permutation(first, second)
  claim if water.diverted(first) returns one and water.diverted(second) returns other {
    one.flows == other.flows and one.mouths == other.mouths
  }

  prove if water.courses_after(first) returns one and water.courses_after(second) returns other {
    one == other
  }
}
