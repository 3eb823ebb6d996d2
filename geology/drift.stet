// The plates in motion.

import ../sphere/grid { Grid }
import ./boundaries
import ./crust { Crust, Piece, Push }
import ./gaps
import ./history { History }
import ./margins { Margins }
import ./mountains
import ./overrun
import ./plates { Plate, step_length }
import ./sheet { Sheet }

pub type Drift {
  pub readonly grid: Frozen<Grid>,
  pub readonly plates: List<Plate>,
  // In millions of years since the drift began.
  pub readonly time: Int,
  // What's on top of each cell.
  pub readonly surface: List<Piece>,
  pub readonly margins: Margins,
  pub readonly history: History,
  sheets: List<Sheet>,
}
  claim @sheets.size == @plates.size
  claim @surface.size == @grid.size() and gaps.has_one_plate_each(@surface, @plates.size)

// `owners` and `first_crust` say what each cell starts with.
pub fn Drift.new(
  take grid: Grid,
  take all_plates: List<Plate>,
  owners: [Int],
  first_crust: [Crust],
) -> Drift {
  proved require owners.size == grid.size() and first_crust.size == grid.size()
  proved require every plate in owners { 0 <= plate < all_plates.size }

  surface = List.filled_by(grid.size(), cell => {
    Piece { cell: u32(cell), plate: u32(owners[cell]), home: u32(cell), crust: first_crust[cell] }
  })

  var sheets = sheet.with_room_for(owners, all_plates.size)
  store(edit sheets, surface, [])
  var first_history = History.new()
  first_margins = survey(grid, all_plates, surface, 0, edit first_history)
  Drift {
    grid: Frozen.of(grid),
    plates: all_plates,
    time: 0,
    surface,
    margins: first_margins,
    history: first_history,
    sheets,
  }
}

// Turns every plate a little further.
pub fn Drift.step(edit self) {
  spec ridden_over = (old self).overrun_floor()

  claim identical(@plates, old @plates) and identical(@grid, old @grid)
  claim @time == old @time + 2

  // Wherever a plate brings a continent, that cell is continent afterward, whatever else came
  // there.
  claim every piece in (old self).arrivals() {
    piece.crust.kind == :ocean or @surface[piece.cell].crust.kind == :continent
  }

  // Each cell has crust that a plate brought there, or a patch, or else new floor. That only forms
  // where the nearest boundary is opening.
  claim every cell, piece in @surface {
    piece.home is none
      or (any came in (old self).arrivals() { piece.is_like(came) })
      or (piece.crust.is_new_floor(@time) and @margins.is_opening(cell))
  }

  // A patch is only a copy of crust that its plate brought somewhere, or had on that cell before.
  claim every cell, piece in @surface {
    piece.home is not none
      or piece.looks_like((old @surface)[cell])
      or any came in (old self).arrivals() { piece.looks_like(came) }
  }

  // Crust that came to a cell is carried on just if it's on top somewhere, so what sank is gone.
  claim every came in (old self).arrivals() {
    came.home is some(home)
      and @sheets[came.plate].has(home)
        == any piece in @surface { piece.is_kept_at(came.plate, home) }
  }

  // A plate gains nothing but new floor, so what's gone never comes back. Floor that a continent
  // rode over is gone.
  claim every plate in 0..@sheets.size {
    every home: Int {
      if @sheets[plate].get(home) is some(now) {
        if (old @sheets)[plate].get(home) is some(before) and not ridden_over.has((plate, home)) {
          now.is_like(before)
        } else {
          now.is_new_floor(@time)
        }
      }
    }
  }

  // Apart from that floor, a plate only loses crust that came to a cell. It only loses continent to
  // another continent.
  claim every plate in 0..@sheets.size {
    every home: Int {
      if (old @sheets)[plate].get(home) is some(before) and not @sheets[plate].has(home) {
        (before.kind == :ocean and ridden_over.has((plate, home)))
          or any came in (old self).arrivals() {
            came.is_kept_at(plate, home)
              and (before.kind == :ocean or crust.has_rival(came, (old self).arrivals()))
          }
      }
    }
  }

  // The plates move, and where their sheets overlap, all but one sinks.
  @sink_overrun_floor()
  settled = crust.settle(@grid.size(), @lay_sheets())
  @time += step_length

  // What's left on top is the new surface, which has new boundaries, and gaps to fill.
  gaps.resurface(@grid, edit @surface, settled.top, @plates.size, @margins)
  @margins = survey(@grid, @plates, @surface, @time, edit @history)
  @make_new_floor(settled.top)

  // Old ranges wear down before the collisions add to them.
  erode(edit @surface, edit @sheets)
  @raise_mountains()

  // The sheets carry all that on to the next step.
  store(edit @sheets, @surface, settled.sunk)
}

// Returns the crust that each plate will bring to each cell in the next step.
pub fn Drift.arrivals(self) -> List<Piece> {
  var next = copy self
  next.sink_overrun_floor()
  next.lay_sheets()
}

// Returns the plate and the home of all floor that a continent will ride over in the next step.
fn Drift.overrun_floor(self) -> Set<(Int, Int)> {
  overrun.find(@grid, @sheets, @plates, @time, @time + step_length)
}

fn Drift.sink_overrun_floor(edit self) { sheet.remove_all(edit @sheets, @overrun_floor()) }

fn Drift.lay_sheets(self) -> List<Piece> {
  turns = @plates.map(plate => plates.rotation(plate, @time + step_length))
  sheet.lay_all(@grid, @sheets, turns)
}

// A gap only gets new floor if it's between plates that are moving apart. The rest stay patched.
fn Drift.make_new_floor(edit self, top: [Piece?]) {
  proved require gaps.shows(@surface, top)
  claim gaps.shows(@surface, top)
  claim every cell, piece in @surface {
    identical(piece, (old @surface)[cell])
      or (piece.crust.is_new_floor(@time)
        and @margins.is_opening(cell)
        and piece.home is some(home)
        and not @sheets[piece.plate].has(home))
  }

  between_plates = Set.of(gaps.between_plates(@grid, @surface))
  for cell, held in top {
    if held is not none or not between_plates.has(cell) { continue }
    if @margins.opens_at(cell) {
      plate = @surface[cell].plate
      home = sheet.home_of(@grid, plates.rotation(@plates[plate], @time), cell)

      // The proof that no continent is overwritten rests on this, since it can't see the geometry.
      if @sheets[plate].has(home) { panic("a plate has no crust over a gap") }
      @surface[cell].home = u32(home)
      @surface[cell].crust = Crust { kind: :ocean, formed: @time }
    }
  }
}

// Finds the surface's boundaries, records them as seen at `time`, and returns the margins beside
// them.
fn survey(
  grid: Grid,
  all_plates: [Plate],
  surface: [Piece],
  time: Int,
  edit past: History,
) -> Margins {
  owners = surface.map(piece => Int(piece.plate))
  stretches = boundaries.survey(grid, all_plates, owners)
  past.record(time, stretches)
  Margins.new(grid, owners, stretches)
}

// All erosion happens here. The surface has its own copy of the crust that it shows, so a range is
// worn once there and once on its sheet, and the two still agree.
fn erode(edit surface: [Piece], edit sheets: [Sheet]) {
  claim every cell, piece in surface { piece.is_like((old surface)[cell]) }
  claim every plate in 0..sheets.size {
    every home: Int {
      if (old sheets)[plate].get(home) is some(before) {
        sheets[plate].get(home) is some(now) and now.is_like(before)
      } else {
        not sheets[plate].has(home)
      }
    }
  }

  for edit piece in surface { mountains.wear_down(edit piece.crust.uplift) }
  for edit carried in sheets {
    for _, edit held in carried { mountains.wear_down(edit held.uplift) }
  }
}

fn Drift.raise_mountains(edit self) {
  claim every cell, piece in @surface { piece.is_like((old @surface)[cell]) }

  for cell in 0..@surface.size {
    push = @push_on(cell) else continue
    @surface[cell].crust.uplift = mountains.after_push(@surface[cell].crust.uplift, push)
  }
}

// Returns the push that a cell gets in the latest step.
pub fn Drift.push_on(self, cell: Int) -> Push? {
  mountains.push_at(@surface, try @margins.at(cell), @time)
}

// Brings the sheets up to date. Crust that sank in one cell and is on top in the next is kept.
fn store(edit sheets: [Sheet], surface: [Piece], sunk: [Piece]) {
  claim every plate in 0..sheets.size {
    every home: Int {
      held = sheets[plate].get(home)
      if any piece in surface { piece.is_kept_at(plate, home) } {
        any piece in surface {
          piece.is_kept_at(plate, home) and identical(held, some(piece.crust))
        }
      } else if any piece in sunk { piece.is_kept_at(plate, home) } {
        held is none
      } else {
        identical(held, (old sheets)[plate].get(home))
      }
    }
  }

  for piece in sunk {
    if piece.home is some(home) { _ = sheets[piece.plate].swap_remove(home) }
  }

  for piece in surface {
    if piece.home is some(home) { sheets[piece.plate][home] = piece.crust }
  }
}
