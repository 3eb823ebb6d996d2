// Fills the cells that no plate covers. Some are rifts between plates, and others are only cracks,
// where a turned sheet doesn't quite line up with the cells.

import ../sphere/grid { Grid }
import ../sphere/regions
import ./crust { Piece }
import ./margins { Margins }

// Lays the pieces in `top` on the surface, and patches each gap between them from its nearest side.
// `margins` are from before the plates moved.
pub fn resurface(
  grid: Grid,
  edit surface: [Piece],
  top: [Piece?],
  plate_count: Int,
  margins: Margins,
) {
  proved require has_one_plate_each(surface, plate_count) and top.size == surface.size
  proved require every cell, held in top {
    if held is some(piece) { piece.cell == cell and 0 <= piece.plate < plate_count }
  }

  claim has_one_plate_each(surface, plate_count) and shows(surface, top)
  claim every cell, held in top { held is not none or surface[cell].home is none }
  claim every cell, piece in surface {
    piece.looks_like((old surface)[cell]) or is_copied_from(piece, top)
  }

  var gaps = List<Int>()
  for cell, held in top {
    if held is some(piece) {
      surface[cell] = piece
    } else {
      surface[cell].home = none
      gaps.push(cell)
    }
  }

  // A whole layer is chosen before any of it is filled, so that both sides advance equally.
  var is_filled = top.map(held => held is not none)
  loop {
    invariant every gap in gaps { 0 <= gap < top.size and top[gap] is none }
    invariant every cell, piece in surface {
      if is_filled[cell] {
        is_copied_from(piece, top)
      } else {
        piece.looks_like((old surface)[cell])
      }
    }

    donors = gaps.map(cell => donor_for(grid, surface, is_filled, cell, margins.opens_at(cell)))
    if donors.all(donor => donor is none) { return }
    for at, cell in gaps {
      invariant every chosen in donors {
        if chosen is some(donor) { donor < is_filled.size and is_filled[donor] }
      }

      donor = donors[at] else continue
      surface[cell] = Piece { ..surface[donor], cell: u32(cell), home: none }
      is_filled[cell] = true
    }

    gaps.retain(cell => not is_filled[cell])
  }
}

// Takes the oldest neighbor, so that the two sides of a narrow rift grow by turns. A crack takes
// floor if it can, or a coast would flicker out over the floor that sinks under it.
fn donor_for(grid: Grid, surface: [Piece], is_filled: [Bool], cell: Int, is_rift: Bool) -> u32? {
  claim if result is some(donor) { donor < is_filled.size and is_filled[donor] }

  filled = grid.neighbors(cell).filter(other => is_filled[other])
  filled.min_by(other => {
    crust = surface[other].crust
    (not is_rift and crust.kind == :continent, crust.formed)
  })
}

// Returns the patched cells whose gap lies between plates, and not inside one.
pub fn between_plates(grid: Grid, surface: [Piece]) -> List<Int> {
  var found = List<Int>()
  for (_, gap) in regions.groups(grid, cell => if surface[cell].home is none {
    some(true)
  } else {
    none
  }) {
    plate = surface[gap[0]].plate
    if gap.any(cell => grid.neighbors(cell).any(other => surface[other].plate != plate)) {
      found.extend(gap)
    }
  }

  found
}

// The surface has one piece for each cell, in order, and each is on a plate that exists.
pub spec fn has_one_plate_each(surface: [Piece], plate_count: Int) -> Bool {
  every cell, piece in surface { piece.cell == cell and 0 <= piece.plate < plate_count }
}

pub spec fn shows(surface: [Piece], top: [Piece?]) -> Bool {
  top.size <= surface.size and every cell, held in top {
    if held is some(piece) { identical(surface[cell], piece) }
  }
}

pub spec fn is_copied_from(piece: Piece, top: [Piece?]) -> Bool {
  any held in top { held is some(donor) and piece.looks_like(donor) }
}
