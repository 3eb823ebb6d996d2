// A plate's crust, kept on a copy of the grid that turns with the plate. Moving crust from cell to
// cell would round its position at every step, so that coasts would smear and slow plates would
// stick. A sheet is only rounded once, when it's laid on the globe, so the plate stays rigid.

import extra/space { Mat3 }
import ../sphere/grid { Grid }
import ./crust { Crust, Piece }

// The keys are homes: the cells where the crust would be if the plate hadn't turned.
pub type Sheet = Map<Int, Crust>

// Returns an empty sheet for each plate. `owners` has each cell's plate. A sheet that grew to that
// size by itself would leave as much memory again behind it.
pub fn with_room_for(owners: [Int], plate_count: Size) -> List<Sheet> {
  var sizes = List.filled(plate_count, 0), sheets = List<Sheet>.filled(plate_count, Map())
  for plate in owners { sizes[plate] += 1 }
  for plate, size in sizes { sheets[plate].reserve(size) }
  sheets
}

// Returns the part of a sheet that's over this cell once it has made this turn.
pub fn home_of(grid: Grid, turn: Mat3<F64>, cell: Int) -> Int {
  grid.nearest(turn.transpose().apply(grid.centers[cell]))
}

// Returns a piece for each cell that each plate's sheet covers, once it has made its turn.
pub fn lay_all(grid: Grid, sheets: [Sheet], turns: [Mat3<F64>]) -> List<Piece> {
  claim every piece in result { 0 <= piece.plate < sheets.size }
  claim every piece in result {
    piece.home is some(home) and identical(sheets[piece.plate].get(home), some(piece.crust))
  }

  var pieces = List<Piece>(), last_tried_by = List<Int?>.filled(grid.size(), none)
  for plate, sheet in sheets {
    // Crust may cover the center of the cell that it lands in, or a neighbor's, or both or neither.
    var nearby = List<Int>()
    for home, _ in sheet {
      landing = grid.nearest(turns[plate].apply(grid.centers[home]))
      if replace(edit last_tried_by[landing], plate) != plate { nearby.push(landing) }
      for cell in grid.neighbors(landing) {
        if replace(edit last_tried_by[cell], plate) != plate { nearby.push(cell) }
      }
    }

    for cell in nearby {
      home = home_of(grid, turns[plate], cell)
      if sheet.get(home) is some(crust) {
        pieces.push(Piece { cell: u32(cell), plate: u32(plate), home: u32(home), crust })
      }
    }
  }

  pieces
}

// `lost` has the plate and the home of each piece of crust.
pub fn remove_all(edit sheets: [Sheet], lost: Set<(Int, Int)>) {
  claim every plate in 0..sheets.size {
    every home: Int {
      if lost.has((plate, home)) {
        not sheets[plate].has(home)
      } else {
        identical(sheets[plate].get(home), (old sheets)[plate].get(home))
      }
    }
  }

  for crust in lost {
    invariant every plate in 0..sheets.size {
      every home: Int {
        if lost.has((plate, home)) and not _rest.has((plate, home)) {
          not sheets[plate].has(home)
        } else {
          identical(sheets[plate].get(home), (old sheets)[plate].get(home))
        }
      }
    }

    _ = sheets[crust.0].swap_remove(crust.1)
  }
}
