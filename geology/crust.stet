// The crust that plates carry, and which of it sinks where they overlap.

import ../sphere/regions { Edge }

pub type CrustKind = ocean | continent

// Times are in millions of years since the drift began, so the first crust formed before 0.
pub data Crust { kind: CrustKind, formed: Int, uplift: Uplift? = none }

// How many meters collisions have added in all, and the hardest push in any one step. Both heights
// wear down alike, so a later push only has to beat what's left of that one.
pub data Uplift { height: F64, hardest: Push }

// What one step of a collision adds to a cell, in meters. It came at `time`, from meeting the plate
// `against` at `edge`. That's where the boundary was on the globe then, so it doesn't move with the
// plate.
pub data Push { height: F64, against: Int, time: Int, edge: Edge }

// The crust that a plate has over one cell. `home` is where the plate's sheet keeps it. A patch,
// which only covers a crack until the next step, has none. A step holds three pieces for each
// cell, which is much of its memory, so their numbers are narrow.
pub data Piece { cell: u32, plate: u32, home: u32?, crust: Crust }

// `top` has the piece that's left on each cell, if any came there.
pub data Settled { top: List<Piece?>, sunk: List<Piece> }

// Where like meets like, the plates' numbers decide, so that the same side wins all along a
// boundary. Sinking the older floor instead lets each side win in patches, which shreds both
// plates.
pub fn Piece.sinks_under(self, other: Piece) -> Bool {
  claim if @crust.kind != other.crust.kind { result == (@crust.kind == :ocean) }

  match (@crust.kind, other.crust.kind) {
    (:ocean, :continent) => true
    (:continent, :ocean) => false
    else => @plate > other.plate
  }
}

pub proof fn exactly_one_side_sinks(a: Piece, b: Piece) {
  claim if a.plate != b.plate { a.sinks_under(b) != b.sinks_under(a) }
}

// Leaves one piece on each cell that any came to, and sinks the rest.
pub fn settle(cell_count: Size, arrivals: [Piece]) -> Settled {
  claim result.top.size == cell_count and are_from(result.top, arrivals)
  claim every piece in arrivals { is_covered(piece, result.top) }

  // What isn't left on top is sunk, and nothing else is.
  claim every piece in arrivals {
    identical(result.top[piece.cell], some(piece))
      or any lost in result.sunk { identical(lost, piece) }
  }

  claim every piece in result.sunk {
    any came in arrivals { identical(came, piece) }
  }

  // A continent is only ever lost to another plate's continent.
  claim every piece in result.sunk { piece.crust.kind == :ocean or has_rival(piece, arrivals) }

  var top = List<Piece?>.filled(cell_count, none), sunk = List<Piece>()
  for piece in arrivals {
    held = top[piece.cell] else {
      top[piece.cell] = piece
      continue
    }

    if piece.plate == held.plate { panic("a plate brings one piece to a cell") }
    (upper, lower) = if piece.sinks_under(held) { (held, piece) } else { (piece, held) }
    top[piece.cell] = upper
    sunk.push(lower)
  }

  Settled { top, sunk }
}

// They're the same but for their mountains.
pub spec fn Crust.is_like(self, other: Crust) -> Bool {
  @kind == other.kind and @formed == other.formed
}

pub spec fn Piece.is_like(self, other: Piece) -> Bool {
  @cell == other.cell
    and @plate == other.plate
    and @home == other.home
    and @crust.is_like(other.crust)
}

pub spec fn Piece.looks_like(self, other: Piece) -> Bool {
  @plate == other.plate and @crust.is_like(other.crust)
}

pub spec fn Piece.is_kept_at(self, plate: Int, home: Int) -> Bool {
  @plate == plate and @home == some(home)
}

pub spec fn Crust.is_new_floor(self, now: Int) -> Bool { @kind == :ocean and @formed == now }

// Each piece on top is one that came to that cell.
pub spec fn are_from(top: [Piece?], arrivals: [Piece]) -> Bool {
  every cell, held in top {
    if held is some(piece) {
      piece.cell == cell and arrivals.any(came => identical(came, piece))
    }
  }
}

// Something is on top of this piece's cell, and it isn't ocean over a continent.
pub spec fn is_covered(piece: Piece, top: [Piece?]) -> Bool {
  0 <= piece.cell < top.size
    and top[piece.cell] is some(upper)
    and (piece.crust.kind == :ocean or upper.crust.kind == :continent)
}

// Another plate brings a continent to the same cell.
pub spec fn has_rival(piece: Piece, arrivals: [Piece]) -> Bool {
  any other in arrivals {
    other.cell == piece.cell and other.plate != piece.plate and other.crust.kind == :continent
  }
}
