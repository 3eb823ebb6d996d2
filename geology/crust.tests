pub fn piece_of(plate: Int, kind: CrustKind, formed: Int, cell: Int = 0) -> Piece {
  Piece { cell: u32(cell), plate: u32(plate), home: u32(cell), crust: Crust { kind, formed } }
}

// Each plate's push has its own time and edge.
pub fn push_of(height: F64, against: Int) -> Push {
  Push { height, against, time: 2 * against, edge: Edge { inside: 0, outside: u32(against) } }
}

// A range that plate 1 has raised in a single push.
pub fn uplift_of(height: F64) -> Uplift { Uplift { height, hardest: push_of(height, 1) } }

test "even the newest floor sinks under the oldest continent" {
  (floor, continent) = (piece_of(0, :ocean, 80), piece_of(1, :continent, -3000))
  settled = settle(2, each([floor, continent], [continent, floor]))
  expect settled.top == [some(continent), none] and settled.sunk == [floor]
}

expect piece_of(1, :ocean, -10).sinks_under(piece_of(0, :ocean, -100))
expect piece_of(1, :continent, -10).sinks_under(piece_of(0, :continent, -100))

test "the order in which plates arrive doesn't matter" (drawn: List<(CrustKind, u8, u8)>) {
  arrivals = List.filled_by(drawn.size, plate => {
    (kind, formed, cell) = drawn[plate]
    piece_of(plate, kind, formed % 3, cell % 3)
  })

  settled = settle(3, arrivals)
  expect settled.top == settle(3, arrivals.reversed()).top
  expect arrivals.all(piece => settled.top.has(piece) != settled.sunk.has(piece))
}
