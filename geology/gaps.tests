import ./crust { Crust }

fn floor_of(plate: Int, cell: Int) -> Piece {
  Piece {
    cell: u32(cell),
    plate: u32(plate),
    home: u32(cell),
    crust: Crust { kind: :ocean, formed: -plate },
  }
}

test "a wide rift is shared between its sides, and a crack stays with its plate" {
  grid = Grid.new(12)
  north_pole = 0
  top = List<Piece?>.filled_by(grid.size(), cell => {
    z = grid.centers[cell].z
    if z.abs() < 0.4 or cell == north_pole { none } else { floor_of(Int(z < 0.0), cell) }
  })

  var surface = List.filled_by(grid.size(), cell => floor_of(2, cell))
  resurface(grid, edit surface, top, 3, Margins.new(grid, List.filled(grid.size(), 2), []))
  rift = Set.of(between_plates(grid, surface))
  for cell, piece in surface {
    z = grid.centers[cell].z
    expect piece.plate != 2 and (piece.home is none) == (top[cell] is none)
    expect rift.has(cell) == (z.abs() < 0.4)
    if z.abs() > 0.1 { expect piece.plate == Int(z < 0.0) }
  }
}
