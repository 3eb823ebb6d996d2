import ../sphere/grid { north_pole }
import ./crust { piece_of }

test "a wide rift is shared between its sides, and a crack stays with its plate" {
  grid = Grid.new(12)
  top = List<Piece?>.filled_by(grid.size(), cell => {
    z = grid.centers[cell].z
    plate = Int(z < 0.0)
    if z.abs() < 0.4 or cell == north_pole { none } else { piece_of(plate, :ocean, -plate, cell) }
  })

  var surface = List.filled_by(grid.size(), cell => piece_of(2, :ocean, -2, cell))
  resurface(grid, edit surface, top, 3, Margins.new(grid, List.filled(grid.size(), 2), []))
  rift = Set.of(between_plates(grid, surface))
  for cell, piece in surface {
    z = grid.centers[cell].z
    expect piece.plate != 2 and (piece.home is none) == (top[cell] is none)
    expect rift.has(cell) == (z.abs() < 0.4)
    if z.abs() > 0.1 { expect piece.plate == Int(z < 0.0) }
  }
}
