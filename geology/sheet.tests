import random
import ./plates

test "laying sheets finds what trying every plate on every cell does" (seed: Int, time: u16) {
  grid = Grid.new(1 + seed.floor_mod(6))
  var rng = random.new(seed), sheets = List<Sheet>.filled(4, Map()), expected = List<Piece>()
  turns = sheets.map(_ => plates.rotation(plates.random_plate(edit rng), time))
  for home in 0..grid.size() {
    sheets[rng.below(4)][home] = Crust { kind: :ocean, formed: -home }
  }

  for plate, sheet in sheets {
    for cell, center in grid.centers {
      home = try grid.centers.find_max_by(start => turns[plate].apply(start).dot(center))
      if sheet.get(home) is some(crust) {
        expected.push(Piece { cell: u32(cell), plate: u32(plate), home: u32(home), crust })
      }
    }
  }

  expect lay_all(grid, sheets, turns).sorted_by(piece => (piece.plate, piece.cell)) == expected
}
