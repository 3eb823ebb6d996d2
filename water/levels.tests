import ../sphere/grid { north_pole }
import ./terrains { DrawnTerrain }

test stand_in {
  [5, 2, 9, 2]  => 1
  [5, 2, -9, 2] => none
}

test "a crater fills to its lowest pass, unless it has a sea of its own" {
  (floor, level) = each((10, 30), (-10, -10))
  var crater = terrains.rings([floor, 50, 20, -100])
  crater.heights[crater.grid.neighbors(north_pole)[2]] = 30
  expect find_all(crater.grid, crater.heights)[north_pole] == level
}

test "on a flat planet with no sea, the first cell is below all the others" {
  expect find_all(Grid.new(1), List.filled(12, 1)) == [0] + List.filled(11, 1)
}

test "a cell's level is the first at which a rising sea gets to it" (drawn: DrawnTerrain) {
  terrains.Terrain { grid, heights } = drawn.terrain()
  var expected = heights.map(height => if height < 0 { some(height) } else { none })
  if expected.all(level => level is none) { expected[try heights.find(try heights.min())] = 0 }
  for level in 1..=drawn.highest {
    while List.filled_by(grid.size(), cell => cell).first_where(cell => {
      expected[cell] is none
        and heights[cell] <= level
        and grid.neighbors(cell).any(other => expected[other] is not none)
    }) is some(flooded) {
      expected[flooded] = level
    }
  }

  expect find_all(grid, heights).map(level => some(level)) == expected
}
