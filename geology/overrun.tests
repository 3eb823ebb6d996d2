import random
import ../sphere/place { on_globe, point_at, random_point }
import ./crust { Crust }

test "floor is only overrun by a continent that's in its way" {
  grid = Grid.new(32)
  [floor, ahead, behind] =
    [0.0, 5.0, -5.0].map(east => grid.nearest(point_at(0.0, east))) else panic("three")

  // The floor goes 9 degrees east.
  both = [500.0, 0.0].map(speed => plates.turning_about(point_at(90.0, 0.0), speed))
  (home, kind) = (each(ahead, behind), each(crust.CrustKind.all))
  sheets: List<Sheet> = [
    Map.of_pairs([(floor, Crust { kind: :ocean, formed: 0 })]),
    Map.of_pairs([(home, Crust { kind, formed: 0 })]),
  ]

  expect find(grid, sheets, both, 0, 2).has((0, floor)) == (home == ahead and kind == :continent)
}

test "searching by zones finds what trying every pair of plates does" (seed: Int, start: u8) {
  var rng = random.new(seed), sheets = List<Sheet>.filled(12, Map()), expected = Set<(Int, Int)>()
  grid = Grid.new(1 + rng.below(20))
  top_speed = each(50.0, 400.0)
  all_plates =
    sheets.map(_ => plates.turning_about(random_point(edit rng), top_speed * rng.float()))

  // Continents are scarce, so that most zones have few.
  for home in 0..grid.size() {
    sheets[rng.below(12)][home] = Crust {
      kind: if rng.below(20) == 0 { :continent } else { :ocean },
      formed: 0,
    }
  }

  times = [Int(start), Int(start) + 2]
  for plate, sheet in sheets {
    for other, rival in sheets {
      turns = times.map(time => {
        plates.rotation(all_plates[other], -time) * plates.rotation(all_plates[plate], time)
      })

      for home, held in sheet {
        if other == plate or held.kind != :ocean { continue }
        (from, to) = (turns[0].apply(grid.centers[home]), turns[1].apply(grid.centers[home]))
        if crosses_continent(grid, rival, from, to) { expected.add((plate, home)) }
      }
    }
  }

  expect find(grid, sheets, all_plates, times[0], times[1]) == expected
}

test "no side of a cell is shorter than least_side_km divided by the resolution" {
  resolution = each(1, 2, 5, 12, 48)
  grid = Grid.new(resolution)
  for cell, center in grid.centers {
    // A cell's corner is as far from its center as from two neighbors' centers.
    ring = grid.neighbors(cell).map(other => grid.centers[other] - center)
    corners = List.filled_by(ring.size, at => on_globe(ring[at].cross(ring[(at + 1) % ring.size])))
    for at, corner in corners {
      expect km_between(corner, corners[(at + 1) % ring.size]) >= least_side_km / F64(resolution)
    }
  }
}
