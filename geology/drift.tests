import random
import ../sphere/place { point_at }
import ../sphere/regions
import ./crust { CrustKind }
import ./worlds { DrawnWorld }

fn Drift.piece_at(self, latitude: F64, longitude: F64) -> Piece {
  @surface[@grid.nearest(point_at(latitude, longitude))]
}

// In 20 steps, the northern plate turns by 18 degrees.
test "a moving continent rides over the ocean" {
  world = worlds.tipping(:continent, :ocean, 20)
  expect world.piece_at(-12.0, -90.0).crust.kind == :continent
  expect world.piece_at(-22.0, -90.0).crust.kind == :ocean
}

test "a moving ocean sinks under a continent, and takes none of it" {
  world = worlds.tipping(:ocean, :continent, 20)
  for cell, center in world.grid.centers {
    piece = world.surface[cell]
    if center.z < 0.02 { expect piece.plate == 1 and piece.crust.kind == :continent }
  }
}

test "parting plates both gain new floor, which is youngest in the middle" {
  world = worlds.tipping(:continent, :continent, 40)
  (south, middle, north) =
    (world.piece_at(6.0, 90.0), world.piece_at(20.0, 90.0), world.piece_at(33.0, 90.0))
  expect [south, middle, north].all(piece => piece.crust.kind == :ocean and piece.crust.formed > 0)
  expect south.plate == 1 and north.plate == 0
  expect middle.crust.formed > max(south.crust.formed, north.crust.formed) + 30
}

test "a lone plate keeps all of its crust, however far it turns" {
  var rng = random.new(each(1, 2))
  plate = plates.random_plate(edit rng)
  var world = worlds.lone_plate(6, plate, cell => Crust { kind: :continent, formed: -cell })
  before = world.sheets[0]
  for _ in 0..100 { world.step() }
  expect world.sheets[0] == before
  expect world.surface.count(piece => piece.home != piece.cell) > world.grid.size() / 2
}

test "a continent that only ever meets ocean loses nothing" (seed: Int) {
  drawn = DrawnWorld { resolution: 4, plate_count: 6, seed }.start()
  owners = drawn.surface.map(piece => piece.plate)

  // The last plate loses to every other where like meets like.
  first_crust =
    owners.map(plate => Crust { kind: if plate == 5 { :continent } else { :ocean }, formed: 0 })
  var world = worlds.restarted(drawn, drawn.plates, first_crust)
  for _ in 0..60 {
    world.step()
    for home, plate in owners {
      expect (world.sheets[5].get(home)?.kind == :continent) == (plate == 5)
    }
  }
}

test "no floor forms where plates collide head on" {
  var world = worlds.tipping(:continent, :continent, 0)
  for _ in 0..40 {
    world.step()
    for piece in world.surface {
      if piece.crust.kind == :ocean { expect world.grid.centers[piece.cell].y > -0.1 }
    }
  }
}

// The other side gets a little too, since a jog in a sliding boundary opens a gap behind it.
test "plates that mostly slide make floor on the side where they move apart" {
  world = worlds.turning(each(45.0, 80.0), :continent, :continent, 20)
  floor = world.surface.filter(piece => piece.crust.kind == :ocean)
  expect floor.count(piece => world.grid.centers[piece.cell].y > 0.0) > floor.size * 3 / 4
}

test "a gap gets new floor just if it's between plates that are moving apart" (drawn: DrawnWorld) {
  var world = drawn.start()
  for step in 1..=12 {
    covered = Set.of(world.arrivals().map(piece => Int(piece.cell)))
    world.step()
    for (is_covered, gap) in regions.groups(world.grid, cell => some(covered.has(cell))) {
      if is_covered { continue }
      rim = gap.flat_map(cell => world.grid.neighbors(cell).map(other => Int(other)))
      sides = Set.of((gap + rim).map(cell => world.surface[cell].plate))
      for cell in gap {
        piece = world.surface[cell]
        is_rift = sides.size > 1 and (world.margins.at(cell)?.contact.closing else 0.0) < 0.0
        expect (piece.home is not none) == is_rift
        if is_rift {
          expect piece.crust.kind == :ocean and piece.crust.formed == 2 * step
        }
      }
    }
  }
}

// In 200 steps the north turns half way around, so all of the losing plate's first crust has gone
// under. Any that it still carried would then come up on the far side.
test "crust that sank never comes up again" {
  (north, south) =
    each((CrustKind.ocean, CrustKind.continent), (:ocean, :ocean), (:continent, :continent))
  world = worlds.tipping(north, south, 260)
  sinking_plate = if north == south { 1 } else { 0 }
  for piece in world.surface {
    is_near_axis = world.grid.centers[piece.cell].x.abs() > 0.95
    if piece.plate == sinking_plate and not is_near_axis { expect piece.crust.formed > 0 }
  }
}

test "a plate carries on what stayed on top, and what met no cell or continent" (
  drawn: DrawnWorld,
) {
  var world = drawn.start()
  for _ in 0..12 {
    var expected = copy world.sheets
    for edit carried in expected {
      for _, edit held in carried { mountains.wear_down(edit held.uplift) }
    }

    for (plate, home) in world.overrun_floor() { _ = expected[plate].swap_remove(home) }
    arrivals = world.arrivals()
    world.step()
    for piece in arrivals { _ = expected[piece.plate].swap_remove(try piece.home) }
    for piece in world.surface {
      if piece.home is some(home) { expected[piece.plate][home] = piece.crust }
    }

    expect world.sheets == expected
  }
}

// Plate 1 is the southern half of the globe, with a strip of continent all along its edge. The rest
// is floor, so any of plate 0 that got past the strip would stay on top.
fn expect_strip_holds(resolution: Int, cells_wide: F64, both: [Plate], steps: Size) {
  grid = Grid.new(resolution)
  far_shore = -cells_wide * grid.spacing_km() / place.radius_km
  var world = worlds.laid_out(grid, both, center => {
    (Int(center.z < 0.0), if far_shore < center.z < 0.0 { :continent } else { :ocean })
  })

  for _ in 0..steps {
    world.step()
    turn = plates.rotation(both[1], world.time)
    for piece in world.surface.filter(each_one => each_one.plate == 0) {
      expect world.grid.centers[sheet.home_of(world.grid, turn, piece.cell)].z > far_shore
    }
  }
}

fn head_on() -> List<Plate> {
  [0.0, 180.0].map(longitude => plates.turning_about(point_at(0.0, longitude), 50.0))
}

test "floor doesn't jump over a continent that's narrower than a step" {
  expect_strip_holds(96, 2.0, head_on(), 1)
}

test "floor that's between the cells' centers doesn't slip under a continent" {
  expect_strip_holds(24, 2.0, head_on(), 40)
}

// Hurrying the plates moves them as many cells in a step as they'd go on a much finer grid.
test "no floor gets past a continent, however the plates move" (seed: Int) {
  (hurry, steps) = each((1.0, 40), (20.0, 5))
  var rng = random.new(seed)
  both = List.filled_by(2, _ => {
    plates.turning_about(place.random_point(edit rng), hurry * 50.0 * rng.float())
  })

  expect_strip_holds(6 + rng.below(9), 1.5 + rng.float(), both, steps)
}

test "a narrow continent leaves new floor wherever it has been" {
  grid = Grid.new(96)
  cell_wide = grid.spacing_km() / place.radius_km

  // At longitude 90, this ring goes two and a half cells north.
  both = [0.0, 100.0].map(speed => plates.turning_about(point_at(0.0, 0.0), speed))
  var world = worlds.laid_out(grid, both, center => {
    if center.z.abs() < cell_wide / 2.0 { (1, :continent) } else { (0, :ocean) }
  })

  world.step()
  for cell, center in world.grid.centers {
    if center.y > 0.99 and 0.0 < center.z < 1.2 * cell_wide {
      expect world.surface[cell].crust.kind == :ocean and world.surface[cell].crust.formed == 2
    }
  }
}

test "the floor that a step makes agrees with the boundaries that it reports" (drawn: DrawnWorld) {
  var world = drawn.start()
  for _ in 0..12 {
    world.step()
    for cell, piece in world.surface {
      motion = world.margins.at(cell)?.contact.meeting.motion
      if motion == :colliding { expect piece.crust.formed < world.time }
      if motion == :parting and world.margins.at(cell)?.km == 0.0 { expect piece.home is not none }
    }
  }
}

test "a continent that stands still doesn't flicker out over the floor that sinks under it" {
  var world = worlds.tipping(:ocean, :continent, 0)
  for _ in 0..20 {
    world.step()
    for cell, center in world.grid.centers {
      if center.y < -0.5 and center.z >= 0.02 { expect world.surface[cell].crust.kind == :ocean }
    }
  }
}

test "a collision only turns floor into continent where a plate brings one" (drawn: DrawnWorld) {
  var world = drawn.start()
  for _ in 0..12 {
    before = world
    world.step()
    for cell, piece in world.surface {
      was_colliding = before.margins.at(cell)?.contact.meeting.motion == :colliding
      is_coast = world.grid.neighbors(cell).any(other => {
        world.surface[other].crust.kind == :ocean
          and world.surface[other].crust.formed < world.time
          and world.surface[other].home is not none
      })

      if was_colliding and is_coast and piece.crust.kind == :continent {
        expect piece.home is not none
      }
    }
  }
}

test "all the crust that a plate carries wears down, unless a collision pushes it" (
  drawn: DrawnWorld,
) {
  var world = drawn.start()
  for _ in 0..12 {
    before = copy world.sheets
    world.step()
    pushed = Set.of(world.surface.filter_map(piece => {
      is_pushed = world.margins.at(piece.cell)?.contact.meeting.motion == :colliding
      if is_pushed { some((Int(piece.plate), Int(try piece.home))) } else { none }
    }))

    for plate, carried in world.sheets {
      for home, now in carried {
        if now.formed == world.time or pushed.has((plate, home)) { continue }
        height = (try before[plate].get(home)).uplift?.height else 0.0
        expect (now.uplift?.height else 0.0).is_near(0.97 * height, 1e-9)
      }
    }
  }
}

test "a range that's pushed wears down once, and before the push is added" (drawn: DrawnWorld) {
  var world = drawn.start()
  for _ in 0..12 {
    before = copy world.sheets
    world.step()
    for cell, piece in world.surface {
      (home, push) = (piece.home else continue, world.push_on(cell) else continue)
      worn = 0.97 * (before[piece.plate].get(home)?.uplift?.height else 0.0)
      if piece.crust.formed < world.time {
        expect (try piece.crust.uplift).height.is_near(
          worn + push.height * (1.0 - worn / 8500.0),
          1e-9,
        )
      }
    }
  }
}

// Plates 0 and 1 meet head on, with the same kind of crust. Plate 0 wins, but it's only a strip,
// and behind it is the floor of plate 2, which moves with it. Returns the percentage of plate 1
// that shows again, of what has gone right under the strip where they're fastest.
fn percent_past(resolution: Int, kind: CrustKind, strip_km: F64, closing: F64, steps: Size) -> F64 {
  far_shore = strip_km / place.radius_km
  all_plates = [0.0, 180.0, 0.0].map(
    longitude => plates.turning_about(point_at(0.0, longitude), closing / 2.0)
  )
  var world = worlds.laid_out(Grid.new(resolution), all_plates, center => {
    if center.z < 0.0 { (1, kind) } else if center.z < far_shore { (0, kind) } else { (2, :ocean) }
  })

  for _ in 0..steps { world.step() }

  turns_back = all_plates.map(plate => plates.rotation(plate, -world.time))
  behind = world.surface.filter(piece => {
    center = world.grid.centers[piece.cell]
    center.x.abs() < 0.25
      and turns_back[0].apply(center).z > far_shore
      and turns_back[1].apply(center).z < 0.0
  })

  expect behind.size > 50
  100.0 * F64(behind.count(piece => piece.plate == 1 and piece.crust.formed < 0)) / F64(behind.size)
}

// README.md gives these figures.
test "much of a continent gets past a strip of another that's narrower than a step" {
  set_time_limit(120s)
  (strip_km, percent, give_or_take) = each((60.0, 80.0, 3.0), (120.0, 35.0, 3.0), (240.0, 1.0, 0.5))
  expect percent_past(256, :continent, strip_km, 90.0, 10).is_near(percent, give_or_take)
}

test "little crust gets past its like, where that's two cells wider than a step" {
  (resolution, closing, steps) = each((24, 100.0, 30), (48, 30.0, 40), (48, 100.0, 15))
  strip_km = closing * F64(step_length) + 2.0 * Grid.new(resolution).spacing_km()
  expect percent_past(resolution, each(CrustKind.all), strip_km, closing, steps) < 2.0
}
