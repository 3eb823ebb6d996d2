import ../geology/mountains
import ../geology/worlds { DrawnWorld }
import ../sphere/place { Vector, km_between, on_globe, point_at }

data SeenPush { step: Int, height: F64, from: Vector }

// Plate 0 stands still, so its crust stays on one cell, and no place of its own is carried.
fn with_still_plate(drawn: DrawnWorld) -> Drift {
  world = drawn.start()
  all_plates = [plates.turning_about(point_at(0.0, 0.0), 0.0)] + world.plates[1..]
  worlds.restarted(world, all_plates, world.surface.map(piece => piece.crust))
}

test "a range's origin is the hardest of all the pushes on its cell, allowing for erosion" {
  var times = Set<Int>()
  for seed in 1..=6 {
    var world = with_still_plate(DrawnWorld { resolution: 14, plate_count: 12, seed })
    var pushes = List<List<SeenPush>>.filled(world.grid.size(), [])
    for step in 1..=40 {
      world.step()
      for cell, piece in world.surface {
        if piece.plate != 0 or piece.home is none {
          pushes[cell].clear()
        } else if world.margins.at(cell) is some(margin) {
          push = mountains.push_at(world.surface, margin, 0) else continue
          edge = margin.contact.edge
          from = on_globe(world.grid.centers[edge.inside] + world.grid.centers[edge.outside])
          pushes[cell].push(SeenPush { step, height: push.height, from })
        }
      }
    }

    ranges = features.find_all(world).filter(feature => feature.kind == :range)
    for cell, origin in find_all(world, ranges) {
      if world.surface[cell].plate != 0 or world.surface[cell].home is none { continue }
      hardest = try pushes[cell].max_by(push => push.height * F64(0.97).powi(40 - push.step))
      (latitude, longitude) = (origin.place.latitude, origin.place.longitude)
      expect origin.time == 2 * (40 - hardest.step)
      expect km_between(point_at(latitude, longitude), hardest.from) < 1e-6
      times.add(origin.time)
    }
  }

  expect times.has(0) and times.size > 10
}
