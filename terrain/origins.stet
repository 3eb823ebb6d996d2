// Works out when and where each cell of a range or a trench was made.

import ../geology/drift { Drift }
import ../geology/plates
import ../sphere/place { Place, place_of }
import ./features { Feature, FeatureKind }
import ./trenches { trench_at }

// A range's cell has the origin of its hardest push, and a trench's that of the present collision.
pub data Origin {
  // In millions of years ago. The latest step is 0.
  time: Int,
  // The point on the boundary that it came from, carried along with the cell's plate ever since.
  place: Place,
}

// Returns the origin of each of the features' cells.
pub fn find_all(world: Drift, all_features: [Feature]) -> Map<Int, Origin> {
  claim every cell: Int {
    if result.get(cell) is some(origin) {
      any feature in all_features {
        feature.cells.has(cell) and is_time_of(world, cell, feature.kind, origin.time)
      }
    } else {
      every feature in all_features { not feature.cells.has(cell) }
    }
  }

  var found = Map<Int, Origin>()
  found.reserve(all_features.sum(feature => feature.cells.size))
  for feature in all_features {
    for cell in feature.cells { found[cell] = origin_at(world, cell, feature.kind) }
  }

  found
}

fn origin_at(world: Drift, cell: Int, kind: FeatureKind) -> Origin {
  piece = world.surface[cell]
  (time, edge) = match kind {
    :range => {
      push = piece.crust.uplift?.hardest else panic("a range has been raised")
      (world.time - push.time, push.edge)
    }
    :trench => (0, trench_at(world, cell)?.edge else panic("a trench is sinking"))
  }

  turn_since = plates.rotation(world.plates[piece.plate], time)
  Origin { time, place: place_of(turn_since.apply(edge.middle(world.grid))) }
}

// A trench's time is 0, and a range's counts from the push that its crust records as the hardest.
pub spec fn is_time_of(world: Drift, cell: Int, kind: FeatureKind, time: Int) -> Bool {
  match kind {
    :range => world.surface.get(cell) is some(piece)
      and piece.crust.uplift is some(uplift)
      and time == world.time - uplift.hardest.time
    :trench => time == 0
  }
}
