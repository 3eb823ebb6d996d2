// Picks out the ranges and trenches, and the boundary that caused each.

import ../geology/boundaries { meeting_of }
import ../geology/drift { Drift }
import ../sphere/regions
import ./trenches { trench_at }

// A range may be under the sea, as most of an island arc is.
pub type FeatureKind = range | trench

// A connected group of cells that one boundary raised or pulled down. `boundary` and `cells` are
// positions in the planet's lists.
pub data Feature {
  kind: FeatureKind,
  boundary: Int,
  cells: List<Int>,
  // It's a range, and its boundary pushed at least one of its cells in the latest step.
  is_rising: Bool,
}

// In meters. Anything less is only foothills or a dip.
const least_relief = 1000.0

pub fn find_all(world: Drift) -> List<Feature> {
  claim every feature in result {
    every cell in feature.cells {
      0 <= cell < world.surface.size
        and other_plate(world, cell, feature.kind) is some(other)
        and world.history.lists(
          meeting_of(world.surface[cell].plate, other, :colliding),
          feature.boundary,
        )
    }
  }

  claim every feature in result { not feature.cells.is_empty() }

  claim every feature in result {
    feature.is_rising
      == (feature.kind == :range and any cell in feature.cells {
        world.push_on(cell) is some(push) and other_plate(world, cell, :range) == some(push.against)
      })
  }

  // No cell is in both a range and a trench.
  claim every feature in result {
    every other in result {
      every cell in feature.cells { other.kind == feature.kind or not other.cells.has(cell) }
    }
  }

  causes = List.filled_by(world.grid.size(), cell => cause_at(world, cell))
  found = regions.groups(world.grid, cell => causes[cell])
  found.map((((kind, boundary), cells)) => {
    is_rising = kind == :range and cells.any(cell => is_pushed_by_its_cause(world, cell))
    Feature { kind, boundary, cells, is_rising }
  })
}

fn is_pushed_by_its_cause(world: Drift, cell: Int) -> Bool {
  world.push_on(cell) is some(push)
    and push.against == world.surface[cell].crust.uplift?.hardest.against
}

// An old range can be dragged into a trench, and then the cell counts as whichever is greater.
fn cause_at(world: Drift, cell: Int) -> (FeatureKind, Int)? {
  piece = world.surface[cell]
  trench = trench_at(world, cell)
  net_rise = (piece.crust.uplift?.height else 0.0) - (trench?.depth else 0.0)
  if piece.crust.uplift is some(uplift) and net_rise >= least_relief {
    (:range, collision_of(world, piece.plate, uplift.hardest.against))
  } else if trench is some(sinking) and net_rise <= -least_relief {
    (:trench, collision_of(world, piece.plate, sinking.under))
  } else {
    none
  }
}

fn collision_of(world: Drift, plate: Int, other: Int) -> Int {
  world.history.number_of(meeting_of(plate, other, :colliding))
    else panic("every collision is recorded")
}

// The plate that pushed this cell up hardest, or that it's sinking under.
pub spec fn other_plate(world: Drift, cell: Int, kind: FeatureKind) -> Int? {
  match kind {
    :range => world.surface[cell].crust.uplift?.hardest.against
    :trench => trench_at(world, cell)?.under
  }
}
