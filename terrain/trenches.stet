// How far the ocean floor is pulled down where it sinks.

import ../geology/drift { Drift }
import ../geology/mountains { bell }
import ../sphere/regions { Edge }

// In meters. The faster the plates close, the nearer a trench gets to this depth. It's at about
// three quarters of it at `brisk_closing` km per million years.
const greatest_depth = 5000.0
const brisk_closing = 25.0

// A trench is deepest this far from its boundary, and about a third as deep at `width_km` from
// there.
const deepest_km = 50.0
const width_km = 90.0

// The floor is pulled down by `depth` as it sinks under the plate `under`, which it meets at
// `edge`.
pub data Trench { depth: F64, under: Int, edge: Edge }

// A trench only lasts while the floor is sinking, so it's found from the present boundaries.
pub fn trench_at(world: Drift, cell: Int) -> Trench? {
  claim if result is not none { world.surface[cell].crust.kind == :ocean }

  margin = try world.margins.at(cell)
  contact = margin.contact
  (side, other) = (world.surface[contact.edge.inside], world.surface[contact.edge.outside])
  is_floor = side.crust.kind == :ocean and world.surface[cell].crust.kind == :ocean
  if contact.meeting.motion != :colliding or not is_floor or not side.sinks_under(other) {
    return none
  }

  deepest = greatest_depth * (contact.closing / brisk_closing).tanh()
  Trench {
    depth: deepest * bell(margin.km - deepest_km, width_km),
    under: other.plate,
    edge: contact.edge,
  }
}
