// How far the ocean floor is pulled down where it sinks.

import ../geology/drift { Drift }
import ../geology/mountains { bell }
import ../sphere/regions { Edge }

// The floor is pulled down by `depth` as it sinks under the plate `under`, which it meets at
// `edge`.
pub data Trench { depth: F64, under: Int, edge: Edge }

// A trench only lasts while the floor is sinking, so it's found from the present boundaries.
pub fn trench_at(world: Drift, cell: Int) -> Trench? {
  claim if result is not none { world.surface[cell].crust.kind == :ocean }

  margin = try world.margins.at(cell)
  contact = margin.contact
  (side, other) = (world.surface[contact.edge.inside], world.surface[contact.edge.outside])
  is_floor = side.crust.kind == :ocean and world.surface[cell].crust.kind == :ocean
  if contact.meeting.motion != :colliding or not is_floor or not side.sinks_under(other) {
    return none
  }

  Trench {
    depth: 5000.0 * (contact.closing / 25.0).tanh() * bell(margin.km - 50.0, 90.0),
    under: other.plate,
    edge: contact.edge,
  }
}
