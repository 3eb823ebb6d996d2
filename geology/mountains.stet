// Raises mountains beside collisions, and wears them down. They belong to the crust, so they go on
// traveling with it after the collision is over.

import ./crust { Piece, Push, Uplift }
import ./margins { Margin }

// How a collision shapes the crust on one side. The crest is `crest_km` from the boundary, and
// rises by `rise` meters for each km that the plates close.
table Belt   | crest_km: F64 | width_km: F64 | rise: F64 {
  fold       | 60.0          | 380.0         | 10.0
  coastal    | 200.0         | 230.0         | 6.0
  island_arc | 120.0         | 130.0         | 6.0
}

// In meters. Rock flows under its own weight, so a range grows more slowly as it nears this height.
const greatest_uplift = 8500.0

// The share of a range that's left after a step's erosion. It halves in about 45 million years.
const kept_each_step = 0.97

// Returns none for ocean floor that sinks, since that makes a trench instead.
fn belt_on(side: Piece, other: Piece) -> Belt? {
  match (side.crust.kind, other.crust.kind) {
    (:continent, :continent) => :fold
    (:continent, :ocean) => :coastal
    (:ocean, _) => if side.sinks_under(other) { none } else { :island_arc }
  }
}

// Returns what a cell with this margin gains in a step of this many million years, which ends at
// `time`.
pub fn push_at(surface: [Piece], margin: Margin, step_length: Int, time: Int) -> Push? {
  contact = margin.contact
  if contact.meeting.motion != :colliding { return none }
  other = surface[contact.edge.outside]
  belt = try belt_on(surface[contact.edge.inside], other)
  height =
    belt.rise * contact.closing * F64(step_length) * bell(margin.km - belt.crest_km, belt.width_km)
  Push { height, against: other.plate, time, edge: contact.edge }
}

// Returns a cell's uplift after one more step of erosion, and perhaps a push.
pub fn after_step(uplift: Uplift?, push: Push?) -> Uplift? {
  var next = uplift else return push.map(first => Uplift { height: first.height, hardest: first })
  next.height *= kept_each_step
  next.hardest.height *= kept_each_step
  added = push else return next
  next.height += added.height * (1.0 - next.height / greatest_uplift)
  if added.height > next.hardest.height { next.hardest = added }
  next
}

// Falls smoothly from 1 at an offset of 0, through about a third at `width`.
pub fn bell(offset: F64, width: F64) -> F64 { (-(offset / width).powi(2)).exp() }
