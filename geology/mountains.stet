// Raises mountains beside collisions, and wears them down. They belong to the crust, so they go on
// traveling with it after the collision is over.

import ./crust { Piece, Push, Uplift }
import ./margins { Margin }
import ./plates { step_length }

// How a collision shapes the crust on one side. The crest is `crest_km` from the boundary, and
// rises by `rise` meters for each km that the plates close.
table Belt   | crest_km: F64 | width_km: F64 | rise: F64 {
  fold       | 60.0          | 380.0         | 10.0
  coastal    | 200.0         | 230.0         | 6.0
  island_arc | 120.0         | 130.0         | 6.0
}

// In meters. Rock flows under its own weight, so a range grows more slowly as it nears this height.
const greatest_uplift = 8500.0

// The share of a range that's left after a step's erosion. It keeps 97% every two million years, so
// it halves in about 45.
const kept_each_step = F64(0.97).pow(F64(step_length) / 2.0)

// Returns none for ocean floor that sinks, since that makes a trench instead.
fn belt_on(side: Piece, other: Piece) -> Belt? {
  match (side.crust.kind, other.crust.kind) {
    (:continent, :continent) => :fold
    (:continent, :ocean) => :coastal
    (:ocean, _) => if side.sinks_under(other) { none } else { :island_arc }
  }
}

// Returns the push that a cell with this margin gets in the step that ends at `time`.
pub fn push_at(surface: [Piece], margin: Margin, time: Int) -> Push? {
  contact = margin.contact
  if contact.meeting.motion != :colliding { return none }
  other = surface[contact.edge.outside]
  belt = try belt_on(surface[contact.edge.inside], other)
  height =
    belt.rise * contact.closing * F64(step_length) * bell(margin.km - belt.crest_km, belt.width_km)
  Push { height, against: other.plate, time, edge: contact.edge }
}

// Takes one step's erosion off a range, if there is one.
pub fn wear_down(edit uplift: Uplift?) {
  if edit uplift is some(range) {
    range.height *= kept_each_step
    range.hardest.height *= kept_each_step
  }
}

// Returns a cell's uplift once it has had this push too.
pub fn after_push(uplift: Uplift?, push: Push) -> Uplift {
  before = uplift else return Uplift { height: push.height, hardest: push }
  Uplift {
    height: before.height + push.height * (1.0 - before.height / greatest_uplift),
    hardest: if push.height > before.hardest.height { push } else { before.hardest },
  }
}

// Falls smoothly from 1 at an offset of 0, through about a third at `width`.
pub fn bell(offset: F64, width: F64) -> F64 { (-(offset / width).powi(2)).exp() }
