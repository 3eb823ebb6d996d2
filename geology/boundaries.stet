// Finds where plates meet, and whether they're colliding, parting or sliding there.

import vectors { vec3 }
import ../sphere/grid { Grid }
import ../sphere/place { Place, Vector, place_of }
import ../sphere/regions { Edge }
import ./plates { Plate, velocity }

pub type Motion = colliding | parting | sliding

// A boundary is all the places where two plates meet with one kind of motion. Its shape changes
// from step to step, but this doesn't. The lower plate number comes first.
pub data Meeting { plates: (Int, Int), motion: Motion }

// An edge between two plates. They approach at `closing` km per million years, which is negative
// where they move apart.
pub data Contact { edge: Edge, meeting: Meeting, closing: F64 }

// An unbroken line of contacts along one boundary.
pub data Stretch { meeting: Meeting, contacts: List<Contact> }

// Plates are sliding if they pass within 20 degrees of parallel to their boundary.
const sliding_sine = F64(20).to_radians().sin()

// Cells' edges zigzag, so a boundary's direction is averaged over up to this far on either side.
// Each edge gets it at most about half a cell spacing further.
const smoothing_km = 200.0
const edges_per_spacing = 2.0
const least_smoothing_edges = 3

pub fn meeting_of(plate: Int, other: Int, motion: Motion) -> Meeting {
  Meeting { plates: (min(plate, other), max(plate, other)), motion }
}

// `speed` is how fast one plate passes the other, and `closing` is the part of that which is head
// on.
fn classify(closing: F64, speed: F64) -> Motion {
  if closing.abs() <= sliding_sine * speed { return :sliding }
  if closing > 0.0 { :colliding } else { :parting }
}

// `owners` has each cell's plate. Each edge between plates is in exactly one stretch.
pub fn survey(grid: Grid, all_plates: [Plate], owners: [Int]) -> List<Stretch> {
  var stretches = List<Stretch>()
  for outline in regions.outlines(grid, cell => some(owners[cell])) {
    // A loop may begin in the middle of a border, which would cut that border in two.
    start = outline.find_where(edge => owners[edge.outside] != owners[outline[0].outside]) else 0
    edges = outline[start..] + outline[..start]
    for border in edges.chunks_by(edge => owners[edge.outside]) {
      (plate, other) = (owners[border[0].inside], owners[border[0].outside])
      if plate > other { continue }  // The other plate's outline has this border too.
      is_loop = border.size == outline.size
      contacts = contacts_along(grid, border, is_loop, all_plates, plate, other)
      for run in contacts.chunks_by(contact => contact.meeting) {
        stretches.push(Stretch { meeting: run[0].meeting, contacts: run })
      }
    }
  }

  stretches
}

fn contacts_along(
  grid: Grid,
  border: [Edge],
  is_loop: Bool,
  all_plates: [Plate],
  plate: Int,
  other: Int,
) -> List<Contact> {
  window = smoothing_edges(grid, border)
  List.filled_by(border.size, at => {
    edge = border[at]
    middle = edge.middle(grid)
    passing = velocity(all_plates[plate], middle) - velocity(all_plates[other], middle)
    closing = passing.dot(outward(grid, border, is_loop, at, window))
    Contact {
      edge,
      meeting: meeting_of(plate, other, classify(closing, passing.length())),
      closing,
    }
  })
}

// A short border may curl right around a small plate, so this stops short of its far side.
fn smoothing_edges(grid: Grid, border: [Edge]) -> Int {
  edges = (edges_per_spacing * smoothing_km / grid.spacing_km()).to_int_clamped()
  usual = max(edges, least_smoothing_edges)
  (border.size / 2 - 1).clamp(1, usual)
}

// Returns the direction straight across a border. Nearer edges count for more.
fn outward(grid: Grid, border: [Edge], is_loop: Bool, at: Int, window: Int) -> Vector {
  var sum = vec3(0.0, 0.0, 0.0)
  for near in at - window..=at + window {
    if not is_loop and not 0 <= near < border.size { continue }
    edge = border[near.floor_mod(border.size)]
    across = grid.centers[edge.outside] - grid.centers[edge.inside]
    sum += across * F64(window + 1 - (near - at).abs())
  }

  sum.normalize_or_zero()
}

// Returns the cells' corners that the stretch passes through.
pub fn Stretch.line(self, grid: Grid) -> List<Place> {
  var places: List<Place> = [corner_ahead(grid, @contacts[0].edge.reversed())]
  for contact in @contacts { places.push(corner_ahead(grid, contact.edge)) }
  places
}

fn corner_ahead(grid: Grid, edge: Edge) -> Place {
  place_of(
    grid.centers[edge.inside] + grid.centers[edge.outside] + grid.centers[edge.cell_ahead(grid)]
  )
}
