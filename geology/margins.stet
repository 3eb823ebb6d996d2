// The land and sea floor that's near enough to a boundary to be shaped by it.

import ../sphere/grid { Grid }
import ../sphere/place { km_between }
import ../sphere/regions
import ./boundaries { Contact, Stretch }

// A cell's nearest contact, whose edge has the cell's own plate on the inside. `km` is measured
// from the edge's inside cell, so that even the coarsest grid has cells at the boundary itself.
pub data Margin { contact: Contact, km: F64 }

pub type Margins { contacts: List<Contact>, reached: List<regions.Reach?> }

const width_km = 800.0

pub fn Margins.new(grid: Grid, owners: [Int], stretches: [Stretch]) -> Margins {
  var contacts = List<Contact>()
  for stretch in stretches {
    for contact in stretch.contacts {
      contacts.extend([contact, Contact { ..contact, edge: contact.edge.reversed() }])
    }
  }

  sources = contacts.map(contact => Int(contact.edge.inside))
  reached = regions.spread(grid, sources, (source, cell) => {
    km = km_between(grid.centers[sources[source]], grid.centers[cell])
    if km <= width_km and owners[cell] == owners[sources[source]] { km } else { none }
  })

  Margins { contacts, reached }
}

// Returns none for a cell that's deep inside its plate.
pub fn Margins.at(self, cell: Int) -> Margin? {
  reach = try @reached[cell]
  Margin { contact: @contacts[reach.source], km: reach.distance }
}

pub fn Margins.opens_at(self, cell: Int) -> Bool {
  @at(cell) is some(margin) and margin.contact.closing < 0.0
}

pub spec fn Margins.is_opening(self, cell: Int) -> Bool {
  0 <= cell < @reached.size
    and @reached[cell] is some(reach)
    and 0 <= reach.source < @contacts.size
    and @contacts[reach.source].closing < 0.0
}
