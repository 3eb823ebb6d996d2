// Remembers every boundary that there has been, since a range outlasts the collision that raised
// it.

import ../sphere/grid { Grid }
import ../sphere/place { Place }
import ./boundaries { Meeting, Motion, Stretch }

// All the places where two plates meet with one kind of motion. The same two plates may collide
// along one boundary and part along another.
pub data Boundary {
  // The lower number comes first.
  plates: (Int, Int),
  motion: Motion,
  // When it was first and last seen, in millions of years ago.
  first_seen: Int,
  last_seen: Int,
  // Where it ran when it was last seen. Each line has the first plate on its left.
  lines: List<List<Place>>,
}

pub fn Boundary.is_active(self) -> Bool { @last_seen == 0 }

pub spec fn Boundary.has_plate(self, plate: Int) -> Bool {
  @plates.0 == plate or @plates.1 == plate
}

pub spec fn Boundary.is_between(self, plate: Int, other: Int) -> Bool {
  @plates == (plate, other) or @plates == (other, plate)
}

pub type History { entries: Map<Meeting, Entry> }
  claim every at, entry in @entries.entry_list() { entry.value.number == at }

// A boundary keeps its number for good. Its times are counted from the start of the drift.
type Entry { number: Int, first_time: Int, last_time: Int, stretches: List<Stretch> }

pub fn History.new() -> History { History { entries: Map() } }

pub fn History.record(edit self, time: Int, stretches: [Stretch]) {
  for stretch in stretches {
    fresh = Entry { number: @entries.size, first_time: time, last_time: time, stretches: [] }
    edit entry = @entries.get_or_insert(stretch.meeting, fresh)
    if replace(edit entry.last_time, time) != time { entry.stretches.clear() }
    entry.stretches.push(stretch)
  }
}

// Returns a position in the list that `boundaries` makes.
pub fn History.number_of(self, meeting: Meeting) -> Int? {
  claim if result is some(number) { @lists(meeting, number) }

  @entries.get(meeting)?.number
}

pub spec fn History.lists(self, meeting: Meeting, number: Int) -> Bool {
  0 <= number < @entries.size and @entries.entry_list()[number].key == meeting
}

pub fn History.boundaries(self, grid: Grid, now: Int) -> List<Boundary> {
  claim result.size == @entries.size
  claim every number, boundary in result {
    @lists(Meeting { plates: boundary.plates, motion: boundary.motion }, number)
  }

  @entries.map((meeting, entry) => Boundary {
    plates: meeting.plates,
    motion: meeting.motion,
    first_seen: now - entry.first_time,
    last_seen: now - entry.last_time,
    lines: entry.stretches.map(stretch => stretch.line(grid)),
  })
}
