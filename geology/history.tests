import ./plates
import ./worlds { DrawnWorld }

data Sighting { time: Int, meeting: Meeting, line: List<Place> }

test "the history agrees with a plain list of all that was ever seen" (drawn: DrawnWorld) {
  var world = drawn.start(), sightings = List<Sighting>()
  for step in 0..=20 {
    if step > 0 { world.step() }
    owners = world.surface.map(piece => Int(piece.plate))
    for stretch in boundaries.survey(world.grid, world.plates, owners) {
      line = stretch.line(world.grid)
      sightings.push(Sighting { time: 2 * step, meeting: stretch.meeting, line })
    }
  }

  listed = world.history.boundaries(world.grid, world.time)
  expect listed.size == Set.of(sightings.map(sighting => sighting.meeting)).size
  for number, boundary in listed {
    meeting = Meeting { plates: boundary.plates, motion: boundary.motion }
    own = sightings.filter(sighting => sighting.meeting == meeting)
    (first, last) = ((try own.first()).time, (try own.last()).time)
    expect boundary.first_seen == 40 - first and boundary.last_seen == 40 - last
    expect boundary.is_active() == (last == 40)
    expect boundary.lines == own.filter(seen => seen.time == last).map(seen => seen.line)
    expect world.history.number_of(meeting) == number
  }
}

test "a boundary that comes back keeps its number, and when it was first seen" {
  grid = Grid.new(1)
  north = grid.centers.map(center => Int(center.z < 0.0))
  still = List.filled(2, plates.turning_about(grid.centers[0], 0.0))
  stretches = boundaries.survey(grid, still, north)
  var history = History.new()
  for time in 0..=20 by 2 {
    history.record(time, if [4, 6, 14].has(time) { stretches } else { [] })
  }

  [boundary] = history.boundaries(grid, 20) else panic("expected one boundary")
  expect boundary.first_seen == 16 and boundary.last_seen == 6 and boundary.lines.size == 1
}
