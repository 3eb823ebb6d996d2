import ./boundaries
import ./worlds { DrawnWorld }

test "a margin is on its cell's own plate, within 800 km of that plate's edge" (drawn: DrawnWorld) {
  var world = drawn.start()
  for _ in 0..5 { world.step() }
  (grid, owners) = (world.grid, world.surface.map(piece => Int(piece.plate)))
  for cell, plate in owners {
    is_at_edge = grid.neighbors(cell).any(other => owners[other] != plate)
    expect (world.margins.at(cell)?.km == 0.0) == is_at_edge
    margin = world.margins.at(cell) else continue
    edge = margin.contact.edge
    expect owners[edge.inside] == plate and owners[edge.outside] != plate
    expect margin.contact.meeting
      == boundaries.meeting_of(plate, owners[edge.outside], margin.contact.meeting.motion)
    expect margin.km == km_between(grid.centers[edge.inside], grid.centers[cell])
      and margin.km <= 800.0
  }
}
