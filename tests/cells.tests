// Looking up a cell by its number.

import tectonics { InvalidCell }
import ./geometry { point_of }
import ./planets { earthlike, make, start, usual }
import ./refusals { refusal_of }

test "a cell's neighbors go counterclockwise around it" {
  world = make(earthlike, 1)
  for number, cell in world.cells {
    ring = world.neighbors(number).map(other => point_of(world.cells[other].center))
    for at, neighbor in ring {
      expect neighbor.cross(ring[(at + 1) % ring.size]).dot(point_of(cell.center)) > 0.0
    }
  }
}

test "a number that isn't a cell's is refused, and the program goes on" {
  set_time_limit(120s)
  var simulation = start(usual, 2)
  for _ in 0..40 { simulation.step() }
  world = simulation.planet()
  water = world.drainage()
  found = water.rivers(100_000.0)
  for number in [92_162, -1, 4_294_967_296] {
    message = "there's no cell with the number {number}"
    expect water.flow_of(number) fails InvalidCell(refusal) and refusal.cell == number
    expect refusal_of(() => water.flow_of(number)) == message
    expect refusal_of(() => found.river_of(number)) == message
    expect refusal_of(() => world.origin_of(number)) == message
    expect refusal_of(() => world.neighbors(number)) == message
    expect refusal_of(() => simulation.plate_of(number)) == message
  }

  expect water.flow_of(92_161)?.drains_to == 87_603 and found.river_of(92_161) is none
  expect world.origin_of(92_161) is none and simulation.plate_of(92_161) == 6
  expect world.neighbors(92_161) == [73_922, 73_828, 92_067, 92_160, 87_603, 87_602]
}
