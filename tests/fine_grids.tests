// A fine planet is slow to make, so each of these is held to the rules of every subject at once.

import tectonics { Planet, Settings }
import ../water/drainage
import ./features
import ./land
import ./origins
import ./planets { DrawnSettings, make }
import ./plates

// From 10 up, a margin is more than one cell wide. At 32 it's four.
type Fine = Int where 5 <= it <= 32

test "the rules hold where margins are several cells wide" (
  resolution: Fine,
  drawn: DrawnSettings,
) {
  set_time_limit(120s)
  expect_every_rule(drawn.planet(resolution), drawn.land_in_255)
}

test "the rules hold on a grid that's fine enough to draw" {
  set_time_limit(120s)
  expect_every_rule(make(Settings { resolution: 96, plate_count: 12, land_share: 0.4 }, 2), 102)
}

fn expect_every_rule(world: Planet, land_in_255: u8) {
  land.expect_likely_cells(world, land_in_255)
  land.expect_coasts_at_sea_level(world)
  land.expect_land_on_the_left(world)
  plates.expect_boundaries_where_plates_touch(world)
  plates.expect_first_plates_on_the_left(world)
  features.expect_collisions_named(world)
  features.expect_rising_beside_collisions(world)
  origins.expect_origins_nearby(world)
  drainage.expect_rules(world.drainage(), world.cells.map(cell => cell.height))
}
