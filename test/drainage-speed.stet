// Times drainage and rivers against making the planet, and fails if they take over half as long.
// The same goes for diverting every land cell. Each takes about a fiftieth or less, so a busy
// machine shouldn't matter.

import random
import tectonics { Diversion, Drainage, Planet, Settings }

const resolution = 48

fn main() -> u8 {
  var is_fast_enough = true
  for plate_count in [1, 12] {
    for land_share in [0.0, 0.3, 0.7, 0.999, 1.0] {
      var rng = random.new(2)
      start = Clock.monotonic()
      planet = tectonics.generate(Settings { resolution, plate_count, land_share }, edit rng)
      made = Clock.monotonic()

      // An area of 0 puts all the land in rivers, which is the most work.
      water = planet.drainage()
      rivers = water.rivers(0.0).all
      (making, draining) = (made - start, Clock.monotonic() - made)
      Console.print(
        "{plate_count} plates, {land_share} land, {rivers.size} rivers: made in {making.ms()} ms, drained in {draining.ms()} ms"
      )

      diversions = by_gentlest_slopes(planet, water)
      listed = Clock.monotonic()
      mouths = water.diverted(diversions).mouths
      diverting = Clock.monotonic() - listed
      Console.print(
        "  {diversions.size} cells diverted to {mouths.size} mouths in {diverting.ms()} ms"
      )
      if max(draining, diverting) * 2 > making { is_fast_enough = false }
    }
  }

  if is_fast_enough { 0 } else { 1 }
}

// Lists every land cell. Each goes to the highest land that's below its level, which makes long
// rivers, or keeps its course if there's none.
fn by_gentlest_slopes(planet: Planet, water: Drainage) -> List<Diversion> {
  var diversions = List<Diversion>()
  for cell in 0..planet.cells.size {
    flow = water.flow_of(cell) else continue
    around =
      planet.neighbors(cell).filter_map(other => some(((try water.flow_of(other)).level, other)))
    gentlest = around.filter(((level, _)) => level < flow.level).max()
    diversions.push(Diversion {
      cell,
      drains_to: gentlest.map(((_, other)) => other) else flow.drains_to,
    })
  }

  diversions
}
