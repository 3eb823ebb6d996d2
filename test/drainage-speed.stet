// Times drainage and rivers against making the planet, and fails if they take over half as long.
// They take about a fiftieth, so a busy machine shouldn't matter.

import random
import tectonics { Settings }

const resolution = 48

fn main() -> u8 {
  var is_fast_enough = true
  for plate_count in [1, 12] {
    for land_share in [0.0, 0.3, 0.7, 0.999, 1.0] {
      var rng = random.new(2)
      start = Clock.monotonic()
      planet = tectonics.generate(Settings { resolution, plate_count, land_share }, edit rng)
      made = Clock.monotonic()

      // An area of 0 puts all the land in rivers, which is the most work.
      rivers = planet.drainage().rivers(0.0).all
      (making, draining) = (made - start, Clock.monotonic() - made)
      Console.print(
        "{plate_count} plates, {land_share} land, {rivers.size} rivers: made in {making.ms()} ms, drained in {draining.ms()} ms"
      )
      if draining * 2 > making { is_fast_enough = false }
    }
  }

  if is_fast_enough { 0 } else { 1 }
}
