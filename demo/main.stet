// A program that uses the package.

import cli
import io
import random
import tectonics { Drainage, InvalidArea, InvalidSettings, Planet, River, Settings }
import ./maps
import ./report

// Makes a planet, and saves maps of it in the current folder.
data Options {
  seed: Int = 1,                // which planet to make
  resolution: Int = 96,         // how fine the cells are
  plates: Int = 12,             // how many plates there are
  land: F64 = 0.3,              // the share of land, from 0 to 1
  steps: Size = 40,             // how long the plates drift, in steps of two million years
  river_area: F64 = 100_000.0,  // the least area that a river drains, in km²
  rows: Rows = 600,             // the height of each map in pixels
}

// A BMP file has to be under 4 GB.
type Rows = Int where 1 <= it <= 23_000

Options is cli.Cli

fn main() -> u8 {
  // Making a planet can take minutes, so no option is refused after that.
  claim if tectonics.generate returned _ {
    not fails InvalidSettings and not fails InvalidArea and if succeeds { result == 0 }
  }

  options = cli.read<Options>("demo") catch e { return cli.report(e) }

  // `generate` checks the settings before it makes anything, but it doesn't see the area.
  tectonics.check_river_area(options.river_area)
  planet = make_planet(options)
  water = planet.drainage()
  rivers = water.rivers(options.river_area).all
  for line in report.lines(planet, water, rivers) { Console.print(line) }
  save_maps(planet, water, rivers, options.rows)
  0
}

fn make_planet(options: Options) -> Planet {
  settings = Settings {
    resolution: options.resolution,
    plate_count: options.plates,
    land_share: options.land,
  }

  var rng = random.new(options.seed)
  tectonics.generate(settings, edit rng, options.steps)
}

// Each map is saved before the next is drawn, since a large one takes a lot of memory.
fn save_maps(planet: Planet, water: Drainage, rivers: [River], rows: Rows) {
  io.save("relief.bmp", maps.relief(planet, water, rivers, rows).bmp())
  io.save("ages.bmp", maps.ages(planet, rows).bmp())
  io.save("plates.bmp", maps.plates(planet, rows).bmp())
}
