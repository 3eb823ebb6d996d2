// A program that uses the package.

import cli
import io
import random
import tectonics { Cell, InvalidArea, InvalidSettings, Lake, Place, Planet, River, Settings }
import ./maps

// Makes a planet, and saves maps of it in the current folder.
data Options {
  seed: Int = 1,                // which planet to make
  resolution: Int = 96,         // how fine the cells are
  plates: Int = 12,             // how many plates there are
  land: F64 = 0.3,              // the share of land, from 0 to 1
  steps: Size = 40,             // how long the plates drift, in steps of two million years
  river_area: F64 = 100_000.0,  // the least area that a river drains, in km²
  rows: Rows = 600,             // the height of each map in pixels
}

// A BMP file has to be under 4 GB.
type Rows = Int where 1 <= it <= 23_000

Options is cli.Cli

fn main() -> u8 {
  // Making a planet can take minutes, so no option is refused after that.
  claim if tectonics.generate returned _ {
    not fails InvalidSettings and not fails InvalidArea and if succeeds { result == 0 }
  }

  options = cli.read<Options>("demo") catch e { return cli.report(e) }
  settings = Settings {
    resolution: options.resolution,
    plate_count: options.plates,
    land_share: options.land,
  }

  // `generate` checks the settings before it makes anything.
  tectonics.check_river_area(options.river_area)
  var rng = random.new(options.seed)
  planet = tectonics.generate(settings, edit rng, options.steps)
  water = planet.drainage()
  rivers = water.rivers(options.river_area).all

  land = planet.cells.count(cell => cell.is_land())
  Console.print("{land.with_commas()} of {planet.cells.size.with_commas()} cells are land")
  if planet.cells.find_max_by(cell => cell.height) is some(peak) {
    Console.print("Highest: {describe_peak(planet, peak)}")
  }

  if planet.cells.min_by(cell => cell.height) is some(deep) {
    Console.print("Deepest: {describe(planet, deep)}")
  }

  if rivers.max_by(river => river.length) is some(longest) {
    Console.print("Longest river: {describe_river(longest)}")
  }

  if water.lakes.max_by(lake => lake.cells.size) is some(largest) {
    Console.print("Largest lake: {describe_lake(planet, largest)}")
  }

  io.save("relief.bmp", maps.relief(planet, water, rivers, options.rows).bmp())
  io.save("ages.bmp", maps.ages(planet, options.rows).bmp())
  io.save("plates.bmp", maps.plates(planet, options.rows).bmp())
  0
}

fn describe_peak(planet: Planet, peak: Int) -> Text {
  line = describe(planet, planet.cells[peak])
  feature = planet.features[planet.cells[peak].feature else return line]
  if feature.kind != :range { return line }
  origin = planet.origin_of(peak) else panic("each cell of a range has an origin")
  state = if feature.is_rising { "still rising" } else { "no longer rising" }
  "{line}. The range is {state}, and this cell was pushed hardest {origin.time} million years ago"
}

fn describe(planet: Planet, cell: Cell) -> Text {
  spot = "{cell.height.with_commas()} m at {spelled(cell.center)}"
  number = cell.feature else return spot
  feature = planet.features[number]
  (plate, other) = planet.boundaries[feature.boundary].plates
  "{spot}, in a {feature.kind.name} where plates {plate} and {other} collided"
}

fn describe_river(river: River) -> Text {
  km = river.length.round().to_int() else panic("a river's length is finite")
  (source, end) = (river.line[0], river.line[river.line.size - 1])
  "{km.with_commas()} km from {spelled(source)} to {spelled(end)}"
}

fn describe_lake(planet: Planet, lake: Lake) -> Text {
  water = "at a level of {lake.level.with_commas()} m, up to {lake.depth.with_commas()} m deep"
  outlet = spelled(planet.cells[lake.outlet].center)
  "{lake.cells.size.with_noun("cell")} {water}, with its outlet at {outlet}"
}

fn spelled(place: Place) -> Text {
  "{place.latitude.to_fixed(1)}, {place.longitude.to_fixed(1)}"
}
