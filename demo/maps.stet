// Draws maps of a planet.

import tectonics { Drainage, Motion, Planet, River }
import ./picture { Color, Picture, color }

const sea_colors: List<(F64, u32)> = [
  (-9000.0, 0x06122e),
  (-5500.0, 0x14396b),
  (-3000.0, 0x2a67a0),
  (-400.0, 0x4f97c4),
  (0.0, 0x8fcbdc),
]

const land_colors: List<(F64, u32)> = [
  (0.0, 0x4a8a4c),
  (600.0, 0x86a95c),
  (1400.0, 0xc9b97a),
  (3000.0, 0x96704c),
  (4800.0, 0x8d8078),
  (6500.0, 0xffffff),
]

const age_colors: List<(F64, u32)> = [
  (0.0, 0xd7301f),
  (25.0, 0xfdd049),
  (60.0, 0x58b368),
  (110.0, 0x2b8cbe),
  (200.0, 0x3f2d7a),
]

const lake_color: u32 = 0x5fb0e0
const river_color: u32 = 0x1c55c8

// The terrain, with its lakes and rivers.
pub fn relief(planet: Planet, water: Drainage, rivers: [River], rows: Size) -> Picture {
  var map = terrain(planet, rows)
  for river in rivers { draw_river(edit map, water, river) }

  // The lakes go on top, so that a river stops at the very shore.
  map.paint_over(place => {
    _ = try water.flow_at(place.latitude, place.longitude)?.lake
    color(lake_color)
  })

  map
}

fn draw_river(edit map: Picture, water: Drainage, river: River) {
  for at, cell in river.cells {
    flow = water.flow_of(cell) else panic("a river is on land")

    // A bold river would show on both sides of a narrow lake.
    if flow.lake is not none and water.flow_of(flow.drains_to)?.lake == flow.lake { continue }
    map.draw_line(
      river.line[at..at + 2],
      color(river_color),
      radius_for(water.area_of(flow.catchment)),
    )
  }
}

// In pixels. A river that drains 100,000 km² is a pixel wide, and it doubles for 16 times the area.
fn radius_for(area: F64) -> F64 { 0.5 * (area / 100_000.0).pow(0.25) }

// Heights, lit from the northwest.
fn terrain(planet: Planet, rows: Size) -> Picture {
  picture.paint(rows, place => {
    height = planet.height_at(place.latitude, place.longitude)
    slope = height - planet.height_at(min(place.latitude + 0.3, 90.0), place.longitude - 0.3)
    (colors, contrast) = if height > 0.0 { (land_colors, 0.45) } else { (sea_colors, 0.15) }
    light = color(if slope > 0.0 { 0xffffff } else { 0 })
    ramp(colors, height).mix(light, contrast * (slope.abs() / 1200.0).tanh())
  })
}

// The age of the ocean floor, from red for the newest to purple. Continents are gray.
pub fn ages(planet: Planet, rows: Size) -> Picture {
  picture.paint(rows, place => {
    cell = planet.sample(place.latitude, place.longitude)
    if cell.crust == :ocean { ramp(age_colors, F64(cell.age)) } else { color(0x999999) }
  })
}

// Plates in pale colors, with their ranges in brown and trenches in navy, under the coastlines and
// the active boundaries.
pub fn plates(planet: Planet, rows: Size) -> Picture {
  var map = picture.paint(rows, place => {
    cell = planet.sample(place.latitude, place.longitude)
    tint = plate_color(cell.plate)
    feature = cell.feature else return tint
    tint.mix(color(if planet.features[feature].kind == :range { 0x6b3e12 } else { 0x0a1a50 }), 0.5)
  })

  for line in planet.coastlines { map.draw_line(line, color(0x555555)) }
  for boundary in planet.boundaries {
    if not boundary.is_active() { continue }
    for line in boundary.lines { map.draw_line(line, color(ink_for(boundary.motion))) }
  }

  map
}

table ink_for(motion: Motion) -> u32 {
  :colliding => 0xe00000
  :parting   => 0x0040ff
  :sliding   => 0x008a00
}

// Steps of the golden angle keep the hues far apart, however many plates there are.
fn plate_color(plate: Int) -> Color {
  hue = 137.5 * F64(plate)
  Color { red: pale_level(hue), green: pale_level(hue + 120.0), blue: pale_level(hue + 240.0) }
}

fn pale_level(degrees: F64) -> F64 { 218.0 + 32.0 * degrees.to_radians().cos() }

fn ramp(stops: [(F64, u32)], value: F64) -> Color {
  for at in 1..stops.size {
    ((low, below), (high, above)) = (stops[at - 1], stops[at])
    if value < high {
      return color(below).mix(color(above), max(value - low, 0.0) / (high - low))
    }
  }

  color(stops[stops.size - 1].1)
}
