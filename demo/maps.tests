import random
import tectonics { Place, Settings }

test "a planet that's all sea is drawn in blue" {
  var rng = random.new(1)
  planet = tectonics.generate(Settings { resolution: 4, plate_count: 5, land_share: 0.0 }, edit rng)
  water = planet.drainage()
  file = relief(planet, water, water.rivers(0.0).all, 10).bmp()
  expect file.starts_with("BM") and file.le32(2) == u32(file.size) and file.size == 54 + 4 * 200
  expect file.le32(18) == 20 and file.le32(22) == 10
  expect file[54..].chunks(4).all(pixel => pixel[0] > pixel[1] > pixel[2])
}

fn rainy_planet() -> Planet {
  var rng = random.new(2)
  tectonics.generate(Settings { resolution: 12, plate_count: 12, land_share: 0.8 }, edit rng)
}

// Reads the colors back from the picture's file, with the rows from south to north.
fn pixels_of(map: Picture) -> List<u32> {
  map.bmp()[54..].chunks(4).map(pixel => (pixel.le32(0) else panic("it has 4 bytes")) & 0xffffff)
}

test "lakes are drawn whole, and rivers everywhere else that they run" {
  planet = rainy_planet()
  water = planet.drainage()
  rivers = water.rivers(1_000_000.0)
  drawn = pixels_of(relief(planet, water, rivers.all, 180))
  bare = pixels_of(terrain(planet, 180))
  for at, pixel in drawn {
    flow = water.flow_at(F64(at / 360) - 89.5, F64(at % 360) - 179.5)
    expect (pixel == lake_color) == (flow?.lake is not none)
    expect [lake_color, river_color, bare[at]].has(pixel)
  }

  ends = rivers.all.filter_map(river => water.flow_of(try river.cells.last())?.drains_to)
  for number, cell in planet.cells {
    // Where the sea is shallow, a river ends on the coast within a pixel of a sea cell's center.
    if not cell.is_land() and ends.has(number) { continue }

    // Near a pole, a line that's straight on the map strays over other cells.
    if cell.center.latitude.abs() > 60.0 or water.flow_of(number)?.lake is not none { continue }
    row = (cell.center.latitude + 90.0).to_int_clamped(0, 179)
    column = (cell.center.longitude + 180.0).floor_mod(360.0).to_int_clamped(0, 359)
    expect (drawn[row * 360 + column] == river_color) == (rivers.river_of(number) is not none)
  }

  crossed = rivers.all.flat_map(river => river.cells)
  expect crossed.any(cell => water.flow_of(cell)?.lake is not none)
}

test "a greater river is drawn bolder, and none is drawn within a lake" {
  water = rainy_planet().drainage()
  river = water.rivers(0.0).all[0]
  line: List<Place> = [
    Place { latitude: 0.2, longitude: 0.0 },
    Place { latitude: 9.0, longitude: 40.0 },
  ]
  var inked = List<Int>()
  for at, cell in river.cells {
    // Each stretch is drawn along the same line, so only its boldness differs.
    var map = picture.paint(90, _ => color(0))
    draw_river(edit map, water, River { ..river, cells: [cell], line })
    count = pixels_of(map).count(pixel => pixel == river_color)
    is_within_lake = at + 1 < river.cells.size
      and river.cells[at..at + 2].all(end => water.flow_of(end)?.lake is not none)
    expect (count == 0) == is_within_lake
    if not is_within_lake { inked.push(count) }
  }

  expect inked.size < river.cells.size
  expect inked.is_sorted() and inked[inked.size - 1] > 2 * inked[0]
}

test "old floor is blue and continent gray, and a range darkens its plate's color" {
  set_time_limit(120s)
  var rng = random.new(2)
  planet =
    tectonics.generate(Settings { resolution: 96, plate_count: 12, land_share: 0.3 }, edit rng)
  (by_age, by_plate) = (pixels_of(ages(planet, 600)), pixels_of(plates(planet, 600)))

  floor = planet.sample(10.05, -64.05)
  expect floor.crust == :ocean and floor.age == 152 and floor.plate == 3
  expect rgb_at(by_age, 10.05, -64.05) == (52, 95, 158)
  expect rgb_at(by_plate, 10.05, -64.05) == (237, 186, 230)

  peak = planet.sample(9.15, 85.05)
  expect peak.crust == :continent and peak.plate == 9
  expect planet.features[try peak.feature].kind == :range
  expect rgb_at(by_age, 9.15, 85.05) == (153, 153, 153)
  expect rgb_at(by_plate, 9.15, 85.05) == (147, 142, 130)
}

// The map has 600 rows, so a pixel is 0.3 degrees across.
fn rgb_at(pixels: [u32], latitude: F64, longitude: F64) -> (u32, u32, u32) {
  row = ((latitude + 90.0) / 0.3).to_int_clamped(0, 599)
  column = ((longitude + 180.0) / 0.3).to_int_clamped(0, 1199)
  hex = pixels[row * 1200 + column]
  (hex >> 16, (hex >> 8) & 255, hex & 255)
}
