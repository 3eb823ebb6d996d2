// Words what the demo prints about a planet.

import tectonics { Cell, Drainage, Lake, Place, Planet, River }

// There's no line for a river or a lake if the planet has none.
pub fn lines(planet: Planet, water: Drainage, rivers: [River]) -> List<Text> {
  land = planet.cells.count(cell => cell.is_land())
  var said: List<Text> = [
    "{land.with_commas()} of {planet.cells.size.with_commas()} cells are land",
  ]
  if planet.cells.find_max_by(cell => cell.height) is some(peak) {
    said.push("Highest: {describe_peak(planet, peak)}")
  }

  if planet.cells.min_by(cell => cell.height) is some(deep) {
    said.push("Deepest: {describe(planet, deep)}")
  }

  if rivers.max_by(river => river.length) is some(longest) {
    said.push("Longest river: {describe_river(longest)}")
  }

  if water.lakes.max_by(lake => lake.cells.size) is some(largest) {
    said.push("Largest lake: {describe_lake(planet, largest)}")
  }

  said
}

fn describe_peak(planet: Planet, peak: Int) -> Text {
  line = describe(planet, planet.cells[peak])
  feature = planet.features[planet.cells[peak].feature else return line]
  if feature.kind != :range { return line }
  origin = planet.origin_of(peak) else panic("each cell of a range has an origin")
  state = if feature.is_rising { "still rising" } else { "no longer rising" }
  "{line}. The range is {state}, and this cell was pushed hardest {origin.time} million years ago"
}

fn describe(planet: Planet, cell: Cell) -> Text {
  spot = "{cell.height.with_commas()} m at {spelled(cell.center)}"
  number = cell.feature else return spot
  feature = planet.features[number]
  (plate, other) = planet.boundaries[feature.boundary].plates
  "{spot}, in a {feature.kind.name} where plates {plate} and {other} collided"
}

fn describe_river(river: River) -> Text {
  km = river.length.round().to_int() else panic("a river's length is finite")
  (source, end) = (river.line[0], river.line[river.line.size - 1])
  "{km.with_commas()} km from {spelled(source)} to {spelled(end)}"
}

fn describe_lake(planet: Planet, lake: Lake) -> Text {
  water = "at a level of {lake.level.with_commas()} m, up to {lake.depth.with_commas()} m deep"
  outlet = spelled(planet.cells[lake.outlet].center)
  "{lake.cells.size.with_noun("cell")} {water}, with its outlet at {outlet}"
}

fn spelled(place: Place) -> Text {
  "{place.latitude.to_fixed(1)}, {place.longitude.to_fixed(1)}"
}
