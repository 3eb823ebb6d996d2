import random
import tectonics { Settings }

test "a peak's line says whether its range is rising and when it was pushed, if it's in one" {
  var rng = random.new(2)
  planet =
    tectonics.generate(Settings { resolution: 16, plate_count: 12, land_share: 0.3 }, edit rng)
  for number, cell in planet.cells {
    ending = try describe_peak(planet, number).strip_prefix(describe(planet, cell))
    if cell.feature is some(range) and planet.features[range].kind == :range {
      is_rising = planet.features[range].is_rising
      expect ending.starts_with(". The range is still rising,") == is_rising
      expect ending.starts_with(". The range is no longer rising,") != is_rising
      expect ending.ends_with(" hardest {(try planet.origin_of(number)).time} million years ago")
    } else {
      expect ending == ""
    }
  }

  ranges = planet.features.filter(feature => feature.kind == :range)
  expect ranges.any(range => range.is_rising) and ranges.any(range => not range.is_rising)
}
