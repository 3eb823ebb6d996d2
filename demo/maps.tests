import random
import tectonics { Settings }

test "a planet that's all sea is drawn in blue" {
  var rng = random.new(1)
  planet = tectonics.generate(Settings { resolution: 4, plate_count: 5, land_share: 0.0 }, edit rng)
  file = relief(planet, 10).bmp()
  expect file.starts_with("BM") and file.le32(2) == u32(file.size) and file.size == 54 + 4 * 200
  expect file.le32(18) == 20 and file.le32(22) == 10
  expect file[54..].chunks(4).all(pixel => pixel[0] > pixel[1] > pixel[2])
}
