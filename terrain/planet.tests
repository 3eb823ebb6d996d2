import random
import ../geology/worlds

test "the highest ground is the land, even where it's flattened" {
  world = worlds.tipping(:continent, :ocean, 10)
  var rng = random.new(1)
  texture = Texture.new(edit rng)
  ground = relief.heights(world, texture)

  // The sort is stable, so cells that tie stay in the order of their numbers.
  ranked = List.filled_by(ground.size, cell => cell).sorted_by(cell => -ground[cell])
  for land_count in 0..=ground.size by 61 {
    cells = map_of(world, texture, land_count).cells
    for rank, cell in ranked { expect cells[cell].is_land() == (rank < land_count) }
  }
}

test "a cell's age counts from when its crust formed" {
  var rng = random.new(1)
  cells = map_of(worlds.tipping(:continent, :continent, 10), Texture.new(edit rng), 0).cells
  ages = cells.filter(cell => cell.crust == :ocean).map(cell => cell.age)
  expect ages.min() == 0 and ages.all(age => age < 20)
  expect cells.all(cell => cell.crust == :ocean or cell.age == 120)
}
