import random
import ../geology/worlds

test "the highest ground is the land, even where it's flattened" {
  world = worlds.tipping(:continent, :ocean, 10)
  var rng = random.new(1)
  texture = Texture.new(edit rng)
  ground = relief.heights(world, texture)

  // The sort is stable, so cells that tie stay in the order of their numbers.
  ranked = List.filled_by(ground.size, cell => cell).sorted_by(cell => -ground[cell])
  for land_count in 0..=ground.size by 61 {
    cells = map_of(world, texture, land_count).cells
    for rank, cell in ranked { expect cells[cell].is_land() == (rank < land_count) }
  }
}
