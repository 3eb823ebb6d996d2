// The finished map. It puts the terrain together, and works out its drainage when asked.

import ./geology/crust { CrustKind }
import ./geology/drift { Drift }
import ./geology/history { Boundary }
import ./geology/plates { Plate }
import ./sphere/grid { Grid, InvalidCell, check_cell }
import ./sphere/place { InvalidPlace, Place, place_of, point_at }
import ./sphere/regions
import ./terrain/coasts
import ./terrain/features { Feature }
import ./terrain/lowlands
import ./terrain/origins { Origin }
import ./terrain/relief { Texture }
import ./terrain/sea
import ./terrain/slope
import ./water/drainage { Diversion, Drainage }

pub data Cell {
  center: Place,
  // A position in the planet's `plates`.
  plate: Int,
  // It needn't match `is_land`: a shelf is continent under the sea, and an island arc is dry floor.
  crust: CrustKind,
  // In millions of years.
  age: Int,
  // In meters above the sea. It's never 0.
  height: Int,
  // The range or trench that it's part of, as a position in the planet's `features`.
  feature: Int?,
}

pub fn Cell.is_land(self) -> Bool { @height > 0 }

pub type Planet {
  pub readonly cells: List<Cell>,
  pub readonly plates: List<Plate>,
  // It includes those that are no longer active.
  pub readonly boundaries: List<Boundary>,
  pub readonly features: List<Feature>,
  // They're where `height_at` is 0. Each ends at its first point, and has the land on its left.
  pub readonly coastlines: List<List<Place>>,
  grid: Frozen<Grid>,
  // Few cells have one, and room for it in each would make a planet half as large again.
  origins: Map<Int, Origin>,
  // The height that the plates gave each cell, before there was any sea.
  pub readonly ground: ProofOnly<List<Int>>,
}
  claim @cells.size == @grid.size()
  claim every cell in @cells { 0 <= cell.plate < @plates.size and cell.height != 0 }
  claim is_highest_ground_dry(@cells, @ground)

  // Each range and trench names a collision of its own plate, and a trench is all ocean floor.
  claim every feature in @features {
    0 <= feature.boundary < @boundaries.size
      and @boundaries[feature.boundary].motion == :colliding
      and every cell in feature.cells {
        0 <= cell < @cells.size
          and @boundaries[feature.boundary].has_plate(@cells[cell].plate)
          and (feature.kind == :range or @cells[cell].crust == :ocean)
      }
  }

  claim every number, cell in @cells {
    if cell.feature is some(feature) {
      0 <= feature < @features.size and @features[feature].cells.has(number)
    }
  }

  // Just the cells of ranges and trenches have an origin.
  claim every number, cell in @cells { @origins.has(number) == (cell.feature is not none) }

// Every land cell stood higher than every sea cell, or as high and has the lower number.
pub spec fn is_highest_ground_dry(cells: [Cell], ground: [Int]) -> Bool {
  ground.size == cells.size and every dry in 0..cells.size {
    every wet in 0..cells.size {
      if cells[dry].is_land() and not cells[wet].is_land() {
        ground[dry] > ground[wet] or (ground[dry] == ground[wet] and dry < wet)
      }
    }
  }
}

pub fn map_of(world: Drift, texture: Texture, land_count: Size) -> Planet {
  claim result.cells.count(cell => cell.is_land()) == land_count
  claim identical(result.plates, world.plates) and result.cells.size == world.surface.size
  claim result.ground == relief.heights(world, texture)
  claim every number, cell in result.cells {
    piece = world.surface[number]
    cell.plate == piece.plate
      and cell.crust == piece.crust.kind
      and cell.age == world.time - piece.crust.formed
  }

  // The collision that a feature names is the one that made it.
  claim every feature in result.features {
    every cell in feature.cells {
      features.other_plate(world, cell, feature.kind) is some(other)
        and result.boundaries[feature.boundary].is_between(result.cells[cell].plate, other)
    }
  }

  // A range is rising just if the boundary that it names is pushing one of its cells.
  claim every feature in result.features {
    feature.is_rising
      == (feature.kind == :range and any cell in feature.cells {
        world.push_on(cell) is some(push)
          and result.boundaries[feature.boundary].is_between(result.cells[cell].plate, push.against)
      })
  }

  claim every feature in result.features {
    every cell in feature.cells {
      result.origins.get(cell) is some(origin)
        and origins.is_time_of(world, cell, feature.kind, origin.time)
    }
  }

  ground = relief.heights(world, texture)
  var heights = sea.flood(ground, land_count)
  lowlands.flatten_dry_floor(edit heights, ground)

  all_features = features.find_all(world)
  feature_of = regions.group_of_each(heights.size, all_features, feature => feature.cells)
  cells = List.filled_by(heights.size, cell => {
    piece = world.surface[cell]
    Cell {
      center: place_of(world.grid.centers[cell]),
      plate: piece.plate,
      crust: piece.crust.kind,
      age: world.time - piece.crust.formed,
      height: heights[cell],
      feature: feature_of[cell],
    }
  })

  all_origins = origins.find_all(world, all_features)
  Planet {
    cells,
    plates: world.plates,
    boundaries: world.history.boundaries(world.grid, world.time),
    features: all_features,
    coastlines: coasts.trace_all(world.grid, heights),
    grid: world.grid,
    origins: all_origins,
    ground: proof_only(ground),
  }
}

// Returns the cell at a latitude and longitude, which are in degrees. It's on the same side of the
// coastlines as that place, so near a coast it may not be the nearest.
pub fn Planet.sample(self, latitude: F64, longitude: F64) -> Cell fails InvalidPlace {
  claim succeeds == place.is_on_globe(latitude, longitude)
  claim if succeeds { identical(result, @cells[@cell_at(latitude, longitude)]) }
  claim if succeeds and @height_at(latitude, longitude) returns height {
    result.is_land() == (height > 0.0)
  }

  @cells[@cell_at(latitude, longitude)]
}

// Like `sample`, but returns the cell's position in `cells`.
pub fn Planet.cell_at(self, latitude: F64, longitude: F64) -> Int fails InvalidPlace {
  claim succeeds == place.is_on_globe(latitude, longitude)

  slope.cell_at(@grid, point_at(latitude, longitude), cell => @cells[cell].height)
}

// Returns when and where the range or trench at a latitude and longitude was made, if there's one.
pub fn Planet.origin_at(self, latitude: F64, longitude: F64) -> Origin? fails InvalidPlace {
  claim succeeds == place.is_on_globe(latitude, longitude)
  claim if succeeds { identical(result, @origin_of(@cell_at(latitude, longitude))) }

  @origins.get(@cell_at(latitude, longitude))
}

// Like `origin_at`, but takes a position in `cells`, such as one of a feature's.
pub fn Planet.origin_of(self, cell: Int) -> Origin? fails InvalidCell {
  claim never panics
  claim succeeds == (0 <= cell < @cells.size)
  claim if fails refusal { refusal.cell == cell }
  claim if succeeds { (result is none) == (@cells[cell].feature is none) }

  check_cell(cell, @cells.size)
  @origins.get(cell)
}

// Returns a height in meters that slopes evenly between the centers of the cells.
pub fn Planet.height_at(self, latitude: F64, longitude: F64) -> F64 fails InvalidPlace {
  claim succeeds == place.is_on_globe(latitude, longitude)

  slope.height_at(@grid, point_at(latitude, longitude), cell => @cells[cell].height)
}

// Works out where all the water goes. Each call does that afresh, so keep the result.
pub fn Planet.drainage(self) -> Drainage {
  claim result.cell_count() == @cells.size
  claim every number, cell in @cells {
    (result.flow_of(number) is none) == (not cell.is_land() or result.stand_in == number)
  }

  claim every number, cell in @cells {
    if result.flow_of(number) is some(flow) { flow.level >= cell.height }
  }

  drainage.work_out(@grid, @cells.map(cell => cell.height))
}

// The flow at a place is that of the cell that's sampled there, whether or not it's diverted.
pub proof fn flow_is_of_the_sampled_cell(
  planet: Planet,
  diversions: [Diversion],
  latitude: F64,
  longitude: F64,
) {
  claim if planet.cell_at(latitude, longitude) returns cell
      and planet.drainage() returns water
      and water.flow_at(latitude, longitude) returns flow {
    flow == water.flow_of(cell)
  }

  claim if planet.cell_at(latitude, longitude) returns cell
      and planet.drainage() returns plain
      and plain.flow_at(latitude, longitude) returns _
      and plain.diverted(diversions) returns water
      and water.flow_at(latitude, longitude) returns flow {
    flow == water.flow_of(cell)
  }
}

// Returns the five or six cells around this one, counterclockwise.
pub fn Planet.neighbors(self, cell: Int) -> List<Int> fails InvalidCell {
  claim never panics
  claim succeeds == (0 <= cell < @cells.size)
  claim if fails refusal { refusal.cell == cell }

  check_cell(cell, @cells.size)
  @grid.neighbors(cell).map(other => Int(other))
}
