// Where all of a planet's water goes.

part diversions, journeys

import math { pi }
import ../sphere/grid { Grid, InvalidCell, check_cell }
import ../sphere/place { InvalidPlace, point_at, radius_km }
import ../sphere/regions
import ../terrain/slope
import ./circles
import ./courses
import ./flows { Flow, on_land, runs_downstream }
import ./lakes { Lake }
import ./levels
import ./rivers { InvalidArea, Rivers, check_river_area }
import ./spills

pub type Drainage {
  pub readonly lakes: List<Lake>,
  // The cells that drain straight to the sea or its stand-in, in rising order.
  pub readonly mouths: List<Int>,
  // On a planet with no sea, the lowest cell takes its place.
  pub readonly stand_in: Int?,
  flows: List<Flow?>,
  grid: Frozen<Grid>,
  heights: List<Int>,
}
  claim @flows.size == @heights.size and @flows.size == @grid.size()

  // Just the sea and its stand-in have no flow.
  claim every cell, held in @flows { (held is none) == (@heights[cell] <= 0 or @stand_in == cell) }

  claim every cell, held in @flows {
    if held is some(flow) {
      flow.level >= @heights[cell]
        and any other in @grid.neighbors(cell) { Int(other) == flow.drains_to }
    }
  }

  claim runs_downstream(@flows)

  // A lake's water only goes to another of its cells, or to its outlet.
  claim every cell, held in @flows {
    if held is some(flow) and flow.lake is some(number) {
      0 <= number < @lakes.size
        and @lakes[number].cells.has(cell)
        and flow.level == @lakes[number].level
        and flow.level > @heights[cell]
        and (@flows[flow.drains_to]?.lake == number or flow.drains_to == @lakes[number].outlet)
    }
  }

  claim every lake in @lakes {
    0 <= lake.outlet < @flows.size and @flows[lake.outlet]?.lake is none
  }

  claim every cell: Int {
    @mouths.has(cell) == (0 <= cell < @flows.size and @flows[cell]?.mouth == cell)
  }
  claim @mouths.sum(mouth => @flows[mouth]?.catchment else 0)
    == @flows.count(flow => flow is not none)

// Each stage has a module, and builds on those before it: how high water rises on each cell, where
// it can spill lower, the lakes, the course that each cell drains by, and the flows along those
// courses.
pub fn work_out(take grid: Frozen<Grid>, take heights: List<Int>) -> Drainage {
  require heights.size == grid.size()
  claim result.heights == heights and result.stand_in == levels.stand_in(heights)

  all_levels = levels.find_all(grid, heights)
  from_spill = spills.steps_from(grid, all_levels)
  all_lakes = lakes.find_all(grid, heights, all_levels, from_spill)
  lake_of = regions.group_of_each(grid.size(), all_lakes, lake => lake.cells)
  all_courses = courses.find_all(grid, all_levels, from_spill, all_lakes, lake_of)
  runoff = flows.along(grid, all_courses, cell => all_levels[cell], cell => lake_of[cell])
  Drainage {
    lakes: all_lakes,
    mouths: runoff.mouths,
    stand_in: levels.stand_in(heights),
    flows: runoff.flows,
    grid,
    heights,
  }
}

// Returns what water does at a latitude and longitude, or none on the sea or its stand-in.
pub fn Drainage.flow_at(self, latitude: F64, longitude: F64) -> Flow? fails InvalidPlace {
  claim succeeds == place.is_on_globe(latitude, longitude)

  @flows[slope.cell_at(@grid, point_at(latitude, longitude), cell => @heights[cell])]
}

// Like `flow_at`, but takes a position in the planet's `cells`.
pub fn Drainage.flow_of(self, cell: Int) -> Flow? fails InvalidCell {
  claim never panics
  claim succeeds == (0 <= cell < @cell_count())
  claim if fails refusal { refusal.cell == cell }

  check_cell(cell, @cell_count())
  @flows[cell]
}

pub fn Drainage.cell_count(self) -> Size { @flows.size }

// Returns the area of this many cells in km², with each as an equal share of the globe.
pub fn Drainage.area_of(self, catchment: Int) -> F64 {
  F64(catchment) * 4.0 * pi * radius_km * radius_km / F64(@cell_count())
}

// Returns the rivers made by the cells whose catchments have at least this area, in km².
pub fn Drainage.rivers(self, least_area: F64) -> Rivers fails InvalidArea {
  claim succeeds == (least_area >= 0.0 and least_area.is_finite())
  claim if succeeds {
    result.cell_count() == @cell_count() and every cell, held in @flows {
      (result.river_of(cell) is not none)
        == (held is some(flow) and @area_of(flow.catchment) >= least_area)
    }
  }

  check_river_area(least_area)
  rivers.find_all(@grid, @heights, @flows, catchment => @area_of(catchment) >= least_area)
}
