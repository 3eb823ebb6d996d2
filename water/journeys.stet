// What a drainage's rules for one step prove about the water's whole journey.

part of drainage

// Where the water from a cell is after this many steps. It stops at the sea or its stand-in.
pub spec fn Drainage.downstream(self, cell: Int, steps: Int) -> Int {
  decreases steps

  if steps > 0 and @flows.get(cell) is some(some(flow)) {
    @downstream(flow.drains_to, steps - 1)
  } else {
    cell
  }
}

// From every land cell, water gets to the sea or its stand-in, by way of its mouth.
pub proof fn water_reaches_the_sea(water: Drainage, cell: Int) {
  require 0 <= cell < water.flows.size
  decreases Int.max_value() - (water.flows[cell]?.catchment else 0)
  claim if water.flows[cell] is some(flow) {
    0 <= flow.mouth < water.flows.size
      and water.flows[flow.mouth] is some(last)
      and water.flows[last.drains_to] is none
      and any steps in 0..=last.catchment - flow.catchment {
        water.downstream(cell, steps) == flow.mouth
      }
  }

  flow = water.flows[cell] else return
  if water.flows[flow.drains_to] is not none {
    water_reaches_the_sea(water, flow.drains_to)
    prove every steps: Int {
      if steps >= 0 {
        water.downstream(cell, steps + 1) == water.downstream(flow.drains_to, steps)
      }
    }
  }
}

// Water that has left a lake by its outlet never comes back.
pub proof fn water_never_comes_back(water: Drainage, lake: Int, steps: Int) {
  require 0 <= lake < water.lakes.size
  claim water.flows[water.downstream(water.lakes[lake].outlet, steps)]?.lake != lake

  outlet = water.lakes[lake].outlet
  catchments_only_grow(water, outlet, steps)
  outlet_drains_more(water, lake, water.downstream(outlet, steps))
}

proof fn catchments_only_grow(water: Drainage, cell: Int, steps: Int) {
  require 0 <= cell < water.flows.size
  decreases steps
  claim 0 <= water.downstream(cell, steps) < water.flows.size
  claim if water.flows[water.downstream(cell, steps)] is some(later) {
    water.flows[cell] is some(flow) and later.catchment >= flow.catchment
  }

  if steps > 0 and water.flows[cell] is some(flow) {
    catchments_only_grow(water, flow.drains_to, steps - 1)
  }
}

proof fn outlet_drains_more(water: Drainage, lake: Int, cell: Int) {
  require 0 <= lake < water.lakes.size, 0 <= cell < water.flows.size
  decreases Int.max_value() - (water.flows[cell]?.catchment else 0)
  claim if water.flows[cell] is some(flow)
      and flow.lake == lake
      and water.flows[water.lakes[lake].outlet] is some(outlet) {
    outlet.catchment > flow.catchment
  }

  if water.flows[cell] is some(flow) and water.flows[flow.drains_to] is not none {
    outlet_drains_more(water, lake, flow.drains_to)
  }
}
