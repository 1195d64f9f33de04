// Nobody is scheduled outside their limits. These checks share no code with the package or with the
// plain version.

import dispatch { Fleet, Hour }
import random
import ./random_grid { Scale }

fn expect_within_limits(fleet: Fleet, hour: Hour) {
  schedule = fleet.dispatch(hour)
  for at, plant in fleet.generators {
    output = schedule.outputs_kw[at]
    expect plant.min_kw <= output <= plant.max_kw
    if hour.previous_kw is some(previous) {
      expect -plant.ramp_down_kw <= output - previous[at] <= plant.ramp_up_kw
    }
  }

  for at, load in fleet.loads { expect schedule.switched_off_kw[at] <= load.kw }
}

test "nobody is outside their limits, from a surplus to a shortage" (seed: u64) {
  var rng = random.new(seed)
  for kw in [9, 300_000, 1_000_000_000] {
    drawn = random_grid.grid(edit rng, Scale { count: 50, kw, price: 40 })
    for grid in [random_grid.with_few_ramps(edit rng, drawn), drawn] {
      fleet = Fleet(grid.generators, grid.loads)
      for demand_kw in [grid.loads.sum(load => load.kw), grid.hour.demand_kw, Int.max_value()] {
        expect_within_limits(fleet, Hour { ..grid.hour, demand_kw })
      }
    }
  }
}
