// Compares the package with the plain version on fleets of full size. The other tests run vector
// code a lane at a time, so test/full_size.sh builds this one to run the real instructions.

import dispatch { Fleet, Hour }
import random
import ../tests/national_grid
import ../tests/plain
import ../tests/random_grid { Scale }

fn compare(fleet: Fleet, hour: Hour, label: Str) {
  if fleet.dispatch(hour) != plain.schedule(fleet.generators, fleet.loads, hour) {
    panic("the schedules differ for {label}")
  }
}

fn main() {
  fleet = national_grid.fleet(10_000)
  for at, hour in national_grid.day(fleet) { compare(fleet, hour, "hour {at}") }

  for seed in 0..20 {
    var rng = random.new(seed)
    for kw in [9, 300_000, 1_000_000_000] {
      for price in [1, 20_000, 1_000_000_000] {
        grid = random_grid.grid(edit rng, Scale { count: 3000, kw, price })
        compare(
          Fleet(grid.generators, grid.loads),
          grid.hour,
          "seed {seed}, {kw} kW and price {price}",
        )
      }
    }
  }
}
