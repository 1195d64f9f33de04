// Compares the package with the plain version on fleets of full size. The other tests run vector
// code a lane at a time, so test/full_size.sh builds this one to run the real instructions.

import dispatch { Fleet, Hour, Kw }
import random
import ../tests/plain
import ../tests/random_grid { Scale }
import ./lifelike_grid

fn compare(fleet: Fleet, hour: Hour, label: Str) {
  if fleet.dispatch(hour) != plain.schedule(fleet.generators, fleet.loads, hour) {
    panic("the schedules differ for {label}")
  }
}

fn main() {
  var fleet = lifelike_grid.fleet(10_000)
  day = lifelike_grid.day(fleet)
  for at, hour in day { compare(fleet, hour, "hour {at}") }

  weather = lifelike_grid.Weather(fleet.generators)
  var previous_kw: List<Kw>? = none
  for time in 0..4 * 24 {
    for farm in weather.farms { fleet.set_max_kw(farm.at, weather.max_kw(farm, time)) }
    hour = Hour { ..day[time % 24], previous_kw }
    compare(fleet, hour, "hour {time} of changing weather")
    previous_kw = fleet.dispatch(hour).outputs_kw
  }

  for seed in 0..20 {
    var rng = random.new(seed)
    for kw in [9, 300_000, 1_000_000_000] {
      for price in [1, 20_000, 1_000_000_000] {
        grid = random_grid.grid(edit rng, Scale { count: 3000, kw, price })
        label = "seed {seed}, {kw} kW and price {price}"
        compare(Fleet(grid.generators, grid.loads), grid.hour, label)

        quick = random_grid.with_few_ramps(edit rng, grid)
        compare(Fleet(quick.generators, quick.loads), quick.hour, "{label}, with few ramps")

        long =
          random_grid.grid(edit rng, Scale { count: 100, kw: kw / 200 + 5, price, segments: 600 })
        compare(Fleet(long.generators, long.loads), long.hour, "{label}, with long curves")
      }
    }
  }
}
