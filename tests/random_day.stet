// Valid random inputs for a plan.

import dispatch { Forecast, Generator, Maximum, Status, Stoppable }
import random { Rng }
import ../tests/plain_plan { Day }
import ../tests/random_grid { Scale }

// A day of up to `most_hours`, with every oddity that's allowed: negative prices, ramps of 0,
// outages, and demands that can't be met.
pub fn odd(edit rng: Rng, scale: Scale, most_hours: Int) -> Day {
  var grid = random_grid.grid(edit rng, scale)
  for edit plant in grid.generators {
    if rng.chance(0.5) { plant.min_kw = rng.between(0, plant.max_kw) }
    if rng.chance(0.25) { continue }
    plant.stoppable = Stoppable {
      start_cost: rng.between(0, scale.kw * scale.price),
      hourly_cost: rng.between(0, scale.kw * scale.price / 2),
      least_run_hours: some_hours(edit rng),
      least_rest_hours: some_hours(edit rng),
    }
  }

  capacity = grid.generators.sum(plant => plant.max_kw)
  hours = List.filled_by(rng.between(0, most_hours), _ => Forecast {
    demand_kw: grid.loads.sum(load => load.kw) + rng.between(0, capacity + 1),
    reserve_kw: rng.between(0, capacity / 4),
    maximums: maximums(edit rng, grid.generators),
  })

  history = if rng.chance(0.7) {
    some(grid.generators.map(plant => status(edit rng, plant)))
  } else {
    none
  }

  Day { generators: grid.generators, loads: grid.loads, hours, history }
}

fn some_hours(edit rng: Rng) -> Int {
  if rng.chance(0.05) { Int.max_value() } else { rng.between(1, 3) }
}

fn maximums(edit rng: Rng, generators: [Generator]) -> List<Maximum> {
  var all = List<Maximum>()
  for at, plant in generators {
    length = min(plant.curve.sum(segment => segment.kw), 1_000_000_000)
    if rng.chance(0.15) { all.push(Maximum { at, max_kw: rng.between(0, length) }) }
  }

  rng.shuffle(edit all)
  all
}

fn status(edit rng: Rng, plant: Generator) -> Status {
  hours = some_hours(edit rng)
  if rng.chance(0.4) { return Status { output_kw: 0, is_running: false, hours } }

  highest = min(plant.max_kw + plant.max_kw / 4 + 1, 1_000_000_000)
  output_kw = rng.between(max(plant.min_kw - plant.ramp_up_kw, 0), highest)
  Status { output_kw, is_running: true, hours }
}
