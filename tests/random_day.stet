// Valid random inputs for a plan.

import dispatch { Forecast, Generator, Load, Maximum, Segment, Status, Stoppable }
import random { Rng }
import ../tests/plain_plan { Day }
import ../tests/random_grid { Scale }

// A day of up to `most_hours`, with every oddity that's allowed: negative prices, ramps of 0,
// outages, and demands that can't be met.
pub fn odd(edit rng: Rng, scale: Scale, most_hours: Int) -> Day {
  var grid = random_grid.grid(edit rng, scale)
  for edit plant in grid.generators {
    if rng.chance(0.5) { plant.min_kw = rng.between(0, plant.max_kw) }
    if rng.chance(0.25) { continue }
    plant.stoppable = Stoppable {
      start_cost: rng.between(0, scale.kw * scale.price),
      hourly_cost: rng.between(0, scale.kw * scale.price / 2),
      least_run_hours: some_hours(edit rng),
      least_rest_hours: some_hours(edit rng),
    }
  }

  capacity = grid.generators.sum(plant => plant.max_kw)
  hours = List.filled_by(rng.between(0, most_hours), _ => Forecast {
    demand_kw: grid.loads.sum(load => load.kw) + rng.between(0, capacity + 1),
    reserve_kw: rng.between(0, capacity / 4),
    maximums: maximums(edit rng, grid.generators),
  })

  history = if rng.chance(0.7) {
    some(grid.generators.map(plant => status(edit rng, plant)))
  } else {
    none
  }

  Day { generators: grid.generators, loads: grid.loads, hours, history }
}

fn some_hours(edit rng: Rng) -> Int {
  if rng.chance(0.05) { Int.max_value() } else { rng.between(1, 3) }
}

fn maximums(edit rng: Rng, generators: [Generator]) -> List<Maximum> {
  var all = List<Maximum>()
  for at, plant in generators {
    length = min(plant.curve.sum(segment => segment.kw), 1_000_000_000)
    if rng.chance(0.15) { all.push(Maximum { at, max_kw: rng.between(0, length) }) }
  }

  rng.shuffle(edit all)
  all
}

fn status(edit rng: Rng, plant: Generator) -> Status {
  hours = some_hours(edit rng)
  if rng.chance(0.4) { return Status { output_kw: 0, is_running: false, hours } }

  highest = min(plant.max_kw + plant.max_kw / 4 + 1, 1_000_000_000)
  output_kw = rng.between(max(plant.min_kw - plant.ramp_up_kw, 0), highest)
  Status { output_kw, is_running: true, hours }
}

// The same day, with lists that can be kept. Each plant takes a random one of its choices, and is
// listed in about a third of the hours that it would then run.
pub fn with_lists(edit rng: Rng, take day: Day) -> Day {
  for at in 0..day.generators.size {
    choices = day.choices(at)
    for hour, runs in choices[rng.below(choices.size)] {
      if runs and rng.chance(0.3) { day.hours[hour].must_run.push(at) }
    }
  }

  for edit hour in day.hours { rng.shuffle(edit hour.must_run) }
  day
}

// A day with a wind farm, a mill and `count` stoppable plants, which are dearer to run the cheaper
// they are to start. Half of these days have a history, and one plant-hour in 50 has an outage.
pub fn lifelike(edit rng: Rng, count: Size, hour_count: Size) -> Day {
  var generators = List.filled_by(count, at => thermal(edit rng, "plant {at}"))
  capacity = generators.sum(plant => plant.max_kw)
  curve: List<Segment> = [Segment.flat(capacity / 2, 0)]
  generators.push(Generator { name: "wind", curve, max_kw: capacity / 2, max_reserve_kw: 0 })
  loads: List<Load> = [Load { name: "mill", kw: capacity / 20, price: 300 }]

  // The demand and the wind drift, in percent of the plants' capacity.
  var hours = List<Forecast>(), demand = rng.between(30, 90), wind = rng.between(0, 50)
  for _ in 0..hour_count {
    demand = (demand + rng.between(-15, 15)).clamp(20, 95)
    wind = (wind + rng.between(-10, 10)).clamp(0, 50)
    var changes: List<Maximum> = [Maximum { at: count, max_kw: capacity * wind / 100 }]
    for at, plant in generators[..count] {
      if rng.chance(0.02) {
        changes.push(Maximum { at, max_kw: rng.below(plant.max_kw) })
      }
    }

    hours.push(Forecast {
      demand_kw: capacity * demand / 100,
      reserve_kw: capacity / 20,
      maximums: changes,
    })
  }

  statuses = generators.map(plant => {
    is_running = plant.stoppable is none or rng.chance(0.6)
    output_kw = if is_running { rng.between(plant.min_kw, plant.max_kw) } else { 0 }
    Status { output_kw, is_running, hours: rng.between(1, 6) }
  })

  Day { generators, loads, hours, history: if rng.chance(0.5) { some(statuses) } else { none } }
}

fn thermal(edit rng: Rng, name: Str) -> Generator {
  (max_kw, price) = (rng.between(40, 200), rng.between(20, 120))
  Generator {
    name,
    curve: [Segment.rising(max_kw, price, price + rng.between(0, 20))],
    min_kw: max_kw * rng.between(15, 50) / 100,
    max_kw,
    ramp_up_kw: max_kw * rng.between(20, 100) / 100,
    ramp_down_kw: max_kw * rng.between(20, 100) / 100,
    stoppable: Stoppable {
      start_cost: max_kw * rng.between(0, 2000) / price,
      hourly_cost: max_kw * rng.between(0, 6),
      least_run_hours: rng.between(1, 4),
      least_rest_hours: rng.between(1, 4),
    },
  }
}
