// Valid random inputs for a plan: odd days, small lifelike ones, large ones and slow islands.

import dispatch { Forecast, Generator, Load, Maximum, Plan, Segment, Status, Stoppable }
import random { Rng }
import ../tests/extras { mw }
import ../tests/island { demand_mw, sun_mw }
import ../tests/plain_plan { Day }
import ../tests/random_grid { Scale }

// A day of up to `most_hours`, with every oddity that's allowed: negative prices, ramps of 0,
// outages, and demands that can't be met.
pub fn odd(edit rng: Rng, scale: Scale, most_hours: Int) -> Day {
  var grid = random_grid.grid(edit rng, scale)
  for edit plant in grid.generators {
    if rng.chance(0.5) { plant.min_kw = rng.between(0, plant.max_kw) }
    if rng.chance(0.25) { continue }
    plant.stoppable = Stoppable {
      start_cost: rng.between(0, scale.kw * scale.price),
      hourly_cost: rng.between(0, scale.kw * scale.price / 2),
      least_run_hours: some_hours(edit rng),
      least_rest_hours: some_hours(edit rng),
    }
  }

  capacity = grid.generators.sum(plant => plant.max_kw)
  hours = List.filled_by(rng.between(0, most_hours), _ => Forecast {
    demand_kw: grid.loads.sum(load => load.kw) + rng.between(0, capacity + 1),
    reserve_kw: rng.between(0, capacity / 4),
    maximums: maximums(edit rng, grid.generators),
  })

  history = if rng.chance(0.7) {
    some(grid.generators.map(plant => status(edit rng, plant)))
  } else {
    none
  }

  Day { generators: grid.generators, loads: grid.loads, hours, history }
}

fn some_hours(edit rng: Rng) -> Int {
  if rng.chance(0.05) { Int.max_value() } else { rng.between(1, 3) }
}

fn maximums(edit rng: Rng, generators: [Generator]) -> List<Maximum> {
  var all = List<Maximum>()
  for at, plant in generators {
    length = min(plant.curve.sum(segment => segment.kw), 1_000_000_000)
    if rng.chance(0.15) { all.push(Maximum { at, max_kw: rng.between(0, length) }) }
  }

  rng.shuffle(edit all)
  all
}

fn status(edit rng: Rng, plant: Generator) -> Status {
  hours = some_hours(edit rng)
  if rng.chance(0.4) { return Status { output_kw: 0, is_running: false, hours } }

  highest = min(plant.max_kw + plant.max_kw / 4 + 1, 1_000_000_000)
  output_kw = rng.between(max(plant.min_kw - plant.ramp_up_kw, 0), highest)
  Status { output_kw, is_running: true, hours }
}

// The same day, with lists that can be kept. Each plant takes a random one of its choices, and is
// listed in about a third of the hours that it would then run.
pub fn with_lists(edit rng: Rng, take day: Day) -> Day {
  for at in 0..day.generators.size {
    choices = day.choices(at)
    for hour, runs in choices[rng.below(choices.size)] {
      if runs and rng.chance(0.3) { day.hours[hour].must_run.push(at) }
    }
  }

  for edit hour in day.hours { rng.shuffle(edit hour.must_run) }
  day
}

// A day with a wind farm, a mill and `count` stoppable plants, which are dearer to run the cheaper
// they are to start. Half of these days have a history, and one plant-hour in 50 has an outage.
pub fn lifelike(edit rng: Rng, count: Size, hour_count: Size) -> Day {
  var generators = List.filled_by(count, at => small_plant(edit rng, "plant {at}"))
  capacity = generators.sum(plant => plant.max_kw)
  curve: List<Segment> = [Segment.flat(capacity / 2, 0)]
  generators.push(Generator { name: "wind", curve, max_kw: capacity / 2, max_reserve_kw: 0 })
  loads: List<Load> = [Load { name: "mill", kw: capacity / 20, price: 300 }]

  // The demand and the wind drift, in percent of the plants' capacity.
  var hours = List<Forecast>(), demand = rng.between(30, 90), wind = rng.between(0, 50)
  for _ in 0..hour_count {
    demand = (demand + rng.between(-15, 15)).clamp(20, 95)
    wind = (wind + rng.between(-10, 10)).clamp(0, 50)
    var changes: List<Maximum> = [Maximum { at: count, max_kw: capacity * wind / 100 }]
    for at, plant in generators[..count] {
      if rng.chance(0.02) {
        changes.push(Maximum { at, max_kw: rng.below(plant.max_kw) })
      }
    }

    hours.push(Forecast {
      demand_kw: capacity * demand / 100,
      reserve_kw: capacity / 20,
      maximums: changes,
    })
  }

  statuses = generators.map(plant => {
    is_running = plant.stoppable is none or rng.chance(0.6)
    output_kw = if is_running { rng.between(plant.min_kw, plant.max_kw) } else { 0 }
    Status { output_kw, is_running, hours: rng.between(1, 6) }
  })

  Day { generators, loads, hours, history: if rng.chance(0.5) { some(statuses) } else { none } }
}

fn small_plant(edit rng: Rng, name: Str) -> Generator {
  (max_kw, price) = (rng.between(40, 200), rng.between(20, 120))
  Generator {
    name,
    curve: [Segment.rising(max_kw, price, price + rng.between(0, 20))],
    min_kw: max_kw * rng.between(15, 50) / 100,
    max_kw,
    ramp_up_kw: max_kw * rng.between(20, 100) / 100,
    ramp_down_kw: max_kw * rng.between(20, 100) / 100,
    stoppable: Stoppable {
      start_cost: max_kw * rng.between(0, 2000) / price,
      hourly_cost: max_kw * rng.between(0, 6),
      least_run_hours: rng.between(1, 4),
      least_rest_hours: rng.between(1, 4),
    },
  }
}

// Sizes are in MW, lows and ramps in percent of that, and charges for each kW of it.
table Kind | size: Int | low: Int | price: Int | ramp: Int | start: Int | hourly: Int | hours: Int {
  nuclear  | 400       | 70       | 800        | 10        | 20_000     | 100         | 24
  coal     | 200       | 40       | 2500       | 25        | 4500       | 300         | 8
  steam    | 120       | 40       | 4000       | 33        | 2500       | 330         | 4
  gas      | 100       | 30       | 6000       | 100       | 1000       | 300         | 2
  oil      | 60        | 15       | 12_000     | 100       | 160        | 160         | 1
}

// A day shaped like the island's, for a drawn mix of `count` stoppable plants, a sun farm and a
// wind farm. A third of these days have a mill.
pub fn large(edit rng: Rng, count: Size) -> Day {
  shares =
    Kind.all.map(kind => if kind is :nuclear { 0.2 * rng.float() } else { 0.3 + rng.float() })
  var generators = List.filled_by(count, at => {
    plant_of_kind(
      edit rng,
      Kind.all[rng.weighted(shares) else panic("they're positive")],
      "plant {at}",
    )
  })

  peak_kw = generators.sum(plant => plant.max_kw) * rng.between(70, 88) / 100
  (sun_kw, wind_kw) = (peak_kw * rng.between(10, 70) / 100, peak_kw * rng.between(0, 30) / 100)
  for (name, max_kw) in [("sun", sun_kw), ("wind", wind_kw)] {
    generators.push(Generator { name, curve: [Segment.flat(max_kw, 0)], max_kw, max_reserve_kw: 0 })
  }

  var hours = List<Forecast>(), wind = rng.between(0, 100)
  for hour in 0..24 {
    wind = (wind + rng.between(-12, 12)).clamp(0, 100)
    hours.push(Forecast {
      demand_kw: peak_kw * demand_mw[hour] / 420,
      reserve_kw: peak_kw / 20,
      maximums: [
        Maximum { at: count, max_kw: sun_kw * sun_mw[hour] / 300 },
        Maximum { at: count + 1, max_kw: wind_kw * wind / 100 },
      ],
    })
  }

  var loads = List<Load>()
  if rng.below(3) == 0 {
    loads.push(Load { name: "mill", kw: peak_kw / 20, price: 30_000 })
  }

  Day { generators, loads, hours }
}

fn about(edit rng: Rng, usual: Int) -> Int { usual * rng.between(60, 140) / 100 }

fn plant_of_kind(edit rng: Rng, kind: Kind, name: Str) -> Generator {
  (max_kw, price) = (about(edit rng, kind.size) * mw, about(edit rng, kind.price))
  ramp_kw = max_kw * about(edit rng, kind.ramp) / 100
  Generator {
    name,
    curve: [Segment.rising(max_kw, price, price * rng.between(100, 130) / 100)],
    min_kw: max_kw * about(edit rng, kind.low) / 100,
    max_kw,
    ramp_up_kw: ramp_kw,
    ramp_down_kw: ramp_kw,
    stoppable: Stoppable {
      start_cost: max_kw * about(edit rng, kind.start),
      hourly_cost: max_kw * about(edit rng, kind.hourly),
      least_run_hours: max(about(edit rng, kind.hours), 1),
      least_rest_hours: max(about(edit rng, kind.hours), 1),
    },
  }
}

// Adds up to five nuclear plants, which together can give more than the night's demand at their
// minimums.
pub fn with_big_plants(edit rng: Rng, take day: Day) -> Day {
  count = rng.between(1, 5)
  night_kw = day.hours.map(hour => hour.demand_kw).min() else 0
  total_kw = night_kw * rng.between(145, 180) / 100
  extras.with_copies(day, extras.nuclear(total_kw / count), count)
}

// Copies of an island whose four kinds of plant have slower ramps, and other minimums, start costs
// and least runs. The same seed changes any number of copies alike.
pub fn slow_islands(seed: Int, copies: Size) -> Day {
  var rng = random.new(seed), islands = island.day(copies)
  if rng.chance(0.7) { islands.loads = [] }
  for kind in 0..4 {
    (ramp, low, start) = (rng.between(35, 80), rng.between(70, 130), rng.between(50, 200))
    more_hours = rng.between(-1, 2)
    for number in 0..copies {
      edit plant = islands.generators[5 * number + kind]
      plant.ramp_up_kw = plant.ramp_up_kw * ramp / 100
      plant.ramp_down_kw = plant.ramp_up_kw
      plant.min_kw = plant.min_kw * low / 100
      edit terms = plant.stoppable else panic("these four kinds are stoppable")
      terms.start_cost = terms.start_cost * start / 100
      terms.least_run_hours = max(terms.least_run_hours + more_hours, 1)
    }
  }

  islands
}

// The plan in which each of those copies runs the hours that are planned for one island alone.
pub fn as_one_island(seed: Int, copies: Size) -> Plan {
  running = slow_islands(seed, 1)
    .planned().hours
    .map(hour => { List.filled_by(5 * copies, at => hour.running[at % 5]) })

  slow_islands(seed, copies).follow(running) else panic("each copy has the island's limits")
}
