// Plants to add to a day, and other changes to one that has no history.

import dispatch { Generator, Kw, Price, Segment, Stoppable }
import ../tests/plain_plan { Day }

pub const mw = 1000

// Adds `count` of a plant, whose names are its own and a number.
pub fn with_copies(take day: Day, plant: Generator, count: Size) -> Day {
  for number in 0..count {
    day.generators.push(Generator { ..plant, name: "{plant.name} {number}" })
  }

  day
}

fn flat(name: Str, min_kw: Kw, max_kw: Kw, price: Price) -> Generator {
  Generator { name, curve: [Segment.flat(max_kw, price)], min_kw, max_kw, stoppable: Stoppable {} }
}

pub fn turbine() -> Generator { Generator { ..flat("wind", 0, mw, 0), max_reserve_kw: 0 } }

pub fn emergency(price: Price = 1_000_000) -> Generator {
  flat("emergency", 100 * mw, 200 * mw, price)
}

pub fn without_loads(take day: Day) -> Day { Day { ..day, loads: [] } }

pub fn nuclear(max_kw: Kw = 1000 * mw) -> Generator {
  Generator {
    ..flat("nuclear", max_kw * 7 / 10, max_kw, 800),
    ramp_up_kw: max_kw / 10,
    ramp_down_kw: max_kw / 10,
    stoppable: Stoppable { least_run_hours: 24, least_rest_hours: 24 },
  }
}

// Divides both ramps of every stoppable plant.
pub fn slowed(take day: Day, times: Int) -> Day {
  for edit plant in day.generators {
    if plant.stoppable is none { continue }
    (plant.ramp_up_kw, plant.ramp_down_kw) = (plant.ramp_up_kw / times, plant.ramp_down_kw / times)
  }

  day
}
