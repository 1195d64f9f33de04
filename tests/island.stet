// An island with a sun farm, a mill and four stoppable plants, and nations that are made of copies
// of it.

import dispatch { Forecast, Generator, Load, Maximum, Segment, Stoppable }
import ../tests/plain_plan { Day }

const mw = 1000
const million = 1_000_000

pub const demand_mw = [
  190, 170, 160, 160, 170, 200, 250, 290, 300, 300, 290, 290,
  280, 280, 290, 310, 350, 400, 420, 400, 350, 300, 250, 210,
]

pub const sun_mw = [
  0, 0, 0, 0, 0, 0, 20, 80, 160, 230, 280, 300, 300, 280, 230, 160, 80, 20, 0, 0, 0, 0, 0, 0,
]

// Sizes are in MW, and costs in millions.
table Kind | low: Int | high: Int | from: Int | to: Int | ramp: Int | start: Int | hourly: Int
    | run: Int | rest: Int {
  coal  | 80 | 200 | 2500   | 3500   | 50  | 900 | 60 | 8 | 6
  steam | 50 | 120 | 4000   | 5000   | 40  | 300 | 40 | 4 | 4
  gas   | 30 | 100 | 6000   | 7000   | 100 | 100 | 30 | 2 | 2
  oil   | 10 | 60  | 12_000 | 12_000 | 60  | 10  | 10 | 1 | 1
}

// Each copy has coal, steam, gas, oil and sun, in that order, and adds its number to the prices of
// the first four.
pub fn day(copies: Size, hour_count: Size = 24) -> Day {
  var generators = List<Generator>()
  for number in 0..copies {
    for kind in Kind.all { generators.push(plant(kind, number)) }
    curve: List<Segment> = [Segment.flat(300 * mw, 0)]
    generators.push(Generator { name: "sun {number}", curve, max_kw: 300 * mw, max_reserve_kw: 0 })
  }

  loads =
    List.filled_by(copies, number => Load { name: "mill {number}", kw: 20 * mw, price: 30_000 })
  hours = List.filled_by(hour_count, hour => Forecast {
    demand_kw: copies * demand_mw[hour % 24] * mw,
    reserve_kw: copies * 20 * mw,
    maximums: List.filled_by(copies, number => Maximum {
      at: 5 * number + 4,
      max_kw: sun_mw[hour % 24] * mw,
    }),
  })

  Day { generators, loads, hours }
}

// One of those days, with every oil plant listed to run in hours 11, 12 and 13.
pub fn with_oil_listed(take day: Day) -> Day {
  oil = List.filled_by(day.generators.size / 5, number => 5 * number + 3)
  for hour in 11..=13 { day.hours[hour].must_run = oil }
  day
}

fn plant(kind: Kind, number: Int) -> Generator {
  Generator {
    name: "{kind.name} {number}",
    curve: [Segment.rising(kind.high * mw, kind.from + number, kind.to + number)],
    min_kw: kind.low * mw,
    max_kw: kind.high * mw,
    ramp_up_kw: kind.ramp * mw,
    ramp_down_kw: kind.ramp * mw,
    stoppable: Stoppable {
      start_cost: kind.start * million,
      hourly_cost: kind.hourly * million,
      least_run_hours: kind.run,
      least_rest_hours: kind.rest,
    },
  }
}
