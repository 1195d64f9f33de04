// Plans a year of hours in a row for a national grid, as a planner would, and prints a digest.
//
//   tmp/year PLAN YEARS

import dispatch { Fleet, Generator, Hour, Load, Schedule }
import ../tests/lifelike_grid { Weather }

const hours_in_year = 8760

type Plan =
  // The limits are the same all year.
  | steady
  // The wind's and the sun's maximums change every hour.
  | weather
  // The same, but each hour gets a new Fleet.
  | rebuilt

fn main() -> u8 {
  [name, count] = Env.args() else return usage()
  plan = Plan.from_name(name.utf8_lossy()) else return usage()
  years = count.to_int() else return usage()
  for _ in 0..years { Console.print("{plan_year(plan)}") }
  0
}

fn usage() -> u8 {
  Log.line("usage: year steady|weather|rebuilt YEARS")
  2
}

fn plan_year(plan: Plan) -> Digest {
  var fleet = lifelike_grid.fleet(10_000)
  weather = Weather(fleet.generators)
  capacity = fleet.generators.sum(plant => plant.max_kw)
  var generators = List<Generator>(), loads = List<Load>()
  if plan is :rebuilt { (generators, loads) = (fleet.generators, fleet.loads) }

  var digest = Digest {}, hour = Hour { demand_kw: 0, reserve_kw: capacity / 25 }
  for time in 0..hours_in_year {
    match plan {
      :steady => {}
      :weather => {
        for farm in weather.farms { fleet.set_max_kw(farm.at, weather.max_kw(farm, time)) }
      }
      :rebuilt => {
        for farm in weather.farms { generators[farm.at].max_kw = weather.max_kw(farm, time) }
        fleet = Fleet(generators, loads)
      }
    }

    hour.demand_kw = lifelike_grid.demand_kw(capacity, time)
    schedule = fleet.dispatch(hour)
    digest.add(schedule, time)
    hour.previous_kw = schedule.outputs_kw
  }

  digest
}

// Enough of the schedules to show that two builds agree.
data Digest { prices: Int = 0, sampled_kw: Int = 0, short_hours: Int = 0, reserve_kw: Int = 0 }

fn Digest.add(edit self, schedule: Schedule, time: Size) {
  @prices += schedule.price else 0
  @sampled_kw += schedule.outputs_kw[time] + schedule.switched_off_kw[time % 2000]
  @short_hours += Int(schedule.shortage_kw > 0)
  @reserve_kw += schedule.reserve_kw
}
