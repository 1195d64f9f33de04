// Plants that can't run in any hour, and so should change nothing for the others.

import dispatch { Generator, Maximum, Plan, Segment, Stoppable }
import ../tests/extras { mw }
import ../tests/plain_plan { Day }
import ../tests/statuses { running }

// The plants go into a day's list at the position `at`, and are out in its first `outage_hours`. If
// that isn't all of the hours, their least rest has to cover the others.
pub data Spares { plants: List<Generator>, at: Size, outage_hours: Size }

// "spare 0" and so on, which come last in this day's list and are out in all of its hours.
pub fn Spares.after(day: Day, count: Size) -> Spares {
  plants = List.filled_by(count, number => Generator {
    name: "spare {number}",
    curve: [Segment.flat(10 * mw, 5000)],
    min_kw: 2 * mw,
    max_kw: 10 * mw,
    stoppable: Stoppable { start_cost: 100_000_000, hourly_cost: 10_000_000 },
  })

  Spares { plants, at: day.generators.size, outage_hours: day.hours.size }
}

// If the day has a history, each spare had just started.
pub fn Spares.added_to(self, take day: Day) -> Day {
  for number, plant in @plants {
    day.generators.insert(@at + number, plant)
    if edit day.history is some(statuses) {
      statuses.insert(@at + number, running((plant.min_kw + plant.max_kw) / 2, 1))
    }
  }

  outages = List.filled_by(@plants.size, number => Maximum { at: @at + number, max_kw: 0 })
  for hour in 0..day.hours.size {
    edit forecast = day.hours[hour]
    forecast.must_run = forecast.must_run.map(listed => @new_position(listed))
    for edit maximum in forecast.maximums { maximum.at = @new_position(maximum.at) }
    if hour < @outage_hours { forecast.maximums.extend(outages) }
  }

  day
}

fn Spares.new_position(self, other: Int) -> Int {
  if other < @at { other } else { other + @plants.size }
}

// Whether the spares stay stopped in `plan`, and its hours are otherwise those of the plan `alone`.
pub fn Spares.change_nothing(self, take plan: Plan, alone: Plan) -> Bool {
  (end, names) = (@at + @plants.size, Set.of(@plants.map(plant => plant.name)))
  for edit hour in plan.hours {
    if hour.running[@at..end].has(true) or hour.schedule.outputs_kw[@at..end].sum() > 0 {
      return false
    }

    hour.running.remove_range(@at, end)
    hour.schedule.outputs_kw.remove_range(@at, end)
    hour.forced.retain(name => not names.has(name))
  }

  plan.hours == alone.hours
}
