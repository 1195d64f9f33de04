// Plans islands with other plants and ramps, for which a good plan is known.

import dispatch { Generator, Plan, Stoppable }
import ../extras
import ../island
import ../judging { checked, expect_near }
import ../plain_plan { Badness, badness, has_faults }
import ../spares { Spares }

// For the days that are more work than the nation's, and take up to twice as long.
const long_limit = 20s

fn main() {
  spares_change_nothing()
  turbines_may_stop()
  an_emergency_plant_waits_for_an_emergency()
  a_big_plant_stops_for_the_night()
  slow_ramps_cause_no_blackout()
}

fn spares_change_nothing() {
  alone = checked(island.day(100), "100 islands")
  expect_near(alone, Badness { cost: 1_913_555_270_480 })

  idle = Spares.after(island.day(100), 500)
  plan = checked(idle.added_to(island.day(100)), "100 islands with 500 spares")
  if plan.hours[0].forced != List.filled_by(500, number => "spare {number}").sorted() {
    panic("hour 0 doesn't name the spares")
  }

  if not idle.change_nothing(plan, alone) { panic("the spares change the plan") }
}

fn turbines_may_stop() {
  free = extras.turbine()
  charged = Generator {
    ..free,
    min_kw: 100,
    stoppable: Stoppable { start_cost: 10_000, hourly_cost: 1000 },
  }

  for (copies, turbine, count, cost) in [
    (100, free, 500, 1_865_552_879_446),
    (100, charged, 500, 1_865_564_879_446),
    (2000, free, 8001, 45_235_066_353_439),
  ] {
    day = extras.with_copies(island.day(copies), turbine, count)
    expect_near(checked(day, "{copies} islands with {count} turbines", long_limit), Badness {
      cost,
    })
  }
}

// The hours in which the last generator runs.
fn hours_of_last(plan: Plan) -> List<Int> {
  List
    .filled_by(plan.hours.size, hour => hour)
    .filter(hour => plan.hours[hour].running.last() == some(true))
}

fn an_emergency_plant_waits_for_an_emergency() {
  for (copies, hours, price, cost) in [
    (4, 24, 1_000_000, 76_060_630_720),
    (4, 24, 100_000, 76_060_630_720),
    (20, 24, 1_000_000, 379_330_645_340),
    (100, 24, 1_000_000, 1_912_413_178_220),
    (2000, 24, 1_000_000, 46_151_769_203_753),
    (4, 168, 1_000_000, 532_395_420_280),
  ] {
    var day = extras.without_loads(island.day(copies, hours))
    day.generators.push(extras.emergency(price))
    plan = checked(day, "{copies} islands for {hours} hours, with a plant at {price}")
    expect_near(plan, Badness { cost })
    if not hours_of_last(plan).is_empty() { panic("the emergency plant runs") }
  }

  var day = extras.without_loads(island.day(4))
  day.generators.push(extras.emergency())
  day.hours[18].demand_kw = 2000 * extras.mw
  plan = checked(day, "a real emergency")
  expect_near(plan, Badness { cost: 178_637_914_140 })
  if hours_of_last(plan) != [18] { panic("the emergency plant doesn't run in hour 18 alone") }
}

fn a_big_plant_stops_for_the_night() {
  var day = island.day(3)
  day.generators.push(extras.nuclear())
  plan = checked(day, "3 islands with a nuclear plant")
  expect_near(plan, Badness { cost: 57_060_735_700 })
  if not hours_of_last(plan).is_empty() { panic("the nuclear plant runs") }

  for (copies, count) in [(4, 1), (8, 2), (20, 6)] {
    day = extras.with_copies(island.day(copies), extras.nuclear(), count)
    if has_faults(checked(day, "{copies} islands with {count} nuclear plants")) {
      panic("the plan has a fault")
    }
  }
}

fn slow_ramps_cause_no_blackout() {
  for copies in [100, 500, 2000] {
    day = extras.slowed(extras.without_loads(island.day(copies)), 2)
    ours = badness(checked(day, "{copies} slow islands", long_limit))
    if ours.shortage_kw != 0 or ours.surplus_kw != 0 {
      panic("the plan has a shortage or a surplus")
    }
  }
}
