// Plans islands with other plants and ramps, for which a good plan is known. test/known_plans.sh
// runs it.

import dispatch { Generator, Stoppable }
import ../tests/extras
import ../tests/island
import ../tests/judging { checked, expect_near }

fn main() {
  spares_change_nothing()
  turbines_may_stop()
}

fn spares_change_nothing() {
  alone = checked(island.day(100), "100 islands")
  expect_near(alone, (0, 0, 0, 1_913_555_270_480))

  plan = checked(extras.with_spares(island.day(100), 500), "100 islands with 500 spares")
  if plan.hours[0].forced != List.filled_by(500, number => "spare {number}").sorted() {
    panic("hour 0 doesn't name the spares")
  }

  judging.expect_same_but_for_spares(plan, alone)
}

fn turbines_may_stop() {
  free = extras.turbine()
  charged = Generator {
    ..free,
    min_kw: 100,
    stoppable: Stoppable { start_cost: 10_000, hourly_cost: 1000 },
  }

  for (copies, turbine, count, cost) in [
    (100, free, 500, 1_865_552_879_446),
    (100, charged, 500, 1_865_564_879_446),
    (2000, free, 8001, 45_235_066_353_439),
  ] {
    day = extras.with_copies(island.day(copies), turbine, count)
    expect_near(checked(day, "{copies} islands with {count} turbines"), (0, 0, 0, cost))
  }
}
