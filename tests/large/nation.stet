// Plans days for 10,000 generators, which are 2,000 copies of the island.

import ../island
import ../judging { checked, expect_near }
import ../plain_plan { Badness, Day, badness }

fn main() {
  day = island.day(2000)
  plan = checked(day, "the nation's day")
  expect_near(plan, Badness { cost: 46_154_104_740_005 })
  if day.reversed().planned() != plain_plan.reversed(plan) { panic("the lists' order matters") }

  listed = badness(checked(island.with_oil_listed(day), "a day with oil listed"))
  allowed = Badness { cost: 47_500_000_000_000 }
  if listed > allowed { panic("the plan around the lists isn't good enough") }

  // Without mills nothing cushions a peak, and this one is more than all of the plants can give.
  var strained = Day { ..day, loads: [] }
  strained.hours[18].demand_kw = 2000 * 520_000
  worst = Badness {
    shortage_kw: 2000 * 40_000,
    missing_reserve_kw: 2000 * 20_000,
    cost: 48_300_000_000_000,
  }

  if badness(checked(strained, "a strained day")) > worst {
    panic("one short hour spoils the others")
  }
}
