// Judges plans that are too large for `stet test`, for the programs in tests/large/. test/large.sh
// builds and runs those.

import dispatch { Plan }
import ../tests/plain_plan { Badness, Day, badness }

// Plans the day in time, and checks the plan against the plain version.
pub fn checked(day: Day, label: Str, limit: Duration = 10s) -> Plan {
  start = Clock.monotonic()
  plan = day.planned()
  time = Clock.monotonic() - start
  Console.print("{label}: {badness(plan)} in {time}")
  if time >= limit { panic("{label} is too slow") }
  if day.follow(plan.hours.map(hour => hour.running)) != some(plan) {
    panic("{label} breaks a rule, or isn't the plain version's plan")
  }

  plan
}

// The plan has to rank no lower than one with this badness would, if that cost 1% more.
pub fn expect_near(plan: Plan, known: Badness) {
  if badness(plan) > (Badness { ..known, cost: known.cost + known.cost.abs() / 100 }) {
    panic("the plan is far worse than one that is known")
  }
}
