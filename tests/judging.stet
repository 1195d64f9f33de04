// Judges plans that are too large for `stet test`, in the programs that test/'s scripts build.

import dispatch { Plan }
import ../tests/plain_plan { Badness, Day, badness }

// Plans the day in time, and checks the plan against the plain version.
pub fn checked(day: Day, label: Str, limit: Duration = 10s) -> Plan {
  start = Clock.monotonic()
  plan = day.planned()
  time = Clock.monotonic() - start
  Console.print("{label}: {badness(plan)} in {time}")
  if time >= limit { panic("{label} is too slow") }
  if day.follow(plan.hours.map(hour => hour.running)) != some(plan) {
    panic("{label} breaks a rule, or isn't the plain version's plan")
  }

  plan
}

// The plan has to rank no lower than one with this badness would, if that cost 1% more.
pub fn expect_near(plan: Plan, known: Badness) {
  if badness(plan) > (Badness { ..known, cost: known.cost + known.cost.abs() / 100 }) {
    panic("the plan is far worse than one that is known")
  }
}

// `plan` is for the same day as `alone`, with more generators that are out all day.
pub fn expect_same_but_for_spares(take plan: Plan, alone: Plan) {
  count = alone.hours[0].running.size
  for at in 0..plan.hours.size {
    edit hour = plan.hours[at]
    if hour.running[count..].has(true) { panic("a spare runs") }
    hour.running.truncate(count)
    hour.schedule.outputs_kw.truncate(count)
    hour.forced.retain(name => not name.starts_with("spare"))
    if hour != alone.hours[at] { panic("the spares change an hour") }
  }
}
