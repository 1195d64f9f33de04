// Adds plants to drawn fleets in ways that take no choice away, so that the plan should be about as
// good as before, or better.

import dispatch { Generator }
import random { Rng }
import ../extras
import ../judging { checked, expect_near }
import ../plain_plan { Day, badness }
import ../random_day
import ../spares { Spares }

fn main() {
  var rng = random.new(1)
  for number, count in [15, 50, 200, 1000, 20, 80, 400] {
    var extra = random.stream(1, number)
    add_plants(edit extra, random_day.large(edit rng, count), count)
  }
}

fn add_plants(edit rng: Rng, day: Day, count: Size) {
  alone = checked(day, "{count} plants")
  idle = Spares.after(day, rng.between(1, 3 * count))
  if not idle.change_nothing(checked(idle.added_to(day), "  with spares"), alone) {
    panic("the spares change the plan")
  }

  // Turbines that may stop could all run instead.
  (turbine, turbines) = (extras.turbine(), rng.between(count, 3 * count))
  fixed = extras.with_copies(day, Generator { ..turbine, stoppable: none }, turbines)
  expect_near(
    checked(extras.with_copies(day, turbine, turbines), "  with turbines that may stop"),
    badness(checked(fixed, "  with turbines that may not")),
  )

  // A plant that may stop at once for free could stay stopped.
  dear =
    extras.with_copies(day, extras.emergency(rng.between(100_000, 10_000_000)), rng.between(1, 3))
  expect_near(checked(dear, "  with emergency plants"), badness(alone))
  big = random_day.with_big_plants(edit rng, day)
  expect_near(checked(big, "  with big plants"), badness(alone))
}
