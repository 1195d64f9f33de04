// Plans islands with other plants and ramps, for which a good plan is known. test/known_plans.sh
// runs it.

import ../tests/extras
import ../tests/island
import ../tests/judging { checked, expect_near }

fn main() { spares_change_nothing() }

fn spares_change_nothing() {
  alone = checked(island.day(100), "100 islands")
  expect_near(alone, (0, 0, 0, 1_913_555_270_480))

  plan = checked(extras.with_spares(island.day(100), 500), "100 islands with 500 spares")
  if plan.hours[0].forced != List.filled_by(500, number => "spare {number}").sorted() {
    panic("hour 0 doesn't name the spares")
  }

  judging.expect_same_but_for_spares(plan, alone)
}
