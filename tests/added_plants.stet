// Adds plants to drawn fleets in ways that take no choice away, so that the plan should be about as
// good as before, or better. test/added_plants.sh runs it.

import random { Rng }
import ../tests/extras
import ../tests/judging { checked }
import ../tests/plain_plan { Day }
import ../tests/random_fleet

fn main() {
  var rng = random.new(1)
  for number, count in [15, 50, 200, 1000, 20, 80, 400] {
    var extra = random.stream(1, number)
    add_plants(edit extra, random_fleet.day(edit rng, count), count)
  }
}

fn add_plants(edit rng: Rng, day: Day, count: Size) {
  alone = checked(day, "{count} plants")
  spares = extras.with_spares(day, rng.between(1, 3 * count))
  judging.expect_same_but_for_spares(checked(spares, "  with spares"), alone)
}
