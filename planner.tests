import random { Rng }
import ./tests/plain_plan { Day }
import ./tests/random_day
import ./tests/random_grid { Scale }

// Follows random wishes, whose plan has to be the plain version's for the same plants running.
fn expect_plain_answer(edit rng: Rng, day: Day) {
  fleet = Fleet(day.generators, day.loads)
  var planning = Planner(fleet, day.hours, day.history)
  wishes = day.hours.map(_ => day.generators.map(_ => rng.chance(0.6)))
  plan = planning.follow(List.filled_by(day.generators.size, at => wishes.map(row => row[at])))
  running = plan.hours.map(hour => hour.running)
  expect day.follow(running) == some(plan)

  // A wish is turned down only if it breaks a rule.
  expect (running == wishes) == (day.follow(wishes) is not none)

  always = planning.everything().map(rota => rota.runs())
  expect day.follow(day.everything()) == some(planning.follow(always))
}

test "any wishes give a plan that keeps the rules, and is the plain version's" (seed: u64) {
  var rng = random.new(seed)
  for _ in 0..10 {
    expect_plain_answer(edit rng, random_day.odd(edit rng, Scale { count: 2, kw: 9, price: 5 }, 4))
  }

  for (kw, price) in [(9, 1_000_000_000), (40, 20), (1_000_000_000, 20)] {
    expect_plain_answer(edit rng, random_day.odd(edit rng, Scale { count: 20, kw, price }, 8))
  }
}
