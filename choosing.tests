import random
import ./dispatch { Fleet, Generator }
import ./tests/island
import ./tests/plain_plan { Day, badness }
import ./tests/random_day
import ./tests/random_grid { Scale }

test "the island's two known plans cost what they should" {
  day = island.day(1)
  fleet = Fleet(day.generators, day.loads)
  var planning = Planner(fleet, day.hours, none)
  var wishes = List.filled(5, List.filled(24, true))
  expect badness(planning.follow(wishes)) == (0, 20_000, 0, 26_212_938_600)

  wishes[1] = List.filled_by(24, hour => hour is 0 | 15..=23)
  wishes[2] = List.filled_by(24, hour => hour is 6 | 7 | 16..=20)
  wishes[3] = List.filled_by(24, hour => hour is 5 | 18)
  expect badness(planning.follow(wishes)) == (0, 0, 0, 19_400_081_720)
}

test "the island's day has no faults, and is cheap enough" {
  day = island.day(1)
  plan = day.planned()
  (shortage, surplus, missing, cost) = badness(plan)
  expect (shortage, surplus, missing) == (0, 0, 0) and cost <= 19_400_081_720 * 101 / 100
  expect day.follow(plan.hours.map(hour => hour.running)) == some(plan)
}

test "the island's day with oil listed has no faults, and is cheap enough" {
  day = island.with_oil_listed(island.day(1))
  plan = day.planned()
  (shortage, surplus, missing, cost) = badness(plan)
  expect (shortage, surplus, missing) == (0, 0, 0) and cost <= 20_000_000_000
  expect plan.hours[11..=13].all(hour => hour.running[3])
  expect day.follow(plan.hours.map(hour => hour.running)) == some(plan)
}

fn expect_sound(day: Day) {
  plan = day.planned()
  expect day.follow(plan.hours.map(hour => hour.running)) == some(plan)
  expect day.follow(day.everything_for_lists()) is some(all) and badness(plan) <= badness(all)

  // Lists change what it's compared with only if running everything would miss one of them.
  expect day.follow(day.everything()) is none or day.everything() == day.everything_for_lists()
}

test "a plan keeps the rules, and is no worse than running everything" (seed: u64) {
  var rng = random.new(seed)
  for (kw, price) in [(9, 1_000_000_000), (40, 20), (1_000_000_000, 20)] {
    expect_sound(random_day.odd(edit rng, Scale { count: 5, kw, price }, 6))
  }
}

test "the order of the lists changes nothing" (seed: u64) {
  var rng = random.new(seed)
  var day = random_day.odd(edit rng, Scale { count: 4, kw: 9, price: 2 }, 5)

  // Twins can be told apart only by their names.
  for plant in copy day.generators {
    day.generators.push(Generator { ..plant, name: "{plant.name}'s twin" })
  }

  day.history = day.history.map(statuses => statuses + statuses)
  expect day.reversed().planned() == plain_plan.reversed(day.planned())
}

test "a plan with lists keeps them and the rules, whatever their order" (seed: u64) {
  var rng = random.new(seed)
  unlisted = random_day.odd(edit rng, Scale { count: 5, kw: 40, price: 20 }, 6)
  day = random_day.with_lists(edit rng, unlisted)
  expect_sound(day)
  expect day.reversed().planned() == plain_plan.reversed(day.planned())
}

test "a lifelike day keeps the rules, and is no worse than running everything" (seed: u64) {
  set_time_limit(120s)
  var rng = random.new(seed)
  expect_sound(random_day.lifelike(edit rng, 4, 8))
}

test "for two plants and two hours, the very best plan is found" {
  var rng = random.new(1)
  for _ in 0..40 {
    day = random_day.lifelike(edit rng, 2, 2)
    expect badness(day.planned()) == day.least_badness()
  }
}

// No change to one or two plants improves on the first plan that's found for these days.
test "the best plan is found where it takes many changes at once" {
  var rng = random.new(each(0, 93))
  day = random_day.lifelike(edit rng, 3, 3)
  expect badness(day.planned()) == day.least_badness()
}
