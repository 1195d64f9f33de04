import random
import ../dispatch { Fleet, Generator, Segment, Stoppable }
import ../tests/island
import ../tests/plain_plan { Badness, Day, badness, has_faults }
import ../tests/random_day
import ../tests/random_grid { Scale }
import ../tests/spares { Spares }

test "the island's two known plans cost what they should" {
  day = island.day(1)
  fleet = Fleet(day.generators, day.loads)
  var planning = Planner(fleet, day.hours, none)
  var wishes = List.filled(5, List.filled(24, true))
  expect badness(planning.follow(wishes)) == Badness { surplus_kw: 20_000, cost: 26_212_938_600 }

  wishes[1] = List.filled_by(24, hour => hour is 0 | 15..=23)
  wishes[2] = List.filled_by(24, hour => hour is 6 | 7 | 16..=20)
  wishes[3] = List.filled_by(24, hour => hour is 5 | 18)
  expect badness(planning.follow(wishes)) == Badness { cost: 19_400_081_720 }
}

test "the island's day has no faults, and is cheap enough" {
  day = island.day(1)
  plan = day.planned()
  expect not has_faults(plan) and plan.cost <= 19_400_081_720 * 101 / 100
  expect day.follow(plan.hours.map(hour => hour.running)) == some(plan)
}

test "the island's day with oil listed has no faults, and is cheap enough" {
  day = island.with_oil_listed(island.day(1))
  plan = day.planned()
  expect not has_faults(plan) and plan.cost <= 20_000_000_000
  expect plan.hours[11..=13].all(hour => hour.running[3])
  expect day.follow(plan.hours.map(hour => hour.running)) == some(plan)
}

fn expect_sound(day: Day) {
  plan = day.planned()
  expect day.follow(plan.hours.map(hour => hour.running)) == some(plan)
  expect day.follow(day.everything_for_lists()) is some(all) and badness(plan) <= badness(all)

  // Lists change what it's compared with only if running everything would miss one of them.
  expect day.follow(day.everything()) is none or day.everything() == day.everything_for_lists()
}

test "a plan keeps the rules, and is no worse than running everything" (seed: u64) {
  var rng = random.new(seed)
  for (kw, price) in [(9, 1_000_000_000), (40, 20), (1_000_000_000, 20)] {
    expect_sound(random_day.odd(edit rng, Scale { count: 5, kw, price }, 6))
  }
}

test "the order of the lists changes nothing" (seed: u64) {
  var rng = random.new(seed)
  var day = random_day.odd(edit rng, Scale { count: 4, kw: 9, price: 2 }, 5)

  // Twins can be told apart only by their names.
  for plant in copy day.generators {
    day.generators.push(Generator { ..plant, name: "{plant.name}'s twin" })
  }

  day.history = day.history.map(statuses => statuses + statuses)
  expect day.reversed().planned() == plain_plan.reversed(day.planned())
}

test "a plan with lists keeps them and the rules, whatever their order" (seed: u64) {
  var rng = random.new(seed)
  unlisted = random_day.odd(edit rng, Scale { count: 5, kw: 40, price: 20 }, 6)
  day = random_day.with_lists(edit rng, unlisted)
  expect_sound(day)
  expect day.reversed().planned() == plain_plan.reversed(day.planned())
}

// One plant, first in the list. Outages keep it stopped, or else just the first hour's does, and
// the rest that follows it.
fn idle_plant(day: Day, name: Str, is_always_out: Bool) -> Spares {
  terms = Stoppable { least_rest_hours: if is_always_out { 1 } else { 99 } }
  idle = Generator { name, curve: [Segment.flat(9, 1)], min_kw: 1, max_kw: 9, stoppable: terms }
  Spares { plants: [idle], at: 0, outage_hours: if is_always_out { day.hours.size } else { 1 } }
}

test "a plant that an outage keeps stopped changes nothing for the others" (seed: u64) {
  var rng = random.new(seed)
  unlisted = random_day.odd(edit rng, Scale { count: 5, kw: 40, price: 20 }, 6)
  day = random_day.with_lists(edit rng, unlisted)
  name = if rng.chance(0.5) { " first by name" } else { "~ last by name" }
  idle = idle_plant(day, name, rng.chance(0.5))
  expect idle.change_nothing(idle.added_to(day).planned(), day.planned())
}

test "a lifelike day keeps the rules, and is no worse than running everything" (seed: u64) {
  set_time_limit(120s)
  var rng = random.new(seed)
  expect_sound(random_day.lifelike(edit rng, 4, 8))
}

test "for two plants and two hours, the very best plan is found" {
  var rng = random.new(1)
  for _ in 0..40 {
    day = random_day.lifelike(edit rng, 2, 2)
    expect badness(day.planned()) == day.least_badness()
  }
}

// No change to one or two plants improves on the first plan that's found for these days.
test "the best plan is found where it takes many changes at once" {
  var rng = random.new(each(0, 93))
  day = random_day.lifelike(edit rng, 3, 3)
  expect badness(day.planned()) == day.least_badness()
}

test "the best plan is found where a plant that's nearly free has to change too" {
  var rng = random.new(34)
  var day = random_day.lifelike(edit rng, 3, 3)
  edit free = day.generators[0]
  free.curve = [Segment.flat(free.max_kw, 0)]
  free.stoppable = Stoppable { least_run_hours: 2, least_rest_hours: 2 }
  expect badness(day.planned()) == day.least_badness()
}
