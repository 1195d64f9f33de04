import random { Rng }
import ../dispatch { Maximum, Segment, Stoppable }
import ../tests/plain_plan { Day }
import ../tests/random_day
import ../tests/random_grid { Scale }

// Follows random wishes, whose plan has to be the plain version's for the same plants running.
fn expect_plain_answer(edit rng: Rng, day: Day) {
  fleet = Fleet(day.generators, day.loads)
  var planning = Planner(fleet, day.hours, day.history)
  wishes = day.hours.map(_ => day.generators.map(_ => rng.chance(0.6)))
  plan = planning.follow(List.filled_by(day.generators.size, at => wishes.map(row => row[at])))
  running = plan.hours.map(hour => hour.running)
  expect day.follow(running) == some(plan)

  // A wish is turned down only if it breaks a rule.
  expect (running == wishes) == (day.follow(wishes) is not none)

  always = planning.everything().map(rota => rota.runs())
  expect day.follow(day.everything_for_lists()) == some(planning.follow(always))
}

test "any wishes give a plan that keeps the rules, and is the plain version's" (seed: u64) {
  var rng = random.new(seed)
  for _ in 0..10 {
    expect_plain_answer(edit rng, random_day.odd(edit rng, Scale { count: 2, kw: 9, price: 5 }, 4))
  }

  for (kw, price) in [(9, 1_000_000_000), (40, 20), (1_000_000_000, 20)] {
    expect_plain_answer(edit rng, random_day.odd(edit rng, Scale { count: 20, kw, price }, 8))
  }
}

test "so do any wishes on a day with lists" (seed: u64) {
  var rng = random.new(seed)
  for count in [1, 2, 2, 8] {
    day = random_day.odd(edit rng, Scale { count, kw: 9, price: 5 }, 6)
    expect_plain_answer(edit rng, random_day.with_lists(edit rng, day))
  }
}

// One plant, whose outages and listed hours are so thick that they often can't be kept.
fn crowded_day(edit rng: Rng) -> Day {
  terms = Stoppable { least_run_hours: rng.between(1, 4), least_rest_hours: rng.between(1, 4) }
  plant = Generator {
    name: "steam",
    curve: [Segment.flat(9, 1)],
    min_kw: 3,
    max_kw: 9,
    ramp_down_kw: rng.between(0, 6),
    stoppable: if rng.chance(0.9) { terms } else { none },
  }

  hours = List.filled_by(8, _ => match rng.below(30) {
    0 => Forecast { demand_kw: 5, maximums: [Maximum { at: 0, max_kw: 2 }], must_run: [0] }
    1..=6 => Forecast { demand_kw: 5, maximums: [Maximum { at: 0, max_kw: 2 }] }
    7..=13 => Forecast { demand_kw: 5, must_run: [0] }
    else => Forecast { demand_kw: 5 }
  })

  is_running = rng.chance(0.5)
  output_kw = if is_running { rng.between(3, 9) } else { 0 }
  history: List<Status> = [Status { output_kw, is_running, hours: rng.between(1, 4) }]
  Day { generators: [plant], hours, history: if rng.chance(0.8) { history } else { none } }
}

test "lists are refused just if they can't be kept, and rule out no choice that keeps them" (
  seed: u64,
) {
  var rng = random.new(seed)
  for _ in 0..10 {
    day = crowded_day(edit rng)
    choices = day.choices(0)
    if choices.is_empty() {
      var shorter = copy day
      while shorter.choices(0).is_empty() { _ = shorter.hours.pop() }
      expect day.planned() fails BadPlan.cannot_run(shorter.hours.size, "steam")
      continue
    }

    expect_plain_answer(edit rng, day)
    fleet = Fleet(day.generators, [])
    planning = Planner(fleet, day.hours, day.history)
    expect choices.all(runs => planning.rota(0, runs).runs() == runs)
  }
}
