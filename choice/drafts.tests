import random { Rng }
import ../dispatch { Fleet }
import ../tests/plain_plan { Day }
import ../tests/random_day
import ../tests/random_grid { Scale }

test "after any changes, a draft is what dividing every hour gives, and is no worse" (seed: u64) {
  var rng = random.new(seed)
  day = random_day.odd(edit rng, Scale { count: 8, kw: 40, price: 20 }, 12)
  expect_sound_changes(edit rng, day)
}

test "no change to a draft stops a plant in an hour that lists it" (seed: u64) {
  var rng = random.new(seed)
  day = random_day.odd(edit rng, Scale { count: 5, kw: 40, price: 20 }, 7)
  expect_sound_changes(edit rng, random_day.with_lists(edit rng, day))
}

fn expect_sound_changes(edit rng: Rng, day: Day) {
  if day.generators.size < 2 or day.hours.is_empty() { return }

  fleet = Fleet(day.generators, day.loads)
  var planning = Planner(fleet, day.hours, day.history)
  var draft = Draft(edit planning, planning.everything()), budget = Budget.for_plan(planning)
  for _ in 0..30 {
    plants = rng.sample(List.filled_by(day.generators.size, at => at), rng.between(1, 2))
    changes = plants.map(at => {
      from = rng.below(day.hours.size)
      Change { at, from, to: rng.between(from + 1, day.hours.size), runs: rng.chance(0.4) }
    })

    before = draft
    is_kept = draft.try_changes(edit planning, changes, edit budget)
    expect if is_kept { draft.score < before.score } else { draft.rotas == before.rotas }
    expect day.follow(draft.hours.map(hour => hour.running))?.hours == some(draft.hours)
    expect draft.score == Score.of(draft.hours)
  }
}
