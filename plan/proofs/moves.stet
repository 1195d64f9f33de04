// Why a plant that keeps to its moves runs in every hour that lists it, whatever it wishes.

part of moves

spec fn leeway_before(plant: Generator, maximums: [Kw], listed: [Bool], hour: Int) -> Leeway {
  decreases listed.size - hour

  if not (0 <= hour < min(listed.size, maximums.size)) { return Leeway {} }
  leeway_before(plant, maximums, listed, hour + 1).step_back(plant, maximums[hour], listed[hour]).1
}

// Whether these moves come from the leeway in each hour, and the plant begins within it.
spec fn fit(plant: Generator, first: Duty, maximums: [Kw], listed: [Bool], all: [Moves]) -> Bool {
  all.size == listed.size <= maximums.size
    and leeway_before(plant, maximums, listed, 0).allows(first)
    and every hour, moves in all {
      after = leeway_before(plant, maximums, listed, hour + 1)
      moves == after.step_back(plant, maximums[hour], listed[hour]).0
    }
}

// Whether the generator at `at` is listed in each of the first `count` hours.
spec fn listings(hours: [Forecast], at: Int, count: Int) -> [Bool] {
  require 0 <= count <= hours.size

  hours[..count].map(forecast => forecast.must_run.has(at))
}

// Whether `row` has those, up to the last hour that lists it at least.
spec fn is_row_of(hours: [Forecast], at: Int, row: [Bool]) -> Bool {
  row.size <= hours.size
    and every hour, forecast in hours { (row.get(hour) else false) == forecast.must_run.has(at) }
}

// Whether these are the moves for the generator at `at`, in all of the hours that list it.
spec fn serve_lists(
  plant: Generator,
  first: Duty,
  maximums: [Kw],
  all: [Moves],
  hours: [Forecast],
  at: Int,
) -> Bool {
  all.size <= hours.size
    and (every hour, forecast in hours { hour < all.size or not forecast.must_run.has(at) })
    and fit(plant, first, maximums, listings(hours, at, all.size), all)
}

// The same, for every generator.
pub spec fn serve_all(
  generators: [Generator],
  history: List<Status>?,
  maximums: [List<Kw>],
  hours: [Forecast],
  moves: [List<Moves>],
) -> Bool {
  moves.size == generators.size <= maximums.size and every at, plant in generators {
    first = first_duty(plant, if history is some(statuses) { statuses.get(at) } else { none })
    serve_lists(plant, first, maximums[at], moves[at], hours, at)
  }
}

// Whether each duty is what comes of some wish, apart from its ceiling.
pub spec fn keep_to(
  plant: Generator,
  first: Duty,
  maximums: [Kw],
  all: [Moves],
  duties: [Duty],
) -> Bool {
  duties.size <= maximums.size and every hour, duty in duties {
    before = if hour == 0 { first } else { duties[hour - 1] }
    comes_next(plant, before, maximums[hour], all.get(hour) else Moves {}, duty)
  }
}

spec fn comes_next(plant: Generator, before: Duty, max_kw: Kw, moves: Moves, duty: Duty) -> Bool {
  (duty.runs == before.next(plant, max_kw, moves, true).runs
      or duty.runs == before.next(plant, max_kw, moves, false).runs)
    and before.owed_hours >= 0
    and duty.owed_hours
      == if duty.runs == before.runs {
        max(before.owed_hours - 1, 0)
      } else {
        plant.least_hours(duty.runs) - 1
      }
}

// A plant that's within its leeway stays so, and runs if it's listed.
proof fn stays_within_leeway(
  plant: Generator,
  first: Duty,
  maximums: [Kw],
  listed: [Bool],
  all: [Moves],
  duties: [Duty],
  hour: Int,
) {
  require fit(plant, first, maximums, listed, all), keep_to(plant, first, maximums, all, duties)
  require 0 <= hour < min(listed.size, duties.size)
  claim leeway_before(plant, maximums, listed, hour + 1).allows(duties[hour])
  claim duties[hour].runs or not listed[hour]

  if hour > 0 {
    stays_within_leeway(plant, first, maximums, listed, all, duties, hour - 1)
  }
}

pub proof fn listed_hours_run(
  plant: Generator,
  first: Duty,
  maximums: [Kw],
  all: [Moves],
  hours: [Forecast],
  at: Int,
  duties: [Duty],
) {
  require serve_lists(plant, first, maximums, all, hours, at), duties.size == hours.size
  require keep_to(plant, first, maximums, all, duties)
  claim every hour, forecast in hours { duties[hour].runs or not forecast.must_run.has(at) }

  prove every hour in 0..all.size { duties[hour].runs or not hours[hour].must_run.has(at) } by {
    stays_within_leeway(plant, first, maximums, listings(hours, at, all.size), all, duties, hour)
  }
}
