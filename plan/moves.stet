// Which starts and stops still let a plant run in every hour that lists it.
//
// A list reaches back to earlier hours. A plant can't stop if its least rest would cover a listed
// hour. If an outage would begin that rest too late, it has to stop sooner, or not start at all.

part proofs/moves

import ../participants { Generator, Kw }
import ./forecasts { BadPlan, Forecast, Status }
import ./rota { Duty, first_duty }

// What the lists let a plant do in one hour.
pub data Moves {
  may_run_on: Bool = true,
  may_stop: Bool = true,
  may_start: Bool = true,
  may_rest_on: Bool = true,
}

// Whether a plant runs, if it's otherwise free to do as it wishes.
pub fn Moves.grant(self, ran: Bool, wish: Bool) -> Bool {
  (may_run, may_rest) = if ran { (@may_run_on, @may_stop) } else { (@may_start, @may_rest_on) }
  if wish { may_run } else { not may_rest }
}

// A plant's moves end with the last hour that lists it, since nothing binds it after that.
pub fn moves_in(all: [Moves], hour: Size) -> Moves { all.get(hour) else Moves {} }

const unlimited = Int.max_value()

// The most hours of running, or of resting, that a plant may owe as an hour begins, and still run
// in every listed hour from then on. It's -1 if even owing none wouldn't do.
data Leeway { running: Int = unlimited, resting: Int = unlimited }

fn Leeway.allows(self, last: Duty) -> Bool {
  last.owed_hours <= if last.runs { @running } else { @resting }
}

// The moves in an hour that has this leeway after it, and the leeway before that hour.
fn Leeway.step_back(self, plant: Generator, max_kw: Kw, is_listed: Bool) -> (Moves, Leeway) {
  is_out = plant.is_out(max_kw)
  may_rest = not is_listed and (is_out or plant.stoppable is not none)
  moves = Moves {
    may_run_on: not is_out and @running >= 0,
    may_stop: may_rest and @resting >= plant.least_hours(false) - 1,
    may_start: not is_out and @running >= plant.least_hours(true) - 1,
    may_rest_on: may_rest and @resting >= 0,
  }

  var before = Leeway { running: -1, resting: -1 }
  if moves.may_run_on {
    before.running = @running.saturating_add(1)
  } else if moves.may_stop {
    // An outage stops a plant whatever it owes.
    before.running = if is_out { unlimited } else { 0 }
  }

  if moves.may_rest_on {
    before.resting = @resting.saturating_add(1)
  } else if moves.may_start {
    before.resting = 0
  }

  (moves, before)
}

// A plant's moves for as many hours as `listed` has, if `first` is its duty before them. Returns
// none if no choice of starts and stops runs it in all of those that are listed.
pub fn moves_for(plant: Generator, first: Duty, maximums: [Kw], listed: [Bool]) -> List<Moves>? {
  claim if result is some(moves) { fit(plant, first, maximums, listed, moves) }

  var all = List.filled(listed.size, Moves {}), leeway = Leeway {}
  for hour in reverse 0..listed.size {
    invariant all.size == listed.size and (hour == listed.size or listed.size <= maximums.size)
    invariant leeway == leeway_before(plant, maximums, listed, hour)

    (all[hour], leeway) = leeway.step_back(plant, maximums[hour], listed[hour])
  }

  if leeway.allows(first) { all } else { none }
}

// Each generator's moves, up to the last hour that lists it. The hours have to have been checked.
// If any can't run where it's listed, this names the earliest such hour, and its first by name.
pub fn moves_of(
  generators: [Generator],
  history: List<Status>?,
  maximums: [List<Kw>],
  hours: [Forecast],
) -> List<List<Moves>> fails BadPlan {
  claim if succeeds { serve_all(generators, history, maximums, hours, result) }
  claim every forecast in hours {
    every at in forecast.must_run { 0 <= at < generators.size }
  }

  listed = listed_hours(generators.size, hours)
  var all = List<List<Moves>>(), faults = List<(Size, Str)>()
  for at, plant in generators {
    invariant if faults.is_empty() { serve_all(generators[..at], history, maximums, hours, all) }

    first = first_duty(plant, history.map(statuses => statuses[at]))
    match moves_for(plant, first, maximums[at], listed[at]) {
      some(moves) => all.push(moves)
      none => faults.push((first_missed(plant, first, maximums[at], listed[at]), plant.name))
    }
  }

  if faults.min() is some((hour, name)) { fail :cannot_run(hour, name) }
  all
}

// For each of `count` generators, whether each hour lists it, up to the last that does.
fn listed_hours(count: Size, hours: [Forecast]) -> List<List<Bool>> {
  claim result.size == count and every at, row in result { is_row_of(hours, at, row) }
  claim every forecast in hours {
    every at in forecast.must_run { 0 <= at < count }
  }

  var listed = List.filled(count, List<Bool>())
  for hour, forecast in hours {
    for done, at in forecast.must_run {
      invariant listed.size == count and every other, row in listed {
        is_row_of(hours[..hour + Int(forecast.must_run[..done].has(other))], other, row)
      }

      listed[at].grow_to(hour + 1, false)
      listed[at][hour] = true
    }
  }

  listed
}

// The first listed hour that a plant can't run in, if it's to run in the earlier ones.
fn first_missed(plant: Generator, first: Duty, maximums: [Kw], listed: [Bool]) -> Size {
  List<Size>
    .filled_by(listed.size, hour => hour + 1)
    .partition_point(end => moves_for(plant, first, maximums, listed[..end]) is not none)
}
