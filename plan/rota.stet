// When one plant runs over a plan, and the limits that this puts on each of its hours.

part proofs/rota

import ../participants { Generator, Kw, terawatt }
import ./forecasts { Status }
import ./moves { Moves, keep_to, moves_in }
import ./rules { had_been, keeps_least_hours }

// What a plant does in one hour.
pub data Duty {
  runs: Bool,
  max_kw: Kw,

  // How many more hours it has to go on running or resting, unless an outage stops it.
  owed_hours: Int,

  // The most that it may give on its way down to a chosen stop.
  ceiling_kw: Kw = terawatt,
}

// A plant's duty in the hour before the plan and in each hour of it, and the moves that it keeps
// to.
pub type Rota {
  pub readonly first: Duty,
  pub readonly duties: List<Duty>,
  pub readonly moves: List<Moves>,
}

// The plant runs or rests in each hour as `wishes` says, as far as the rules and `moves` let it.
pub fn Rota.new(
  plant: Generator,
  status: Status?,
  maximums: [Kw],
  moves: [Moves],
  wishes: [Bool],
) -> Rota {
  spec is_possible = if status is some(given) { given.is_possible(plant) } else { true }
  claim if is_possible { result.is_sound(plant, status, maximums) }
  claim if is_possible {
    keeps_least_hours(plant, status, maximums, result.duties.map(duty => duty.runs))
  }

  claim keep_to(plant, first_duty(plant, status), maximums, moves, result.duties)

  first = first_duty(plant, status)
  var duties = List<Duty>(), last = first
  duties.reserve_exact(maximums.size)
  for hour, max_kw in maximums {
    invariant duties.size == hour and last == (duties.last() else first)

    // The lemmas on least hours and on ceilings both start from this.
    invariant follow_on(plant, first, duties) and last.owed_hours >= 0
    invariant if is_possible {
      last.runs or plant.stoppable is not none or last.owed_hours == 0
    }

    invariant keep_to(plant, first, maximums, moves, duties)
    invariant every at, duty in duties {
      duty.ceiling_kw == terawatt and if is_possible { duty.is_sound(plant, maximums[at]) }
    }

    last = last.next(plant, max_kw, moves_in(moves, hour), wishes[hour])
    duties.push(last)
  }

  spec chosen = duties
  for hour in reverse 1..duties.size {
    invariant every at, duty in duties {
      duty == Duty { ..chosen[at], ceiling_kw: duty.ceiling_kw }
        and duty.ceiling_kw >= plant.min_kw
        and duty.ceiling_kw
          == if hour <= at + 1 < duties.size {
            ceiling_before(duties[at + 1], plant)
          } else {
            terawatt
          }
    }

    duties[hour - 1].ceiling_kw = duties[hour].ceiling_before(plant)
  }

  proof if duties.size > 0 { ceilings_leave_time(plant, first, duties, 0) }
  proof if is_possible { least_hours_are_kept(plant, status, maximums, first, duties) }
  Rota { first, duties, moves }
}

pub fn first_duty(plant: Generator, status: Status?) -> Duty {
  max_kw = plant.max_kw
  Status { output_kw, is_running, hours } = status
    else return Duty { runs: true, max_kw, owed_hours: 0 }

  var owed_hours = max(plant.least_hours(is_running) - hours, 0)
  if is_running {
    owed_hours = max(owed_hours, hours_to_wind_down(plant, output_kw))
  }

  Duty { runs: is_running, max_kw, owed_hours }
}

// How many more hours a plant with this output has to run before it may choose to stop.
fn hours_to_wind_down(plant: Generator, output_kw: Kw) -> Int {
  excess = output_kw - plant.stopping_kw()
  if excess <= 0 { return 0 }
  if plant.ramp_down_kw == 0 { Int.max_value() } else { excess.ceil_div(plant.ramp_down_kw) }
}

// The duty in the next hour, without its ceiling.
pub fn Duty.next(self, plant: Generator, max_kw: Kw, moves: Moves, wish: Bool) -> Duty {
  runs = not plant.is_out(max_kw)
    and if @owed_hours > 0 { @runs } else { moves.grant(@runs, wish) or plant.stoppable is none }

  owed_hours = if runs == @runs { max(@owed_hours - 1, 0) } else { plant.least_hours(runs) - 1 }
  Duty { runs, max_kw, owed_hours }
}

// The ceiling of the hour before this one.
fn Duty.ceiling_before(self, plant: Generator) -> Kw {
  if @runs { return min(@ceiling_kw + plant.ramp_down_kw, terawatt) }
  if plant.is_out(@max_kw) { terawatt } else { plant.stopping_kw() }
}

// Whether the plant runs in each hour.
pub fn Rota.runs(self) -> List<Bool> { @duties.map(duty => duty.runs) }

pub fn Rota.before(self, hour: Size) -> Duty {
  if hour == 0 { @first } else { @duties[hour - 1] }
}

// The lowest and highest outputs that a plant may give in an hour with this duty.
pub fn Duty.window(self, plant: Generator, ran: Bool, previous: Kw?) -> (Kw, Kw) {
  if not @runs { return (0, 0) }

  top = min(@max_kw, @ceiling_kw)
  if not ran {
    return (plant.min_kw, min(top, max(plant.min_kw, plant.ramp_up_kw)))
  }

  kw = previous else return (plant.min_kw, top)
  (min(max(plant.min_kw, kw - plant.ramp_down_kw), top), min(top, kw + plant.ramp_up_kw))
}

// Whether the hour's maximum stops the plant, or takes it down faster than its ramp.
pub fn Duty.is_forced(self, plant: Generator, ran: Bool, previous: Kw?) -> Bool {
  // Every plant is asked this in every hour, and `|` spares a branch.
  ran and (plant.is_out(@max_kw) | (@max_kw < (previous else 0) - plant.ramp_down_kw))
}

// What the plant costs in an hour with this duty, besides its kilowatts.
pub fn Duty.charges(self, plant: Generator, ran: Bool) -> Int {
  terms = plant.stoppable else return 0
  if not @runs { 0 } else if ran { terms.hourly_cost } else { terms.hourly_cost + terms.start_cost }
}

// The plant's part of the next plan's history, given its part of this one's and its last output.
pub fn Rota.status_after(self, plant: Generator, status: Status?, output_kw: Kw) -> Status {
  // Without a history, it had run just long enough to stop at once.
  var hours = status?.hours else plant.least_hours(true)
  for hour, duty in @duties {
    // No least run or rest is longer than the largest Int, so the count can stop there.
    hours = if duty.runs == @before(hour).runs { hours.saturating_add(1) } else { 1 }
  }

  Status { output_kw, is_running: @before(@duties.size).runs, hours }
}

// The duties that a change replaced, from the hour `from` on.
pub data Undo { from: Size, duties: List<Duty> }

pub fn Undo.to(self) -> Size { @from + @duties.size }

// Has the plant run, or else rest, in the hours `from..to`, and as it did in the others, as far as
// the rules let it. This only visits the hours that it affects, so a long plan doesn't slow it.
pub fn Rota.change(edit self, plant: Generator, from: Size, to: Size, runs: Bool) -> Undo {
  var replaced = List<Duty>()
  for hour in from..@duties.size {
    was = @duties[hour]
    wish = if hour < to { runs } else { was.runs }
    duty = @before(hour).next(plant, was.max_kw, moves_in(@moves, hour), wish)
    if hour >= to and duty.runs == was.runs and duty.owed_hours == was.owed_hours { break }
    replaced.push(was)
    @duties[hour] = duty
  }

  // A ceiling past the end of the curve can't bind, so it needn't be brought up to date.
  reach = plant.curve.sum(segment => segment.kw)
  var earlier = List<Duty>()
  for hour in reverse 1..min(from + replaced.size + 1, @duties.size) {
    (was, ceiling_kw) = (@duties[hour - 1], @duties[hour].ceiling_before(plant))
    if hour <= from {
      if not was.runs or min(was.ceiling_kw, reach) == min(ceiling_kw, reach) { break }
      earlier.push(was)
    }

    @duties[hour - 1].ceiling_kw = ceiling_kw
  }

  Undo { from: from - earlier.size, duties: earlier.reversed() + replaced }
}

pub fn Rota.undo(edit self, undo: Undo) {
  for at, duty in undo.duties { @duties[undo.from + at] = duty }
}
