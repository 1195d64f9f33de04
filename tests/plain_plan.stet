// The plain version of a plan, once it's known who runs. It follows README.md's rules, and apart
// from `planned`, takes nothing from the package but its types.

import dispatch {
  Fleet, Forecast, Generator, Maximum, Hour, Kw, Load, Plan, PlannedHour, Segment, Status,
  Stoppable,
}
import ../tests/plain

// Everything that a plan is made from. It has to be valid.
pub data Day {
  generators: List<Generator>,
  loads: List<Load> = [],
  hours: List<Forecast>,
  history: List<Status>? = none,
}

// The package's own answer, to compare with.
pub fn Day.planned(self) -> Plan { Fleet(@generators, @loads).plan(@hours, @history) }

// The same day, with every list but the hours in the opposite order.
pub fn Day.reversed(self) -> Day {
  last = @generators.size - 1
  Day {
    generators: @generators.reversed(),
    loads: @loads.reversed(),
    hours: @hours.map(hour => Forecast {
      ..hour,
      maximums: hour.maximums.reversed()
        .map(maximum => Maximum { ..maximum, at: last - maximum.at }),
      must_run: hour.must_run.reversed().map(at => last - at),
    }),
    history: @history.map(statuses => statuses.reversed()),
  }
}

// The same plan, for that day.
pub fn reversed(take plan: Plan) -> Plan {
  for edit hour in plan.hours {
    hour.running.reverse()
    hour.schedule.outputs_kw.reverse()
    hour.schedule.switched_off_kw.reverse()
  }

  if edit plan.history is some(statuses) { statuses.reverse() }
  plan
}

// How bad a plan is. Lower is better, and the fields are compared in order. It's kept apart from
// the package's own Score, which it checks.
pub data Badness {
  shortage_kw: i128 = 0,
  surplus_kw: i128 = 0,
  missing_reserve_kw: i128 = 0,
  cost: i128 = 0,
}

pub Badness is Ordered

// The same, leaving out the cost.
pub fn Badness.faults(self) -> Badness { Badness { ..self, cost: 0 } }

pub fn badness(plan: Plan) -> Badness {
  Badness {
    shortage_kw: plan.hours.sum(hour => i128(hour.schedule.shortage_kw)),
    surplus_kw: plan.hours.sum(hour => i128(hour.schedule.surplus_kw)),
    missing_reserve_kw: plan.hours.sum(hour => i128(hour.schedule.missing_reserve_kw)),
    cost: plan.cost,
  }
}

pub fn has_faults(plan: Plan) -> Bool { badness(plan).faults() != Badness {} }

fn terms(plant: Generator) -> Stoppable { plant.stoppable else Stoppable {} }

// Each hour's maximums.
fn Day.maximums(self) -> List<List<Kw>> {
  @hours.map(hour => {
    var row = @generators.map(plant => plant.max_kw)
    for maximum in hour.maximums { row[maximum.at] = maximum.max_kw }
    row
  })
}

fn Day.first_statuses(self) -> List<Status> {
  @history else @generators.map(plant => {
    Status { output_kw: 0, is_running: true, hours: terms(plant).least_run_hours }
  })
}

fn after(status: Status, is_running: Bool, output_kw: Kw) -> Status {
  hours = if is_running == status.is_running { status.hours.saturating_add(1) } else { 1 }
  Status { output_kw, is_running, hours }
}

// Who runs in each hour, if every plant runs whenever it can and pays no heed to the lists.
pub fn Day.everything(self) -> List<List<Bool>> {
  var statuses = @first_statuses(), running = List<List<Bool>>()
  for maximums in @maximums() {
    for at, plant in @generators {
      is_rested = statuses[at].is_running or statuses[at].hours >= terms(plant).least_rest_hours
      statuses[at] = after(statuses[at], is_rested and maximums[at] >= plant.min_kw, 0)
    }

    running.push(statuses.map(status => status.is_running))
  }

  running
}

// The plan in which `running` says who runs in each hour, or none if that breaks a rule.
pub fn Day.follow(self, running: [List<Bool>]) -> Plan? {
  maximums = @maximums()
  var statuses = @first_statuses(), hours = List<PlannedHour>()
  for hour, forecast in @hours {
    if forecast.must_run.any(at => not running[hour][at]) { return none }

    var narrowed = List<Generator>(), forced = List<Text>(), cost: i128 = 0
    for at, plant in @generators {
      (status, runs, max_kw) = (statuses[at], running[hour][at], maximums[hour][at])
      if not may(plant, status, runs, max_kw) { return none }

      // The most that it may give in this hour, and in the history's, before its next chosen stop.
      var high: Int = max_kw, low: Int = plant.min_kw
      if running[hour..].find_where(row => not row[at]) is some(left)
          and maximums[hour + left][at] >= plant.min_kw {
        before = max(plant.min_kw, plant.ramp_down_kw) + left * plant.ramp_down_kw
        if hour == 0 and status.output_kw > before { return none }
        high = min(high, before - plant.ramp_down_kw)
      }

      if status.is_running and max_kw < plant.min_kw { forced.push(plant.name) }
      if not runs { continue }

      if not status.is_running {
        high = min(high, max(plant.min_kw, plant.ramp_up_kw))
        cost += terms(plant).start_cost
      } else if hour > 0 or @history is not none {
        low = max(low, status.output_kw - plant.ramp_down_kw)
        high = min(high, status.output_kw + plant.ramp_up_kw)
      }

      if low > max_kw {
        low = max_kw
        forced.push(plant.name)
      }

      cost += terms(plant).hourly_cost
      narrowed.push(Generator { ..plant, min_kw: low, max_kw: high })
    }

    single = Hour { demand_kw: forecast.demand_kw, reserve_kw: forecast.reserve_kw }
    var schedule = plain.schedule(narrowed, @loads, single)
    for at, runs in running[hour] {
      if not runs { schedule.outputs_kw.insert(at, 0) }
    }

    for at, load in @loads { cost += schedule.switched_off_kw[at] * load.price }
    for at, plant in @generators {
      cost += cost_of(plant.curve, schedule.outputs_kw[at])
      statuses[at] = after(statuses[at], running[hour][at], schedule.outputs_kw[at])
    }

    hours.push(PlannedHour { schedule, running: running[hour], forced: forced.sorted(), cost })
  }

  history = if hours.is_empty() { @history } else { some(statuses) }
  Plan { cost: hours.sum(hour => hour.cost), hours, history }
}

// Every choice of hours in which the generator at `at` can run, within the rules and the lists. Of
// two choices, the later one runs in the first hour where they differ.
pub fn Day.choices(self, at: Size) -> List<List<Bool>> {
  var alone = Day {
    generators: [@generators[at]],
    hours: [],
    history: @history.map(statuses => [statuses[at]]),
  }

  var all: List<List<List<Bool>>> = [[]]
  for hour, maximums in @maximums() {
    alone.hours.push(Forecast {
      demand_kw: 0,
      maximums: [Maximum { at: 0, max_kw: maximums[at] }],
      must_run: if @hours[hour].must_run.has(at) { [0] } else { [] },
    })

    all = all
      .flat_map(running => [false, true].map(runs => running + [[runs]]))
      .filter(running => alone.follow(running) is not none)
  }

  all.map(running => running.map(row => row[0]))
}

// Who runs in each hour, if every plant runs whenever it can without missing an hour that lists it.
pub fn Day.everything_for_lists(self) -> List<List<Bool>> {
  var running = @everything()
  for at in 0..@generators.size {
    if @hours.any(hour => hour.must_run.has(at)) {
      running = with_hours(running, at, @choices(at).last() else panic("the lists can be kept"))
    }
  }

  running
}

// The badness of the very best plan, by trying every one that keeps the rules.
pub fn Day.least_badness(self) -> Badness {
  var all: List<List<List<Bool>>> = [@everything()]
  for at in 0..@generators.size {
    allowed = @choices(at)
    all = all.flat_map(running => allowed.map(runs => with_hours(running, at, runs)))
  }

  all.filter_map(running => @follow(running).map(plan => badness(plan))).min()
    else panic("the lists can be kept")
}

fn with_hours(take running: List<List<Bool>>, at: Size, runs: [Bool]) -> List<List<Bool>> {
  for hour in 0..running.size { running[hour][at] = runs[hour] }
  running
}

// Whether outages and least hours let a plant run, or else rest, in an hour.
fn may(plant: Generator, status: Status, runs: Bool, max_kw: Kw) -> Bool {
  if max_kw < plant.min_kw { return not runs }
  if plant.stoppable is none { return runs }
  if runs == status.is_running { return true }
  status.hours >= if runs { terms(plant).least_rest_hours } else { terms(plant).least_run_hours }
}

fn cost_of(curve: [Segment], output_kw: Kw) -> Int {
  var cost = 0, left = output_kw
  for segment in curve {
    (kw, span) = (min(left, segment.kw), segment.to - segment.from)
    cost += kw * segment.from
    left -= kw

    // Add each kilowatt's rise, or if it's quicker, the kilowatts that are above each price.
    if kw <= span {
      for k in 1..=kw { cost += (span * k).ceil_div(segment.kw) }
    } else {
      for rise in 0..span { cost += max(kw - rise * segment.kw / span, 0) }
    }
  }

  cost
}
