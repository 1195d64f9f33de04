// The limit on the work that goes into choosing plants.
//
// Work is counted in divided hours, and not timed, so that a plan is the same on any machine. Each
// step takes the plan's Budget, and charges it for what it does.
// - An auction and its mending run to their end, whatever is left.
// - A trim stops once the changes that it has tried come to a quarter of the whole budget.
// - No further attempt at those three begins once less than a quarter is left.
// - The polish stops when nothing is left.
//
// A step only stops between two changes, so it may overspend a little.

import ../plan/planner { Planner }

// The work that a plan may take, where dividing an hour takes a unit for each participant and each
// segment. It trades time for quality, and is set by trial so that a small fleet's day takes about
// half a second. Of the 70 fleets in choosing.stet's check, half as much made 8 plans worse, and
// twice as much made 5 better.
const work_per_plan = 30_000_000

// A longer plan has more changes to try, so it gets this much more for each hour. By trial.
const work_per_hour = 100_000

// About what it takes to divide an hour of even the smallest fleet. By trial.
const least_work = 50

pub type Budget { whole: Int, pub readonly spent: Int = 0 }

pub fn Budget.new(hours: Int) -> Budget { Budget { whole: hours } }

pub fn Budget.for_plan(planning: Planner) -> Budget {
  segments = planning.generators.sum(plant => plant.curve.size)
  work = least_work + planning.generators.size + planning.loads.size + segments
  Budget((work_per_plan + work_per_hour * planning.forecasts.size) / work)
}

// A separate budget, which is a quarter of the whole of this one.
pub fn Budget.quarter(self) -> Budget { Budget(@whole / 4) }

pub fn Budget.has_quarter_left(self) -> Bool { @whole - @spent >= @whole / 4 }

pub fn Budget.is_spent(self) -> Bool { @spent >= @whole }

pub fn Budget.spend(edit self, hours: Int) { @spent += hours }

// In a round of these steps, every plant bids for every hour. That takes about as long as dividing
// the whole plan so many times. These are rough timings: on slow islands, the rounds have taken 2
// to 6, 5 to 8 and 2 to 6 times as long. They decide how many attempts are made, so they affect
// plans.
pub table Round | plans: Int {
  auction       | 4
  mending       | 8
  trimming      | 5
}

pub fn Budget.spend_round(edit self, round: Round, hour_count: Size) {
  @spend(round.plans * hour_count)
}
