// Divides electricity demand among generators and flexible loads, by finding the price at which
// their responses balance.
//
// Make a Fleet once, and call its `dispatch` for each hour.

pub module

part hour/rules, hour/proofs/dispatch

import cpu/simd512
import ./choice/choosing
import ./costs
import ./hour/market { Market, Names }
import ./hour/proofs/bids as model { Bids, level_at, listed_bids, span_of }
import ./hour/proofs/sums
import ./hour/roster { Prices }
import ./hour/windows { Windows }
import ./participants
import ./plan/forecasts
import ./plan/planner { Planner }
import ./plan/rules { Brief }

pub type Kw = participants.Kw
pub type Price = participants.Price
pub type Segment = participants.Segment
pub type Charge = participants.Charge
pub type Hours = participants.Hours
pub type Stoppable = participants.Stoppable
pub type Generator = participants.Generator
pub type Load = participants.Load
pub type Flaw = participants.Flaw
pub type BadParticipant = participants.BadParticipant
pub type Forecast = forecasts.Forecast
pub type Maximum = forecasts.Maximum
pub type Status = forecasts.Status
pub type BadPlan = forecasts.BadPlan
pub type Plan = planner.Plan
pub type PlannedHour = planner.PlannedHour

pub data Hour {
  // All that customers would draw, including the flexible loads.
  demand_kw: Int,

  // The room for emergencies that the generators should keep between them.
  reserve_kw: Int = 0,

  // Each generator's output last hour, as in Schedule.outputs_kw. Without it, ramps don't apply.
  previous_kw: List<Kw>? = none,
}

pub data Schedule {
  // What each generator gives and each load switches off, in the order that they were listed.
  outputs_kw: List<Kw>,
  switched_off_kw: List<Kw>,

  // The price of the dearest kilowatt that was called on, or none if nobody is above their lowest.
  price: Price?,

  // Demand that can't be met, and supply that can't be turned down.
  shortage_kw: Int,
  surplus_kw: Int,

  // The room that the generators have for emergencies, and how far that is below what was asked.
  reserve_kw: Int,
  missing_reserve_kw: Int,
}

pub simd fn Schedule.supply_kw(self) -> Int {
  claim result == @outputs_kw.sum() + @switched_off_kw.sum()

  simd512.enable()
  @outputs_kw.sum() + @switched_off_kw.sum()
}

pub type BadHour =
  // The flexible loads are part of the demand, or they could switch off power that nobody draws.
  | demand_below_loads(Int)
  | negative_reserve
  // There has to be one previous output for each of this many generators.
  | wrong_previous_count(Int)
  // Any output would break either this generator's ramp or its operating limits.
  | out_of_reach(Text)

BadHour is Shown {
  fn text(self) -> Text {
    match self {
      :demand_below_loads(kw) => "the demand has to include the {kw} kW of flexible loads"
      :negative_reserve => "the reserve can't be negative"
      :wrong_previous_count(count) => "there have to be {count} previous outputs"
      :out_of_reach(name) => "{name} can't ramp from its previous output to within its limits"
    }
  }
}

pub type Fleet {
  pub readonly generators: List<Generator>,
  pub readonly loads: List<Load>,
  flexible_kw: Int,

  // The generators come first in the market, and then the loads.
  market: Market,
}
  claim @flexible_kw == @loads.sum(load => load.kw)
  // Every copy that the market keeps of a participant's curve and limits agrees with these lists.
  claim @market.serves(@generators, @loads)

pub fn Fleet.new(take generators: List<Generator>, take loads: List<Load>) -> Fleet
    fails BadParticipant {
  require generators.size + loads.size <= participants.max_participants

  // It refuses just the fleets that have a flaw, and names a participant that has it.
  claim succeeds == participants.are_valid(generators, loads)
  claim if fails BadParticipant(bad) { bad.is_among(generators, loads) }
  claim never panics
  claim if succeeds {
    result.generators == old generators and result.loads == old loads
  }

  participants.validate(generators, loads)

  market = Market(generators, loads)
  Fleet { flexible_kw: loads.sum(load => load.kw), generators, loads, market }
}

// Changes the maximum of the generator at `at`, as the weather does. This is much faster than
// making a new Fleet, and has the same effect. It changes nothing if it fails.
pub fn Fleet.set_max_kw(edit self, at: Size, max_kw: Kw) fails BadParticipant {
  require at < @generators.size
  spec changed = Generator { ..(old @generators)[at], max_kw }
  claim succeeds == changed.is_valid()
  claim if fails BadParticipant(bad) {
    bad.name == changed.name and changed.has_flaw(bad.flaw) and identical(self, old self)
  }

  claim never panics
  claim @loads == old @loads and @generators.size == (old @generators).size
  claim every other, before in old @generators {
    @generators[other]
      == if succeeds and other == at { Generator { ..before, max_kw } } else { before }
  }

  if @market.set_max_kw(at, max_kw, proof_only(@generators), proof_only(@loads)) is some(flaw) {
    fail BadParticipant { name: @generators[at].name, flaw }
  }

  @generators[at].max_kw = max_kw
}

// A plan divides each hour on a copy of the fleet, which this gives that hour's limits.
internal fn Fleet.set_limits(edit self, at: Size, min_kw: Kw, max_kw: Kw) {
  require at < @generators.size and min_kw <= max_kw <= @market.curve_kw(at)
  spec changed = Generator { ..(old @generators)[at], min_kw, max_kw }
  claim @loads == old @loads and @generators == (old @generators).with_item_at(at, changed)
  claim never panics

  @market.set_limits(at, min_kw, max_kw, proof_only(@generators), proof_only(@loads))
  (@generators[at].min_kw, @generators[at].max_kw) = (min_kw, max_kw)
}

// Returns the cheapest schedule for one hour that keeps the reserve. If demand and reserve can't
// both be met, the reserve gives way first.
pub fn Fleet.dispatch(self, hour: Hour) -> Schedule fails BadHour {
  // It refuses just the hours that are malformed or have a generator out of reach, and says why.
  claim succeeds == @accepts(hour)
  claim if fails BadHour(problem) { @has_problem(hour, problem) }
  claim never panics
  claim terminates

  // Every kilowatt is accounted for.
  claim if succeeds {
    result.outputs_kw.sum() + result.switched_off_kw.sum() + result.shortage_kw - result.surplus_kw
      == hour.demand_kw
  }

  claim if succeeds { min(result.shortage_kw, result.surplus_kw) == 0 }

  // Nobody is scheduled outside their limits.
  claim if succeeds { @allows(hour, result) }

  // There are no false alarms.
  claim if succeeds and result.shortage_kw > 0 { @is_at_most(hour, result) }
  claim if succeeds and result.surplus_kw > 0 { @is_at_least(hour, result) }

  // The reserve is really there, and if any is missing, no schedule could have kept more.
  claim if succeeds {
    result.reserve_kw == @reserve_in(hour, result)
      and result.missing_reserve_kw == max(hour.reserve_kw - result.reserve_kw, 0)
  }

  claim if succeeds and result.missing_reserve_kw > 0 {
    every other: Schedule {
      if @is_rival(hour, other, result) { @reserve_in(hour, other) <= result.reserve_kw }
    }
  }

  // No schedule that keeps the same rules is cheaper, and the price is the dearest that was paid.
  claim if succeeds {
    every other: Schedule {
      if @is_rival(hour, other, result)
          and @reserve_in(hour, other) >= hour.reserve_kw - result.missing_reserve_kw {
        @cost_of(result) <= @cost_of(other)
      }
    }
  }

  claim if succeeds { @has_true_price(hour, result) }

  if hour.demand_kw < @flexible_kw { fail :demand_below_loads(@flexible_kw) }
  if hour.reserve_kw < 0 { fail :negative_reserve }
  if hour.previous_kw is some(previous) and previous.size != @generators.size {
    fail :wrong_previous_count(@generators.size)
  }

  windows = @windows(hour)
  supply = hour.demand_kw.clamp(windows.low_kw, windows.low_kw + windows.most.all)
  balance = @market.balance(windows, supply, hour.reserve_kw, Names {
    generators: @generators,
    loads: @loads,
  })

  proof @market.balance_by_list(
    windows, supply, hour.reserve_kw, balance, @generators, @loads, hour.previous_kw,
  )
  spec (needed, prices) = (supply - windows.low_kw, balance.prices)
  room = balance.reserve_kw
  schedule = Schedule {
    outputs_kw: take balance.outputs.generators,
    switched_off_kw: take balance.outputs.loads,
    price: balance.price,
    shortage_kw: max(hour.demand_kw - supply, 0),
    surplus_kw: max(supply - hour.demand_kw, 0),
    reserve_kw: room,
    missing_reserve_kw: max(hour.reserve_kw - room, 0),
  }

  proof @cleared_keeps_limits(hour, schedule, needed, prices)
  prove every other: Schedule {
    if @is_rival(hour, other, schedule) { min(@reserve_in(hour, other), hour.reserve_kw) <= room }
  } by {
    @cleared_keeps_reserve(hour, schedule, needed, prices, other)
  }

  prove every other: Schedule {
    if @is_rival(hour, other, schedule) and @reserve_in(hour, other) >= min(hour.reserve_kw, room) {
      @cost_of(schedule) <= @cost_of(other)
    }
  } by {
    @cleared_is_cheapest(hour, schedule, needed, prices, other)
  }

  proof @cleared_has_price(hour, schedule, needed, prices)
  schedule
}

// Plans consecutive hours, and chooses which stoppable plants run in each. The history has an entry
// for each generator, as in Plan.history. Without one, all were running and may stop at once, and
// ramps don't apply to the first hour.
pub fn Fleet.plan(self, hours: [Forecast], history: List<Status>? = none) -> Plan fails BadPlan {
  // Every kilowatt is accounted for, nobody breaks a limit, a ramp or their least hours, except by
  // an outage that the plan names, each plant runs in every hour that lists it, and the costs are
  // exact.
  spec brief = Brief { generators: @generators, loads: @loads, forecasts: hours, history }
  claim if succeeds { brief.is_met_by(result.hours) }
  claim if succeeds { result.cost == result.hours.sum(hour => hour.cost) }

  var planning = Planner(self, hours, history)
  wishes = choosing.wishes(planning)
  planning.follow(wishes)
}

fn Fleet.windows(self, hour: Hour) -> Windows fails BadHour {
  proved require @is_well_formed(hour)
  claim succeeds == @accepts(hour)
  claim if succeeds {
    @market.has_windows(result, @generators, @loads, hour.previous_kw)
  }

  claim if fails BadHour(problem) { @has_problem(hour, problem) }
  claim never panics

  if @market.windows(hour.previous_kw, proof_only(@generators), proof_only(@loads))
      is some(windows) {
    return windows
  }

  for at, generator in @generators {
    (low, high) = generator.window(hour.previous_kw.map(outputs => outputs[at]))
    if low > high { fail :out_of_reach(generator.name) }
  }

  panic("a generator is out of reach")
}
