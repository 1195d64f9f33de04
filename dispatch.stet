// Divides electricity demand among generators and flexible loads, by finding the price at which
// their responses balance.
//
// Make a Fleet once, and call its `dispatch` for each hour.

pub module

import ./market { Market }
import ./participants
import ./reserve { Windows }

pub type Kw = participants.Kw
pub type Price = participants.Price
pub type Segment = participants.Segment
pub type Generator = participants.Generator
pub type Load = participants.Load
pub type Flaw = participants.Flaw
pub type BadParticipant = participants.BadParticipant

pub data Hour {
  // All that customers would draw, including the flexible loads.
  demand_kw: Int,

  // The room for emergencies that the generators should keep between them.
  reserve_kw: Int = 0,

  // Each generator's output last hour, as in Schedule.outputs_kw. Without it, ramps don't apply.
  previous_kw: List<Kw>? = none,
}

// The output last hour of the generator at `at`, if that's known.
fn Hour.previous_of(self, at: Size) -> Kw? { (try @previous_kw)[at] }

pub data Schedule {
  // What each generator gives and each load switches off, in the order that they were listed.
  outputs_kw: List<Kw>,
  switched_off_kw: List<Kw>,

  // The price of the dearest kilowatt that was called on, or none if nobody is above their lowest.
  price: Price?,

  // Demand that can't be met, and supply that can't be turned down.
  shortage_kw: Int,
  surplus_kw: Int,

  // The room that the generators have for emergencies, and how far that is below what was asked.
  reserve_kw: Int,
  missing_reserve_kw: Int,
}

pub fn Schedule.supply_kw(self) -> Int { @outputs_kw.sum() + @switched_off_kw.sum() }

pub type BadHour =
  // The flexible loads are part of the demand, or they could switch off power that nobody draws.
  | demand_below_loads(Int)
  | negative_reserve
  // There has to be one previous output for each of this many generators.
  | wrong_previous_count(Int)
  // Any output would break either this generator's ramp or its operating limits.
  | out_of_reach(Text)

BadHour is Shown {
  fn text(self) -> Text {
    match self {
      :demand_below_loads(kw) => "the demand has to include the {kw} kW of flexible loads"
      :negative_reserve => "the reserve can't be negative"
      :wrong_previous_count(count) => "there have to be {count} previous outputs"
      :out_of_reach(name) => "{name} can't ramp from its previous output to within its limits"
    }
  }
}

pub type Fleet {
  pub readonly generators: List<Generator>,
  pub readonly loads: List<Load>,
  flexible_kw: Int,

  // The generators come first in the market, and then the loads.
  market: Market,
}

pub fn Fleet.new(take generators: List<Generator>, take loads: List<Load>) -> Fleet
    fails BadParticipant {
  participants.validate(generators, loads)

  // To the market, a load that switches off is one more source of power.
  var curves = generators.map(generator => generator.usable_curve())
  for load in loads { curves.push([Segment.flat(load.kw, load.price)]) }

  market = Market.new(curves, participants.name_ranks(generators, loads))
  Fleet { flexible_kw: loads.sum(load => load.kw), generators, loads, market }
}

// Returns the cheapest schedule for one hour that keeps the reserve. If demand and reserve can't
// both be met, the reserve gives way first.
pub fn Fleet.dispatch(self, hour: Hour) -> Schedule fails BadHour {
  if hour.demand_kw < @flexible_kw { fail :demand_below_loads(@flexible_kw) }
  if hour.reserve_kw < 0 { fail :negative_reserve }
  if hour.previous_kw is some(previous) and previous.size != @generators.size {
    fail :wrong_previous_count(@generators.size)
  }

  windows = @windows(hour)
  supply = hour.demand_kw.clamp(windows.low.total(), windows.high.total())
  balance = reserve.balance(@market, windows, supply, hour.reserve_kw)
  room = windows.room(balance.levels)
  Schedule {
    outputs_kw: List.filled_by(@generators.size, at => balance.levels.get(@market.lane_of(at))),
    switched_off_kw: List.filled_by(@loads.size, at => balance.levels.get(@load_lane(at))),
    price: balance.price,
    shortage_kw: max(hour.demand_kw - supply, 0),
    surplus_kw: max(supply - hour.demand_kw, 0),
    reserve_kw: room,
    missing_reserve_kw: max(hour.reserve_kw - room, 0),
  }
}

fn Fleet.load_lane(self, at: Size) -> Size { @market.lane_of(@generators.size + at) }

fn Fleet.windows(self, hour: Hour) -> Windows fails BadHour {
  var windows = Windows { low: @market.zeros(), line: @market.zeros(), high: @market.zeros() }
  for at, generator in @generators {
    (low, high) = generator.window(hour.previous_of(at))
    if low > high { fail :out_of_reach(generator.name) }
    windows.set(@market.lane_of(at), low, max(low, high - generator.max_reserve_kw), high)
  }

  // A load that's still on doesn't count as reserve.
  for at, load in @loads { windows.set(@load_lane(at), 0, load.kw, load.kw) }
  windows
}
