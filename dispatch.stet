// Divides electricity demand among generators and flexible loads, by finding the price at which
// their responses balance.
//
// Make a Fleet once, and call its `dispatch` for each hour.

pub module

import ./market { Market }
import ./participants

pub type Kw = participants.Kw
pub type Price = participants.Price
pub type Segment = participants.Segment
pub type Generator = participants.Generator
pub type Load = participants.Load
pub type Flaw = participants.Flaw
pub type BadParticipant = participants.BadParticipant

pub data Hour {
  // All that customers would draw, including the flexible loads.
  demand_kw: Int,
}

pub data Schedule {
  // What each generator gives and each load switches off, in the order that they were listed.
  outputs_kw: List<Kw>,
  switched_off_kw: List<Kw>,

  // The price of the dearest kilowatt that was called on, or none if nobody is above their lowest.
  price: Price?,

  // Demand that can't be met, and supply that can't be turned down.
  shortage_kw: Int,
  surplus_kw: Int,
}

pub fn Schedule.supply_kw(self) -> Int { @outputs_kw.sum() + @switched_off_kw.sum() }

// The flexible loads are part of the demand, or they could switch off power that nobody draws.
pub type BadHour = demand_below_loads(Int)

BadHour is Shown {
  fn text(self) -> Text {
    match self {
      :demand_below_loads(kw) => "the demand has to include the {kw} kW of flexible loads"
    }
  }
}

pub type Fleet {
  pub readonly generators: List<Generator>,
  pub readonly loads: List<Load>,
  flexible_kw: Int,

  // The generators come first in the market, and then the loads.
  market: Market,
}

pub fn Fleet.new(take generators: List<Generator>, take loads: List<Load>) -> Fleet
    fails BadParticipant {
  participants.validate(generators, loads)

  // To the market, a load that switches off is one more source of power.
  var curves = generators.map(generator => generator.usable_curve())
  for load in loads { curves.push([Segment.flat(load.kw, load.price)]) }

  market = Market.new(curves, participants.name_ranks(generators, loads))
  Fleet { flexible_kw: loads.sum(load => load.kw), generators, loads, market }
}

// Returns the cheapest schedule for one hour.
pub fn Fleet.dispatch(self, hour: Hour) -> Schedule fails BadHour {
  if hour.demand_kw < @flexible_kw { fail :demand_below_loads(@flexible_kw) }

  first_load = @generators.size
  var low = @market.zeros(), high = @market.zeros()
  for at, generator in @generators {
    low.set(at, generator.min_kw)
    high.set(at, generator.max_kw)
  }

  for at, load in @loads { high.set(first_load + at, load.kw) }

  supply = hour.demand_kw.clamp(low.total(), high.total())
  balance = @market.balance(low, high, supply)
  Schedule {
    outputs_kw: List.filled_by(@generators.size, at => balance.levels.get(at)),
    switched_off_kw: List.filled_by(@loads.size, at => balance.levels.get(first_load + at)),
    price: balance.price,
    shortage_kw: max(hour.demand_kw - supply, 0),
    surplus_kw: max(supply - hour.demand_kw, 0),
  }
}
