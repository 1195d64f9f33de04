// What a plant offers in an hour, what the hour pays, and what all of its offers add up to. The
// auction and the outlook both count in these terms.

import ../participants { Kw }
import ../plan/forecasts { Forecast }

// What a plant gives in an hour, and what it gains by that, compared with being stopped.
pub data Offer { low: Kw = 0, high: Kw = 0, output_kw: Kw = 0, gain: F64 = 0.0 }

pub inline fn Offer.reserve_kw(self, max_reserve_kw: Kw) -> Int {
  min(@high - @output_kw, max_reserve_kw)
}

// What an hour pays for a kilowatt of power, and for one of reserve.
pub data Rates {
  power: F64 = 0.0,
  reserve: F64 = 0.0,

  // What a kilowatt of power gains in later hours. It's usually a loss, since the plants that give
  // way to it have further to ramp. It counts toward who runs, but an hour is divided without it.
  knock_on: F64 = 0.0,
}

// The faults that an hour's windows leave, whatever the plants give within them. A figure below
// zero is room to spare.
pub data Faults {
  // How far the demand is above everyone's highs, and below everyone's lows.
  shortage_kw: Int,
  surplus_kw: Int,

  // The reserve that's asked for, and the most that the plants could keep.
  reserve_kw: Int,
  room_kw: Int = 0,
}

pub inline fn Faults.missing_reserve_kw(self) -> Int { @reserve_kw - min(@room_kw, -@shortage_kw) }

// The faults with one more plant's window, or with `times` of -1, one less.
pub inline fn Faults.plus(self, made: Offer, max_reserve_kw: Kw, times: Int = 1) -> Faults {
  Faults {
    ..self,
    shortage_kw: @shortage_kw - times * made.high,
    surplus_kw: @surplus_kw + times * made.low,
    room_kw: @room_kw + times * min(made.high - made.low, max_reserve_kw),
  }
}

// The demand and the reserve that an hour's offered outputs leave unmet, and its faults.
pub data Tally { unmet_kw: Int, unmet_reserve_kw: Int, faults: Faults }

// The tally before any offers. `flexible_kw` is for loads that can switch off, but make no offers.
pub fn Tally.new(forecast: Forecast, flexible_kw: Int = 0) -> Tally {
  Forecast { demand_kw, reserve_kw, .. } = forecast
  faults = Faults { shortage_kw: demand_kw - flexible_kw, surplus_kw: -demand_kw, reserve_kw }
  Tally { unmet_kw: demand_kw, unmet_reserve_kw: reserve_kw, faults }
}

pub inline fn Tally.plus(self, made: Offer, max_reserve_kw: Kw) -> Tally {
  @moved(made, max_reserve_kw, 1)
}

pub inline fn Tally.minus(self, made: Offer, max_reserve_kw: Kw) -> Tally {
  @moved(made, max_reserve_kw, -1)
}

inline fn Tally.moved(self, made: Offer, max_reserve_kw: Kw, times: Int) -> Tally {
  Tally {
    unmet_kw: @unmet_kw - times * made.output_kw,
    unmet_reserve_kw: @unmet_reserve_kw - times * made.reserve_kw(max_reserve_kw),
    faults: @faults.plus(made, max_reserve_kw, times),
  }
}
