// The plain version, which the package has to match. It follows README.md's rules one participant
// at a time, and takes nothing from the package but its types.

import dispatch { Generator, Hour, Load, Price, Schedule, Segment }

// A participant that gives from `low` to `high` kilowatts, and can hold `max_reserve` of them back.
data Bidder { name: Str, curve: List<Segment>, low: Int, high: Int, max_reserve: Int }

// The hour has to be one that the package accepts.
pub fn schedule(generators: [Generator], loads: [Load], hour: Hour) -> Schedule {
  var bidders = List<Bidder>()
  for at, generator in generators {
    var low: Int = generator.min_kw, high: Int = generator.max_kw
    if hour.previous_kw is some(previous) {
      low = max(low, previous[at] - generator.ramp_down_kw)
      high = min(high, previous[at] + generator.ramp_up_kw)
    }

    bidders.push(Bidder {
      name: generator.name,
      curve: generator.curve,
      low,
      high,
      max_reserve: generator.max_reserve_kw,
    })
  }

  for load in loads {
    curve: List<Segment> = [Segment { kw: load.kw, from: load.price, to: load.price }]
    bidders.push(Bidder { name: load.name, curve, low: 0, high: load.kw, max_reserve: 0 })
  }

  shortage_kw = max(hour.demand_kw - bidders.sum(bidder => bidder.high), 0)
  surplus_kw = max(bidders.sum(bidder => bidder.low) - hour.demand_kw, 0)
  (levels, price) =
    divide_with_reserve(bidders, hour.demand_kw - shortage_kw + surplus_kw, hour.reserve_kw)
  reserve_kw = reserve_at(bidders, levels)
  Schedule {
    outputs_kw: levels[..generators.size].map(kw => kw),
    switched_off_kw: levels[generators.size..].map(kw => kw),
    price,
    shortage_kw,
    surplus_kw,
    reserve_kw,
    missing_reserve_kw: max(hour.reserve_kw - reserve_kw, 0),
  }
}

fn reserve_at(bidders: [Bidder], levels: [Int]) -> Int {
  var kw = 0
  for at, bidder in bidders { kw += min(bidder.high - levels[at], bidder.max_reserve) }
  kw
}

// The highest output that takes nothing from the bidder's reserve.
fn Bidder.line(self) -> Int { max(@low, @high - @max_reserve) }

fn divide_with_reserve(bidders: [Bidder], supply: Int, wanted: Int) -> (List<Int>, Price?) {
  most_reserve = bidders.sum(bidder => bidder.high - bidder.line())
  unavoidable = max(supply - bidders.sum(bidder => bidder.line()), 0)
  may_use = max(most_reserve - wanted, unavoidable)

  cheapest = divide(bidders, supply)
  if most_reserve - reserve_at(bidders, cheapest.0) <= may_use { return cheapest }

  below = bidders.map(bidder => Bidder { ..bidder, high: bidder.line() })
  above = bidders.map(bidder => Bidder { ..bidder, low: bidder.line() })
  (lower, price) = divide(below, supply - may_use)
  (upper, _) = divide(above, above.sum(bidder => bidder.low) + may_use)
  (List.filled_by(bidders.size, at => lower[at] + upper[at] - bidders[at].line()), price)
}

fn Bidder.response(self, price: Int) -> Int {
  var kw = 0
  for segment in @curve {
    if price >= segment.to {
      kw += segment.kw
    } else if price > segment.from {
      kw += segment.kw * (price - segment.from) / (segment.to - segment.from)
    }
  }

  kw.clamp(@low, @high)
}

// Returns the bidders' levels that add up to `supply`, and the price.
fn divide(bidders: [Bidder], supply: Int) -> (List<Int>, Price?) {
  if supply == bidders.sum(bidder => bidder.low) {
    return (bidders.map(bidder => bidder.low), none)
  }

  price = lowest_price(bidders, supply)
  var levels = bidders.map(bidder => bidder.response(price - 1))
  offers = bidders.map(bidder => bidder.response(price) - bidder.response(price - 1))
  (wanted, offered) = (i128(supply - levels.sum()), offers.sum())
  for at, offer in offers { levels[at] += Int(wanted * offer / offered) }

  queue = List
    .filled_by(bidders.size, at => at)
    .sorted_by(at => (-Int(wanted * offers[at] % offered), bidders[at].name))

  for at in queue[..supply - levels.sum()] { levels[at] += 1 }
  (levels, price)
}

fn lowest_price(bidders: [Bidder], supply: Int) -> Price {
  var too_low = -1_000_000_001, enough = 1_000_000_000
  while enough - too_low > 1 {
    price = (too_low + enough) / 2
    if bidders.sum(bidder => bidder.response(price)) >= supply {
      enough = price
    } else {
      too_low = price
    }
  }

  enough
}
