// The market as its proofs see it: one bid for each lane, with no blocks or shelves. None of this
// is built.

part clearing

import ../../costs { lies_between, reach_of, response }
import ../../participants {
  Generator, Kw, Load, Segment, max_participants, max_price, max_total_kw, previous_of, terawatt,
}
import ../curves { Curves, cheapest_of, dearest_of, lanes, max_blocks }
import ../windows { Band, Span, Supply, Windows, span_between }
import ./sums

// A curve, and the part of it that may be used this hour.
pub spec data Bid { curve: List<Segment> = [], span: Span = Span {} }

pub spec fn Bid.is_valid(self) -> Bool {
  0 <= @span.low and 0 <= @span.free <= @span.width <= reach_of(@curve) - @span.low
}

// How far above its low it would go at a price.
pub spec fn Bid.level(self, price: Int) -> Int {
  min(max(response(@curve, price) - @span.low, 0), @span.width)
}

pub spec fn Bid.gives(self, band: Band, price: Int) -> Int { band.part(@level(price), @span.free) }

pub spec fn Bid.most(self, band: Band) -> Int { band.part(@span.width, @span.free) }

pub spec data Bids { list: List<Bid> }

pub spec fn Bids.size(self) -> Int { @list.size }

pub spec fn Bids.at(self, lane: Int) -> Bid { @list.get(lane) else Bid {} }

pub spec fn Bids.are_valid(self) -> Bool {
  @size() <= max_participants and every lane in 0..@size() { @at(lane).is_valid() }
}

// What they give between them in a band, at a price and at most.
pub spec fn Bids.supply(self, band: Band, price: Int) -> Int {
  range_list(0, @size()).sum(lane => @at(lane).gives(band, price))
}

pub spec fn Bids.most(self, band: Band) -> Int {
  range_list(0, @size()).sum(lane => @at(lane).most(band))
}

pub spec fn Bids.low_kw(self) -> Int { range_list(0, @size()).sum(lane => @at(lane).span.low) }

pub spec fn Bids.supplies(self, supply: Supply, price: Int) -> Bool {
  supply.all == @supply(:all, price) and supply.free == @supply(:free, price)
}

pub proof fn Bids.supply_rises(self, band: Band, low: Int, high: Int) {
  require @are_valid()
  claim if low <= high { @supply(band, low) <= @supply(band, high) }

  if low <= high {
    prove every lane in 0..@size() { @at(lane).gives(band, low) <= @at(lane).gives(band, high) }
  }
}

pub proof fn Bids.bands_add_up(self, price: Int) {
  require @are_valid()
  claim @supply(:all, price) == @supply(:free, price) + @supply(:reserved, price)
  claim @most(:all) == @most(:free) + @most(:reserved) and @most(:all) <= max_total_kw
  claim 0 <= @supply(:free, price) <= @most(:free)
  claim 0 <= @supply(:reserved, price) <= @most(:reserved)

  sum_bounds(range_list(0, @size()), lane => @at(lane).most(:all), 0, terawatt)
}

pub spec fn bids_of(curves: Curves, windows: Windows) -> Bids {
  opaque

  claim result.size() == windows.all().size * lanes
  claim every lane in 0..result.size() {
    result.at(lane) == Bid { curve: curves.curve(lane), span: windows.span(lane) }
  }

  Bids {
    list: range_list(0, windows.all().size * lanes)
      .map(lane => Bid { curve: curves.curve(lane), span: windows.span(lane) }),
  }
}

pub spec fn span_of(generator: Generator, previous: Kw?) -> Span {
  (low, high) = generator.window(previous)
  span_between(low, high, generator.max_reserve_kw)
}

// The same bids in the order of the caller's lists, straight from their records.
pub spec fn listed_bids(generators: [Generator], loads: [Load], previous_kw: List<Kw>?) -> Bids {
  opaque

  claim result.size() == generators.size + loads.size
  claim every at in 0..result.size() {
    result.at(at) == listed_bid(generators, loads, previous_kw, at)
  }

  Bids {
    list: range_list(0, generators.size + loads.size)
      .map(at => listed_bid(generators, loads, previous_kw, at)),
  }
}

pub spec fn listed_bid(
  generators: [Generator],
  loads: [Load],
  previous_kw: List<Kw>?,
  at: Int,
) -> Bid {
  if generators.get(at) is some(generator) {
    return Bid { curve: generator.curve, span: span_of(generator, previous_of(previous_kw, at)) }
  }

  load = loads.get(at - generators.size) else return Bid {}
  Bid { curve: [load.offer()], span: span_between(0, load.kw, 0) }
}

// Whether every lane's window is on its curve.
pub spec fn are_matched(curves: Curves, windows: Windows) -> Bool {
  curves.block_count() == windows.all().size
    and curves.is_finished()
    and bids_of(curves, windows).are_valid()
}

// Whether a block's range of prices has this one in it.
pub spec fn spans(curves: Curves, block: Int, price: Int) -> Bool {
  cheapest_of(curves.ranges, block) <= price <= dearest_of(curves.ranges, block)
}

// What a lane gives at a price and the one below it, if its block doesn't span that price.
pub spec fn settled(curves: Curves, windows: Windows, band: Band, price: Int, lane: Int) -> Int {
  span = windows.span(lane)
  if dearest_of(curves.ranges, lane / lanes) < price { band.part(span.width, span.free) } else { 0 }
}

pub proof fn lane_is_settled(curves: Curves, windows: Windows, price: Int, lane: Int) {
  require are_matched(curves, windows), 0 <= lane < windows.all().size * lanes

  spec bid = bids_of(curves, windows).at(lane)
  claim bid.level(price - 1) <= bid.level(price)
  claim if not spans(curves, lane / lanes, price) {
    bid.level(price - 1) == settled(curves, windows, :all, price, lane)
      and bid.level(price) == bid.level(price - 1)
  }

  costs.response_rises(bid.curve, price - 1, price)
  costs.response_rises(bid.curve, price, cheapest_of(curves.ranges, lane / lanes) - 1)
  costs.response_rises(bid.curve, dearest_of(curves.ranges, lane / lanes), price - 1)
}

// The supply runs from nothing to everything over the curves' range of prices.
pub proof fn supply_has_range(curves: Curves, windows: Windows, band: Band) {
  require are_matched(curves, windows)

  spec bids = bids_of(curves, windows)
  claim bids.supply(band, curves.cheapest - 1) == 0
    and bids.supply(band, curves.dearest) == bids.most(band)

  prove every lane in 0..bids.size() {
    lies_between(bids.at(lane).curve, curves.cheapest, curves.dearest)
  }

  sum_bounds(
    range_list(0, bids.size()),
    lane => bids.at(lane).gives(band, curves.cheapest - 1),
    0,
    0,
  )
}

pub proof fn most_is_known(curves: Curves, windows: Windows) {
  spec bids = bids_of(curves, windows)
  claim windows.most.all == bids.most(:all) and windows.most.free == bids.most(:free)
  claim windows.low_kw == bids.low_kw()

  windows.adds_up_by_lane()
  sum_same(
    range_list(0, bids.size()),
    lane => bids.at(lane).most(:all),
    lane => windows.span(lane).width,
  )
  sum_same(
    range_list(0, bids.size()),
    lane => bids.at(lane).most(:free),
    lane => windows.span(lane).free,
  )
}

// Those of the first `count` blocks that span a price.
pub spec fn spanning(curves: Curves, price: Int, count: Int) -> [Int] {
  opaque

  claim result.size <= max(count, 0)
  claim every block in result { 0 <= block < count and spans(curves, block, price) }

  if count <= 0 { return [] }
  before = spanning(curves, price, count - 1)
  if spans(curves, count - 1, price) { before + [count - 1] } else { before }
}

pub proof fn none_span(curves: Curves, price: Int, from: Int, to: Int) {
  require 0 <= from <= to, every block in from..to { not spans(curves, block, price) }
  claim spanning(curves, price, to) == spanning(curves, price, from)

  if from < to { none_span(curves, price, from, to - 1) }
}

pub proof fn spanning_are_picked(curves: Curves, price: Int, count: Int) {
  spec blocks = spanning(curves, price, count)
  claim blocks.all_distinct(block => block)
  claim every block in 0..count { not spans(curves, block, price) or blocks.has(block) }

  if count > 0 { spanning_are_picked(curves, price, count - 1) }
}

// A total over the blocks that span a price, as one over all the lanes.
pub proof fn spanning_add_up(curves: Curves, price: Int, count: Int, term: fn(Int) -> Int) {
  require count >= 0
  claim spanning(curves, price, count)
      .sum(block => range_list(0, lanes).sum(k => term(block * lanes + k)))
    == range_list(0, count * lanes)
      .sum(lane => if spans(curves, lane / lanes, price) { term(lane) } else { 0 })

  unfold spanning(curves, price, count)
  if count > 0 {
    spec last = count - 1
    spanning_add_up(curves, price, last, term)
    sums.next_row(last, lane => if spans(curves, lane / lanes, price) { term(lane) } else { 0 })
    spec row = range_list(0, lanes).sum(k => if spans(curves, (last * lanes + k) / lanes, price) {
      term(last * lanes + k)
    } else {
      0
    })

    if spans(curves, last, price) {
      prove row == range_list(0, lanes).sum(k => term(last * lanes + k))
      sum_join(
        spanning(curves, price, last),
        [last],
        block => range_list(0, lanes).sum(k => term(block * lanes + k)),
      )
    } else {
      prove row == 0
    }
  }
}
