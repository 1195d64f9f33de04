// What it means for levels to clear the bids, and why one price or two can do that. A level is how
// far a bid goes above its low. None of this is built.

part of bids

pub spec fn level_at(levels: [Int], at: Int) -> Int { levels.get(at) else 0 }

pub spec fn Bids.levels_of(self, outputs: [Kw]) -> [Int] {
  opaque

  claim every at in 0..@size() {
    level_at(result, at) == (outputs.get(at) else 0) - @at(at).span.low
  }

  range_list(0, @size()).map(at => (outputs.get(at) else 0) - @at(at).span.low)
}

pub spec fn Bids.are_in_spans(self, levels: [Int]) -> Bool {
  every at in 0..@size() { 0 <= level_at(levels, at) <= @at(at).span.width }
}

pub spec fn Bids.total(self, levels: [Int]) -> Int {
  range_list(0, @size()).sum(at => level_at(levels, at))
}

// How much of the reserve these levels use up.
pub spec fn Bids.used(self, levels: [Int]) -> Int {
  range_list(0, @size()).sum(at => max(level_at(levels, at) - @at(at).span.free, 0))
}

// How much of the reserve may be used up: all that isn't wanted, or else all that has to be.
pub spec fn Bids.ration(self, needed: Int, wanted: Int) -> Int {
  max(@most(:reserved) - wanted, max(needed - @most(:free), 0))
}

// Whether a level has each kilowatt that's cheaper than its band's price, and none that's dearer.
pub spec fn Bid.clears(self, level: Int, free_price: Int, reserved_price: Int) -> Bool {
  max(@gives(:free, free_price - 1), @level(reserved_price - 1)) <= level
    and level <= min(@level(free_price), max(@span.free, @level(reserved_price)))
}

// All that dispatch claims of a schedule follows from this.
pub spec fn Bids.are_cleared(
  self,
  levels: [Int],
  needed: Int,
  wanted: Int,
  free_price: Int,
  reserved_price: Int,
) -> Bool {
  opaque

  (used, ration) = (@used(levels), @ration(needed, wanted))
  (every at in 0..@size() {
    @at(at).clears(level_at(levels, at), free_price, reserved_price)
  })
    and @total(levels) == needed
    and used <= ration
    and (reserved_price == free_price or (reserved_price < free_price and used == ration))
    and (needed == 0
      or any at in 0..@size() { level_at(levels, at) > @at(at).level(free_price - 1) })
}

// Whether the levels are all of a band that's below a price and some that's at it, `target` in all.
pub spec fn Bids.are_allotted(self, levels: [Int], band: Band, price: Int, target: Int) -> Bool {
  @total(levels) == target and every at in 0..@size() {
    @at(at).gives(band, price - 1) <= level_at(levels, at) <= @at(at).gives(band, price)
  }
}

// A price below every curve buys nothing.
pub proof fn Bids.nothing_is_allotted(self, levels: [Int], band: Band) {
  require @are_valid(), every at in 0..@size() { level_at(levels, at) == 0 }
  claim @are_allotted(levels, band, -max_price - 1, 0)
}

pub proof fn Bids.used_is_bounded(self, levels: [Int], price: Int, needed: Int) {
  require @are_valid(), @are_allotted(levels, :all, price, needed)
  claim 0 <= @used(levels) <= @supply(:reserved, price)
  claim @supply(:free, price - 1) + @used(levels) <= needed

  sum_le(
    range_list(0, @size()),
    at => @at(at).gives(:free, price - 1) + max(level_at(levels, at) - @at(at).span.free, 0),
    at => level_at(levels, at),
  )
}

proof fn Bids.someone_is_at_price(self, levels: [Int], band: Band, price: Int, target: Int) {
  require @are_allotted(levels, band, price, target), @supply(band, price - 1) < target
  claim any at in 0..@size() { level_at(levels, at) > @at(at).gives(band, price - 1) }
}

pub proof fn Bids.one_price_clears(self, levels: [Int], needed: Int, wanted: Int, price: Int) {
  require @are_valid(), @are_allotted(levels, :all, price, needed)
  require needed == 0 or @supply(:all, price - 1) < needed
  require @used(levels) <= @ration(needed, wanted)
  claim @are_cleared(levels, needed, wanted, price, price)
}

pub proof fn Bids.two_prices_clear(
  self,
  levels: [Int],
  free: [Int],
  rationed: [Int],
  needed: Int,
  wanted: Int,
  free_price: Int,
  reserved_price: Int,
) {
  spec ration = @ration(needed, wanted)

  require @are_valid(), reserved_price <= free_price
  require @are_allotted(free, :free, free_price, needed - ration)
  require @supply(:free, free_price - 1) < needed - ration
  require @are_allotted(rationed, :reserved, reserved_price, ration)
  require every at in 0..@size() {
    level_at(levels, at) == level_at(free, at) + level_at(rationed, at)
  }

  claim @are_cleared(levels, needed, wanted, free_price, reserved_price)
  claim reserved_price == free_price or @used(levels) == ration

  prove every at in 0..@size() {
    spec bid = @at(at)
    spec used = max(level_at(levels, at) - bid.span.free, 0)
    bid.clears(level_at(levels, at), free_price, reserved_price)
      and used <= level_at(rationed, at)
      and (reserved_price == free_price or used == level_at(rationed, at))
  } by {
    costs.response_rises(@at(at).curve, reserved_price, free_price)
    costs.response_rises(@at(at).curve, reserved_price, free_price - 1)
    costs.response_rises(@at(at).curve, reserved_price - 1, free_price - 1)
  }

  prove @total(levels) == needed

  @someone_is_at_price(free, :free, free_price, needed - ration)
}

pub proof fn Bids.cleared_are_in_spans(
  self,
  levels: [Int],
  needed: Int,
  wanted: Int,
  free_price: Int,
  reserved_price: Int,
) {
  require @are_valid(), @are_cleared(levels, needed, wanted, free_price, reserved_price)
  claim every at in 0..@size() { 0 <= level_at(levels, at) <= @at(at).span.width }
  claim 0 <= @used(levels) <= @most(:reserved)
}

// The same bids in another order, and without the padding, are cleared by the same levels.
pub proof fn Bids.reordered(
  self,
  levels: [Int],
  other: Bids,
  other_levels: [Int],
  order: [Size],
  needed: Int,
  wanted: Int,
  free_price: Int,
  reserved_price: Int,
) {
  require @are_valid(), sums.is_order(order), order.size == other.size(), order.size <= @size()
  require every lane, at in order {
    @at(lane) == other.at(at) and level_at(levels, lane) == level_at(other_levels, at)
  }

  require every lane in order.size..@size() {
    @at(lane).span == Span {} and level_at(levels, lane) == 0
  }

  require @are_cleared(levels, needed, wanted, free_price, reserved_price)
  claim other.are_valid()
    and other.are_cleared(other_levels, needed, wanted, free_price, reserved_price)
  claim other.low_kw() == @low_kw() and other.used(other_levels) == @used(levels)
  claim other.most(:all) == @most(:all) and other.most(:reserved) == @most(:reserved)

  sums.reordered(order, @size(), at => @at(at).span.low, at => other.at(at).span.low)
  sums.reordered(order, @size(), at => @at(at).most(:all), at => other.at(at).most(:all))
  sums.reordered(order, @size(), at => @at(at).most(:free), at => other.at(at).most(:free))
  sums.reordered(order, @size(), at => @at(at).most(:reserved), at => other.at(at).most(:reserved))
  sums.reordered(order, @size(), at => level_at(levels, at), at => level_at(other_levels, at))
  sums.reordered(
    order,
    @size(),
    at => max(level_at(levels, at) - @at(at).span.free, 0),
    at => max(level_at(other_levels, at) - other.at(at).span.free, 0),
  )
  unfold @are_cleared(levels, needed, wanted, free_price, reserved_price)
  prove every at in 0..other.size() {
    other.at(at).is_valid()
      and other.at(at).clears(level_at(other_levels, at), free_price, reserved_price)
  } by {
    spec lane = sums.position_in(order, at)
    prove order[lane] == at and @at(lane) == other.at(at)
  }
}

// The least and the most that the bids can give have only one set of levels each.
pub proof fn Bids.extremes(self, levels: [Int]) {
  require @are_in_spans(levels)
  claim if @total(levels) == 0 {
    every at in 0..@size() { level_at(levels, at) == 0 }
  }

  claim if @total(levels) == @most(:all) {
    every at in 0..@size() { level_at(levels, at) == @at(at).span.width }
  }
}

// What doesn't fit in the free kilowatts has to use up reserve.
pub proof fn Bids.least_used(self, levels: [Int]) {
  require @are_valid()
  claim @used(levels) >= max(@total(levels) - @most(:free), 0)
}

pub spec fn Bid.cost(self, level: Int) -> Int { costs.cost_of(@curve, @span.low + level) }

pub spec fn Bid.price(self, level: Int) -> Int { costs.price_of(@curve, @span.low + level) }

pub spec fn Bids.cost(self, levels: [Int]) -> Int {
  range_list(0, @size()).sum(at => @at(at).cost(level_at(levels, at)))
}

pub spec fn Bids.are_in_order(self) -> Bool {
  every at in 0..@size() { costs.is_in_order(@at(at).curve) }
}

// What a level costs, less what its kilowatts are worth at their bands' prices.
spec fn Bid.net_cost(self, level: Int, free_price: Int, reserved_price: Int) -> Int {
  opaque

  @cost(level) - free_price * level + (free_price - reserved_price) * max(level - @span.free, 0)
}

// At the two prices, no bid would rather be at another level.
proof fn Bid.level_is_best(self, level: Int, other: Int, free_price: Int, reserved_price: Int) {
  require @is_valid(), costs.is_in_order(@curve), 0 <= other <= @span.width
  require @clears(level, free_price, reserved_price)
  decreases (other - level).abs()
  claim @net_cost(level, free_price, reserved_price) <= @net_cost(other, free_price, reserved_price)

  if other > level {
    @level_is_best(level, other - 1, free_price, reserved_price)
    costs.response_buys(@curve, @span.low + other, free_price - 1)
    costs.response_buys(@curve, @span.low + other, reserved_price - 1)
  }

  if other < level {
    @level_is_best(level, other + 1, free_price, reserved_price)
    costs.response_buys(@curve, @span.low + other + 1, free_price)
    costs.response_buys(@curve, @span.low + other + 1, reserved_price)
  }
}

proof fn Bids.net_costs_add_up(
  self,
  levels: [Int],
  count: Int,
  free_price: Int,
  reserved_price: Int,
) {
  require count >= 0

  spec all = range_list(0, count)
  claim all.sum(at => @at(at).net_cost(level_at(levels, at), free_price, reserved_price))
    == all.sum(at => @at(at).cost(level_at(levels, at)))
      - free_price * all.sum(at => level_at(levels, at))
      + (free_price - reserved_price) * all.sum(
        at => max(level_at(levels, at) - @at(at).span.free, 0)
      )

  if count > 0 {
    @net_costs_add_up(levels, count - 1, free_price, reserved_price)
    unfold @at(count - 1).net_cost(level_at(levels, count - 1), free_price, reserved_price)
  }
}

// No other levels are cheaper, if they give as much and keep to the ration.
pub proof fn Bids.cleared_are_cheapest(
  self,
  levels: [Int],
  other: [Int],
  needed: Int,
  wanted: Int,
  free_price: Int,
  reserved_price: Int,
) {
  require @are_valid(),
    @are_in_order(),
    @are_cleared(levels, needed, wanted, free_price, reserved_price)
  require @are_in_spans(other), @total(other) == needed, @used(other) <= @ration(needed, wanted)
  claim @cost(levels) <= @cost(other)

  unfold @are_cleared(levels, needed, wanted, free_price, reserved_price)
  prove every at in 0..@size() {
    @at(at).net_cost(level_at(levels, at), free_price, reserved_price)
      <= @at(at).net_cost(level_at(other, at), free_price, reserved_price)
  } by {
    @at(at).level_is_best(level_at(levels, at), level_at(other, at), free_price, reserved_price)
  }

  sum_le(
    range_list(0, @size()),
    at => @at(at).net_cost(level_at(levels, at), free_price, reserved_price),
    at => @at(at).net_cost(level_at(other, at), free_price, reserved_price),
  )
  @net_costs_add_up(levels, @size(), free_price, reserved_price)
  @net_costs_add_up(other, @size(), free_price, reserved_price)
}

// The free price is that of the dearest kilowatt above the lows.
pub proof fn Bids.cleared_have_price(
  self,
  levels: [Int],
  needed: Int,
  wanted: Int,
  free_price: Int,
  reserved_price: Int,
) {
  require @are_valid(),
    @are_in_order(),
    @are_cleared(levels, needed, wanted, free_price, reserved_price)
  claim every at in 0..@size() {
    level_at(levels, at) == 0 or (needed > 0 and @at(at).price(level_at(levels, at)) <= free_price)
  }

  claim needed == 0 or any at in 0..@size() {
    level_at(levels, at) > 0 and @at(at).price(level_at(levels, at)) == free_price
  }

  sums.all_at_bounds(@size(), _ => 0, at => level_at(levels, at))
  prove every at in 0..@size() {
    spec (bid, level) = (@at(at), level_at(levels, at))
    level == 0
      or (bid.price(level) <= free_price
        and (level <= bid.level(free_price - 1) or bid.price(level) == free_price))
  } by {
    if level_at(levels, at) > 0 {
      costs.response_buys(@at(at).curve, @at(at).span.low + level_at(levels, at), free_price)
      costs.response_buys(@at(at).curve, @at(at).span.low + level_at(levels, at), free_price - 1)
    }
  }
}
