// Why a schedule that clears the market's bids keeps the rules in hour/rules.stet.

part of dispatch

spec fn Fleet.bids(self, hour: Hour) -> Bids { listed_bids(@generators, @loads, hour.previous_kw) }

spec fn Fleet.levels(self, hour: Hour, schedule: Schedule) -> [Int] {
  @bids(hour).levels_of(schedule.outputs_kw + schedule.switched_off_kw)
}

spec fn Fleet.has_outputs(self, schedule: Schedule) -> Bool {
  schedule.outputs_kw.size == @generators.size and schedule.switched_off_kw.size == @loads.size
}

// Each participant's bid and level, in terms of its record.
proof fn Fleet.read_levels(self, hour: Hour, schedule: Schedule) {
  require @has_outputs(schedule)

  spec (bids, levels) = (@bids(hour), @levels(hour, schedule))
  claim every at, generator in @generators {
    bids.at(at)
        == model.Bid { curve: generator.curve, span: span_of(generator, hour.previous_of(at)) }
      and level_at(levels, at) == schedule.outputs_kw[at] - bids.at(at).span.low
  }

  claim every at, load in @loads {
    bids.at(@generators.size + at)
        == model.Bid { curve: [load.offer()], span: windows.span_between(0, load.kw, 0) }
      and level_at(levels, @generators.size + at) == schedule.switched_off_kw[at]
  }
}

proof fn Fleet.limits_are_spans(self, hour: Hour, schedule: Schedule) {
  require @has_outputs(schedule)
  claim @allows(hour, schedule) == @bids(hour).are_in_spans(@levels(hour, schedule))
}

proof fn Fleet.read_totals(self, hour: Hour, schedule: Schedule) {
  require @allows(hour, schedule)

  spec (bids, levels) = (@bids(hour), @levels(hour, schedule))
  claim schedule.total_kw() == bids.low_kw() + bids.total(levels)
  claim @reserve_in(hour, schedule) == bids.most(:reserved) - bids.used(levels)

  spec all = schedule.outputs_kw + schedule.switched_off_kw
  @read_levels(hour, schedule)
  sums.by_index(all, kw => kw, at => bids.at(at).span.low + level_at(levels, at))
  prove every at in @generators.size..bids.size() {
    bids.at(at).most(:reserved) - max(level_at(levels, at) - bids.at(at).span.free, 0) == 0
  } by {
    prove schedule.switched_off_kw[at - @generators.size] <= @loads[at - @generators.size].kw
  }

  sums.without_padding(
    @generators.size,
    bids.size(),
    at => bids.at(at).most(:reserved) - max(level_at(levels, at) - bids.at(at).span.free, 0),
  )
  prove @reserve_in(hour, schedule) == range_list(0, @generators.size)
    .sum(at => bids.at(at).most(:reserved) - max(level_at(levels, at) - bids.at(at).span.free, 0))
}

proof fn Fleet.extremes_are_real(self, hour: Hour, schedule: Schedule) {
  spec (bids, levels) = (@bids(hour), @levels(hour, schedule))

  require @allows(hour, schedule)

  claim bids.total(levels) != bids.most(:all) or @is_at_most(hour, schedule)
  claim bids.total(levels) != 0 or @is_at_least(hour, schedule)

  @read_levels(hour, schedule)
  bids.extremes(levels)
}

// Whether the schedule's outputs clear the hour's bids.
spec fn Fleet.is_cleared(
  self,
  hour: Hour,
  schedule: Schedule,
  needed: Int,
  prices: Prices,
) -> Bool {
  bids = @bids(hour)
  @has_outputs(schedule)
    and bids.are_valid()
    and bids.are_cleared(
      @levels(hour, schedule),
      needed,
      hour.reserve_kw,
      prices.free,
      prices.reserved,
    )
}

proof fn Fleet.cleared_keeps_limits(
  self,
  hour: Hour,
  schedule: Schedule,
  needed: Int,
  prices: Prices,
) {
  spec (bids, levels) = (@bids(hour), @levels(hour, schedule))

  require @is_cleared(hour, schedule, needed, prices)

  claim @allows(hour, schedule) and schedule.total_kw() == bids.low_kw() + needed
  claim @reserve_in(hour, schedule) == bids.most(:reserved) - bids.used(levels)
  claim needed != bids.most(:all) or @is_at_most(hour, schedule)
  claim needed != 0 or @is_at_least(hour, schedule)

  @limits_are_spans(hour, schedule)
  @read_totals(hour, schedule)
  @extremes_are_real(hour, schedule)
}

proof fn Fleet.cleared_keeps_reserve(
  self,
  hour: Hour,
  schedule: Schedule,
  needed: Int,
  prices: Prices,
  other: Schedule,
) {
  require @is_cleared(hour, schedule, needed, prices), @is_rival(hour, other, schedule)
  claim min(@reserve_in(hour, other), hour.reserve_kw) <= @reserve_in(hour, schedule)

  spec bids = @bids(hour)
  @cleared_keeps_limits(hour, schedule, needed, prices)
  @read_totals(hour, other)
  bids.least_used(@levels(hour, other))
  unfold bids.are_cleared(
    @levels(hour, schedule),
    needed,
    hour.reserve_kw,
    prices.free,
    prices.reserved,
  )
}

proof fn Fleet.curves_are_in_order(self, hour: Hour) {
  claim @bids(hour).are_in_order()

  @market.generators_are_valid(@generators, @loads)
}

proof fn Fleet.read_cost(self, hour: Hour, schedule: Schedule) {
  require @allows(hour, schedule)

  spec (bids, levels) = (@bids(hour), @levels(hour, schedule))
  claim @cost_of(schedule) == bids.cost(levels)

  @read_levels(hour, schedule)
  prove every at, load in @loads {
    bids.at(@generators.size + at).cost(level_at(levels, @generators.size + at))
      == schedule.switched_off_kw[at] * load.price
  } by {
    costs.flat_costs(load.offer(), schedule.switched_off_kw[at])
  }

  sums.in_two_parts(@generators.size, @loads.size, at => bids.at(at).cost(level_at(levels, at)))
}

proof fn Fleet.cleared_is_cheapest(
  self,
  hour: Hour,
  schedule: Schedule,
  needed: Int,
  prices: Prices,
  other: Schedule,
) {
  require @is_cleared(hour, schedule, needed, prices), @is_rival(hour, other, schedule)
  require @reserve_in(hour, other) >= min(hour.reserve_kw, @reserve_in(hour, schedule))
  claim @cost_of(schedule) <= @cost_of(other)

  spec (bids, levels) = (@bids(hour), @levels(hour, schedule))
  @cleared_keeps_limits(hour, schedule, needed, prices)
  @limits_are_spans(hour, other)
  @read_totals(hour, other)
  @curves_are_in_order(hour)
  unfold bids.are_cleared(levels, needed, hour.reserve_kw, prices.free, prices.reserved)
  bids.cleared_are_cheapest(
    levels,
    @levels(hour, other),
    needed,
    hour.reserve_kw,
    prices.free,
    prices.reserved,
  )
  @read_cost(hour, schedule)
}

proof fn Fleet.cleared_has_price(
  self,
  hour: Hour,
  schedule: Schedule,
  needed: Int,
  prices: Prices,
) {
  require @is_cleared(hour, schedule, needed, prices)
  require if schedule.price is some(price) {
    needed > 0 and price == prices.free
  } else {
    needed == 0
  }

  claim @has_true_price(hour, schedule)

  spec (bids, levels) = (@bids(hour), @levels(hour, schedule))
  @curves_are_in_order(hour)
  bids.cleared_have_price(levels, needed, hour.reserve_kw, prices.free, prices.reserved)
  prove every at in 0..bids.size() {
    @price_called(hour, schedule, at)
      == if level_at(levels, at) == 0 {
        none
      } else {
        some(bids.at(at).price(level_at(levels, at)))
      }
  } by {
    @read_price(hour, schedule, at)
  }
}

proof fn Fleet.read_price(self, hour: Hour, schedule: Schedule, at: Int) {
  require @allows(hour, schedule), 0 <= at < @generators.size + @loads.size

  spec level = level_at(@levels(hour, schedule), at)
  claim @price_called(hour, schedule, at)
    == if level == 0 { none } else { some(@bids(hour).at(at).price(level)) }
}

internal proof fn Fleet.generators_are_valid(self) {
  claim every generator in @generators { generator.is_valid() }

  @market.generators_are_valid(@generators, @loads)
}
