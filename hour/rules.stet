// The terms that dispatch's claims use. They read only the caller's own records, and share no code
// with the market.

part of dispatch

spec fn Fleet.accepts(self, hour: Hour) -> Bool {
  @is_well_formed(hour)
    and every at, generator in @generators { generator.can_run(hour.previous_of(at)) }
}

spec fn Fleet.is_well_formed(self, hour: Hour) -> Bool {
  hour.demand_kw >= @loads.sum(load => load.kw)
    and hour.reserve_kw >= 0
    and ((hour.previous_kw?.size else @generators.size) == @generators.size)
}

// Whether a refusal says what's really wrong with the hour.
spec fn Fleet.has_problem(self, hour: Hour, problem: BadHour) -> Bool {
  match problem {
    :demand_below_loads(kw) => kw == @loads.sum(load => load.kw) and hour.demand_kw < kw
    :negative_reserve => hour.reserve_kw < 0
    :wrong_previous_count(count) =>
      count == @generators.size and (hour.previous_kw?.size else count) != count
    :out_of_reach(name) => any at, generator in @generators {
      generator.name == name and not generator.can_run(hour.previous_of(at))
    }
  }
}

spec fn Hour.previous_of(self, at: Int) -> Kw? { participants.previous_of(@previous_kw, at) }

spec fn Schedule.total_kw(self) -> Int { @outputs_kw.sum() + @switched_off_kw.sum() }

// Whether everyone has an output, no generator is outside its limits or its ramps, and no load
// switches off more than it draws.
spec fn Fleet.allows(self, hour: Hour, schedule: Schedule) -> Bool {
  schedule.outputs_kw.size == @generators.size
    and schedule.switched_off_kw.size == @loads.size
    and (every at, generator in @generators {
      generator.allows(schedule.outputs_kw[at], hour.previous_of(at))
    })
    and every at, load in @loads { schedule.switched_off_kw[at] <= load.kw }
}

// Whether no generator may give a kilowatt more, and every load is wholly off.
spec fn Fleet.is_at_most(self, hour: Hour, schedule: Schedule) -> Bool {
  @allows(hour, schedule)
    and (every at, generator in @generators {
      not generator.allows(schedule.outputs_kw[at] + 1, hour.previous_of(at))
    })
    and every at, load in @loads { schedule.switched_off_kw[at] == load.kw }
}

// Whether no generator may give a kilowatt less, and every load is wholly on.
spec fn Fleet.is_at_least(self, hour: Hour, schedule: Schedule) -> Bool {
  @allows(hour, schedule)
    and (every at, generator in @generators {
      not generator.allows(schedule.outputs_kw[at] - 1, hour.previous_of(at))
    })
    and every kw in schedule.switched_off_kw { kw == 0 }
}

// Each generator's unused room below its highest allowed output, up to its max_reserve_kw.
spec fn Fleet.reserve_in(self, hour: Hour, schedule: Schedule) -> Int {
  range_list(0, @generators.size).sum(at => {
    generator = @generators[at]
    highest = generator.window(hour.previous_of(at)).1
    min(highest - (schedule.outputs_kw.get(at) else 0), generator.max_reserve_kw)
  })
}

// Whether `other` is another way to give the same supply.
spec fn Fleet.is_rival(self, hour: Hour, other: Schedule, schedule: Schedule) -> Bool {
  @allows(hour, other) and other.total_kw() == schedule.total_kw()
}

// What the generators' outputs cost along their curves, and what the loads ask for switching off.
spec fn Fleet.cost_of(self, schedule: Schedule) -> Int {
  range_list(0, @generators.size)
      .sum(at => costs.cost_of(@generators[at].curve, schedule.outputs_kw.get(at) else 0))
    + range_list(0, @loads.size)
      .sum(at => (schedule.switched_off_kw.get(at) else 0) * @loads[at].price)
}

// The price of a participant's last kilowatt, or none if it's at its lowest. The loads are numbered
// after the generators.
spec fn Fleet.price_called(self, hour: Hour, schedule: Schedule, at: Int) -> Int? {
  if @generators.get(at) is some(generator) {
    kw = schedule.outputs_kw.get(at) else 0
    return if generator.allows(kw - 1, hour.previous_of(at)) {
      costs.price_of(generator.curve, kw)
    } else {
      none
    }
  }

  load = @loads.get(at - @generators.size) else return none
  if (schedule.switched_off_kw.get(at - @generators.size) else 0) > 0 { load.price } else { none }
}

// Whether the price is that of the dearest kilowatt that was called on, and none if none was.
spec fn Fleet.has_true_price(self, hour: Hour, schedule: Schedule) -> Bool {
  count = @generators.size + @loads.size
  price = schedule.price
    else return every at in 0..count { @price_called(hour, schedule, at) is none }
  (every at in 0..count { (@price_called(hour, schedule, at) else price) <= price })
    and any at in 0..count { @price_called(hour, schedule, at) == price }
}
