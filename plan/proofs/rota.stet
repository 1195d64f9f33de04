// What a new rota guarantees, whatever was wished.

part of rota

pub spec fn Rota.is_sound(self, plant: Generator, status: Status?, maximums: [Kw]) -> Bool {
  @first.runs == (status?.is_running else true)
    and @duties.size == maximums.size
    and (every hour, duty in @duties { duty.is_sound(plant, maximums[hour]) })
    and (every hour in 1..@duties.size {
      @duties[hour - 1].ceiling_kw == ceiling_before(@duties[hour], plant)
    })
    and (@duties.size == 0 or (status?.output_kw else 0) <= ceiling_before(@duties[0], plant))
}

pub spec fn Duty.is_sound(self, plant: Generator, max_kw: Kw) -> Bool {
  @max_kw == max_kw
    and @ceiling_kw >= plant.min_kw
    and if @runs {
      max_kw >= plant.min_kw
    } else {
      max_kw < plant.min_kw or plant.stoppable is not none
    }
}

pub spec fn ceiling_before(duty: Duty, plant: Generator) -> Int { duty.ceiling_before(plant) }

// Whether each duty may follow the one before it.
spec fn follow_on(plant: Generator, first: Duty, duties: [Duty]) -> Bool {
  every hour, duty in duties {
    before = if hour == 0 { first } else { duties[hour - 1] }
    if duty.runs == before.runs {
      duty.owed_hours == max(before.owed_hours - 1, 0)
    } else {
      duty.owed_hours == plant.least_hours(duty.runs) - 1
        and (before.owed_hours == 0 or duty.max_kw < plant.min_kw)
    }
  }
}

// This is why least hours are kept: those that a plant doesn't owe are ones that it has served.
proof fn owed_hours_are_true(
  plant: Generator,
  status: Status?,
  first: Duty,
  duties: [Duty],
  hour: Int,
) {
  spec runs = duties.map(duty => duty.runs)

  require follow_on(plant, first, duties), 0 <= hour <= duties.size
  require had_been(status, runs, 0, first.runs, plant.least_hours(first.runs) - first.owed_hours)

  spec before = if hour == 0 { first } else { duties[hour - 1] }
  claim had_been(
    status,
    runs,
    hour,
    before.runs,
    plant.least_hours(before.runs) - before.owed_hours,
  )

  if hour > 0 { owed_hours_are_true(plant, status, first, duties, hour - 1) }
}

// A plant that owes some hours of running has that many ramps down before any chosen stop.
proof fn ceilings_leave_time(plant: Generator, first: Duty, duties: [Duty], hour: Int) {
  require follow_on(plant, first, duties), 0 <= hour < duties.size
  require every at in 1..duties.size {
    duties[at - 1].ceiling_kw == ceiling_before(duties[at], plant)
  }

  require duties[duties.size - 1].ceiling_kw == terawatt

  spec before = if hour == 0 { first } else { duties[hour - 1] }
  claim if before.runs and before.owed_hours >= 0 {
    ceiling_before(duties[hour], plant)
      >= if before.owed_hours >= duties.size - hour {
        terawatt
      } else {
        min(plant.stopping_kw() + before.owed_hours * plant.ramp_down_kw, terawatt)
      }
  }

  decreases duties.size - hour

  if hour + 1 < duties.size { ceilings_leave_time(plant, first, duties, hour + 1) }
}

proof fn least_hours_are_kept(
  plant: Generator,
  status: Status?,
  maximums: [Kw],
  first: Duty,
  duties: [Duty],
) {
  spec runs = duties.map(duty => duty.runs)

  require follow_on(plant, first, duties), maximums == duties.map(duty => duty.max_kw)
  require first.runs == (status?.is_running else true)
  require had_been(status, runs, 0, first.runs, plant.least_hours(first.runs) - first.owed_hours)

  claim keeps_least_hours(plant, status, maximums, runs)

  prove every hour in 0..duties.size {
    spec before = if hour == 0 { first } else { duties[hour - 1] }
    had_been(status, runs, hour, before.runs, plant.least_hours(before.runs) - before.owed_hours)
  } by {
    owed_hours_are_true(plant, status, first, duties, hour)
  }
}
