// When one plant runs over a plan, and the limits that this puts on each of its hours.

import ./forecasts { Status }
import ./participants { Generator, Kw }

// What a plant does in one hour.
pub data Duty { runs: Bool, max_kw: Kw }

// A plant's duty in the hour before the plan, and in each hour of it.
pub type Rota { pub readonly first: Duty, pub readonly duties: List<Duty> }

// The plant runs whenever its maximum lets it.
pub fn Rota.new(plant: Generator, status: Status?, maximums: [Kw]) -> Rota {
  Rota {
    first: Duty { runs: status?.is_running else true, max_kw: plant.max_kw },
    duties: maximums.map(max_kw => Duty { runs: max_kw >= plant.min_kw, max_kw }),
  }
}

pub fn Rota.before(self, hour: Size) -> Duty {
  if hour == 0 { @first } else { @duties[hour - 1] }
}

// The lowest and highest outputs that a plant may give in an hour with this duty.
pub fn Duty.window(self, plant: Generator, ran: Bool, previous: Kw?) -> (Kw, Kw) {
  if not @runs { return (0, 0) }
  if not ran {
    return (plant.min_kw, min(@max_kw, max(plant.min_kw, plant.ramp_up_kw)))
  }

  kw = previous else return (plant.min_kw, @max_kw)
  high = min(@max_kw, kw + plant.ramp_up_kw)
  (min(max(plant.min_kw, kw - plant.ramp_down_kw), @max_kw), high)
}

// Whether the hour's maximum stops the plant, or takes it down faster than its ramp.
pub fn Duty.is_forced(self, plant: Generator, ran: Bool, previous: Kw?) -> Bool {
  ran and @max_kw < max(plant.min_kw, (previous else 0) - plant.ramp_down_kw)
}

// The plant's part of the next plan's history, given its part of this one's and its last output.
pub fn Rota.status_after(self, status: Status?, output_kw: Kw) -> Status {
  is_running = @before(@duties.size).runs
  var hours = status?.hours else 1
  for hour, duty in @duties {
    // No least run or rest is longer than the largest Int, so the count can stop there.
    hours = if duty.runs == @before(hour).runs { hours.saturating_add(1) } else { 1 }
  }

  Status { output_kw, is_running, hours }
}
