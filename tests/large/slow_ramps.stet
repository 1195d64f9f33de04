// Plans drawn islands with slow ramps. Many of them together should have no shortage, if they have
// none when each runs the hours that are planned for one alone.

import ../judging { checked }
import ../plain_plan { badness }
import ../random_day

fn main() {
  for seed in 0..24 {
    copies = [30, 100, 300][seed % 3]
    if badness(random_day.as_one_island(seed, copies)).shortage_kw > 0 { continue }

    plan = checked(random_day.slow_islands(seed, copies), "{copies} copies of island {seed}")
    if badness(plan).shortage_kw > 0 { panic("the shortage could have been avoided") }
  }
}
