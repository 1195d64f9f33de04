// Says how far plans are from the best known, on drawn fleets of 15 to 1,000 stoppable plants.
//
// The best known is the best of several plans for the same fleet under other names, and of any plan
// that's known to be allowed. Each kind of fleet takes a few minutes, so the arguments may name
// some.

import dispatch { Generator }
import random { Rng }
import ../tests/extras
import ../tests/plain_plan { Badness, Day, badness }
import ../tests/random_day

const counts = [15, 50, 200, 1000]
const draws = 10
const other_namings = 5

type Kind = plain | emergency | turbines | big_plants | half_ramps | quarter_ramps | slow_islands

fn main() {
  names = Env.args().map(arg => arg.utf8_lossy())
  for kind in Kind.all {
    if names.is_empty() or names.any(name => name == kind.name) { report(kind) }
  }
}

// A day, and the badness of a plan that's allowed for it, if one is known.
fn draw(kind: Kind, seed: Int, count: Size) -> (Day, Badness?) {
  var rng = random.new(seed)
  day = random_day.large(edit rng, count)
  match kind {
    :plain => (day, none)
    :emergency => (extras.with_copies(day, extras.emergency(), 1), badness(day.planned()))
    :turbines => {
      fixed = extras.with_copies(day, Generator { ..extras.turbine(), stoppable: none }, 2 * count)
      (extras.with_copies(day, extras.turbine(), 2 * count), badness(fixed.planned()))
    }
    :big_plants => (random_day.with_big_plants(edit rng, day), badness(day.planned()))
    :half_ramps => (extras.slowed(day, 2), none)
    :quarter_ramps => (extras.slowed(day, 4), none)
    :slow_islands => {
      copies = count.ceil_div(4)
      (random_day.slow_islands(seed, copies), badness(random_day.as_one_island(seed, copies)))
    }
  }
}

fn renamed(edit rng: Rng, take day: Day) -> Day {
  for edit plant in day.generators { plant.name = "{rng.next()} {plant.name}" }
  day
}

fn report(kind: Kind) {
  var rng = random.new(1), excesses = List<F64>(), other_faults = 0, shortages = List<Text>()
  for count in counts {
    for number in 0..draws {
      (day, allowed) = draw(kind, 100 * count + number, count)
      ours = badness(day.planned())
      var best = min(ours, allowed else ours)
      for _ in 0..other_namings { best = min(best, badness(renamed(edit rng, day).planned())) }

      if ours.shortage_kw > best.shortage_kw {
        shortages.push("{ours.shortage_kw} kWh for {best.shortage_kw} with {count} plants")
      } else if ours.faults() != best.faults() {
        other_faults += 1
      } else {
        excesses.push(100.0 * F64(ours.cost - best.cost) / F64(best.cost))
      }
    }
  }

  near = excesses.count(excess => excess <= 1.0)
  worst = excesses.max_by(excess => excess) else 0.0
  Console.print(
    "{kind.name}: {near} within 1%, {excesses.size - near} dearer, the worst by {worst.to_fixed(1)}%, "
      + "{other_faults} with more surplus or missing reserve, more shortage in {shortages}"
  )
}
