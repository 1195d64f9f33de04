// Says how far plans are from the very best, on small drawn fleets whose every plan can be tried.

import random { Rng }
import ../tests/plain_plan { Day, badness }
import ../tests/random_day
import ../tests/random_grid { Scale }

const draws = 500

fn main() {
  for has_lists in [false, true] {
    Console.print(if has_lists { "With lists" } else { "Without lists" })
    report_all(has_lists)
  }
}

fn report_all(has_lists: Bool) {
  for (plants, hours) in [(2, 8), (3, 5), (4, 4)] {
    report(
      "{plants} lifelike plants, {hours} hours",
      has_lists,
      (edit rng) => random_day.lifelike(edit rng, plants, hours),
    )
  }

  report("up to 4 odd plants, up to 4 hours", has_lists, (edit rng) => {
    random_day.odd(edit rng, Scale { count: 4, kw: 100, price: 100 }, 4)
  })
}

fn report(label: Str, has_lists: Bool, draw: fn(edit Rng) -> Day) {
  var rng = random.new(1), more_faults = 0, excesses = List<F64>()
  for _ in 0..draws {
    var day = draw(edit rng)
    if has_lists { day = random_day.with_lists(edit rng, day) }
    (ours, best) = (badness(day.planned()), day.least_badness())
    if ours < best { panic("no plan is better than the best") }
    if ours.faults() != best.faults() {
      more_faults += 1
    } else if ours != best {
      excesses.push(100.0 * F64(ours.cost - best.cost) / F64(best.cost.abs()))
    }
  }

  worst = excesses.max_by(excess => excess) else 0.0
  Console.print(
    "{label}: {draws - more_faults - excesses.size} of {draws} best, {more_faults} with more faults, "
      + "{excesses.size} dearer by at most {worst.to_fixed(1)}%"
  )
}
