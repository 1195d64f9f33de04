# dispatch
A Stet package that divides each hour's electricity demand among thousands of generators and flexible loads. It finds the price at which their responses balance, and returns everyone's output in whole kilowatts, the price, and any shortage or surplus. It keeps room for emergencies, and limits on change since the previous hour.

Add it to a project with `stet add DIR grid/dispatch`, where DIR is this folder.

```stet
import grid/dispatch { Fleet, Generator, Hour, Load, Segment }

fn main() {
  coal = Generator {
    name: "coal",
    curve: [Segment.rising(100_000, 2000, 4000)],  // 100 MW, from $20 to $40 a MWh, in cents.
    min_kw: 30_000,
    max_kw: 100_000,
    ramp_up_kw: 20_000,
  }

  gas = Generator { name: "gas", curve: [Segment.flat(50_000, 9000)], max_kw: 50_000 }
  fleet = Fleet([coal, gas], [Load { name: "mill", kw: 5000, price: 7000 }])

  night = fleet.dispatch(Hour { demand_kw: 60_000, reserve_kw: 10_000 })
  dawn = fleet.dispatch(Hour { demand_kw: 95_000, reserve_kw: 10_000, previous_kw: night.outputs_kw })

  // Prints "[80000, 10000] [5000] short by 0, at 9000".
  price = if dawn.price is some(cents) { "{cents}" } else { "no price" }
  Console.print("{dawn.outputs_kw} {dawn.switched_off_kw} short by {dawn.shortage_kw}, at {price}")
}
```

demo/main.stet plans a whole day: `stet build demo/main.stet -o tmp/demo && tmp/demo`.

## The interface
| Name | What it is |
|-|-|
| `Segment.flat(kw, price)`, `Segment.rising(kw, from, to)` | A stretch of a cost curve. The kth kilowatt of a rising one costs `from + (to - from) * k / kw`, rounded up. |
| `Generator` | A `name`, a `curve` that starts at 0 kW and never falls, and a `max_kw`. It may also have a `min_kw` (it must then run), `ramp_up_kw`, `ramp_down_kw` and `max_reserve_kw`. |
| `Load` | A `name`, the `kw` that it draws, and the `price` at which it switches off. |
| `Fleet(generators, loads)` | Prepares them once for any number of hours. It fails with a `BadParticipant` for a repeated name, a falling or short curve, or a minimum above a maximum. When limits change, as the wind's do, make a new one. |
| `Hour` | The `demand_kw`, which includes the flexible loads. It may also have a `reserve_kw`, and `previous_kw`, without which ramps don't apply. |
| `fleet.dispatch(hour)` | Returns a `Schedule`. It fails with a `BadHour` if demand is less than the flexible loads, the reserve is negative, there isn't one previous output for each generator, or a generator can't ramp to within its limits. |
| `Schedule` | `outputs_kw` and `switched_off_kw` in the order of your lists, which add up to `supply_kw()`. Also `price`, `shortage_kw`, `surplus_kw`, `reserve_kw` and `missing_reserve_kw`. |

One participant's `Kw` go up to a billion, and a `Price` is a whole number within a billion of zero, in any unit. Convert outside numbers with `Kw.of(n)` and `Price.of(n)`, which return none if they're out of range. Demand and reserve have no such limit.

## How an hour is divided
- **Cheapest first.** Everyone starts at the lowest output that their limits and ramp allow, and the cheapest kilowatts above that fill the demand. A load that switches off counts as supply.
- **The price** is that of the dearest of those kilowatts, even in a shortage. It's `none` if none was needed.
- **Ties.** Generators and loads share what's needed at that price in proportion to what each offers at exactly that price, rounded down. The kilowatts left over go one each to the largest lost fractions, and among equal fractions to the first names in byte order.
- **Reserve.** A generator's reserve is its unused room below this hour's highest allowed output, up to its `max_reserve_kw`. If the cheapest schedule leaves too little, the kilowatts that would use up reserve are rationed. Those and the rest are then each divided by the rules above, so a plant may be held back though it's cheaper than the price. The reserve is given up before any demand is.

## Speed
The search tries each price on 16 participants at a time, and drops each block of 16 once its answer is settled. These times are from one core of an AMD EPYC with AVX-512, and AVX2 takes up to a fifth longer. To repeat them, run `stet build bench/main.stet -o tmp/bench && tmp/bench`.

| Generators and loads | Making the fleet | An hour | An hour in the plain version |
|-|-:|-:|-:|
| 1,200 | 0.2 ms | 11 µs | 260 µs |
| 12,000 | 2 ms | 110 µs | 3.8 ms |
| 120,000 | 28 ms | 1.5 ms | 62 ms |

## What's proved, and what isn't
**Proved**
- The range of outputs that's worked out for a generator is exactly what its limits and ramps allow.
- No schedule is returned for an hour with one of the four faults above, and no other hour is refused with a `BadHour`.
- The search for a price always ends.
- The multiplication that the vector loop uses in place of division is exact, given a segment's correct rate. Working out the rates, and the loop around it, are only tested.

**Checked on every call.** It's proved that no schedule is returned that breaks these. That the check never panics is only tested.
- Supply plus shortage, less surplus, is exactly the demand.
- No generator is outside its limits or its ramps, and no load switches off more than it draws.

**Only tested**
- The schedule is the cheapest, a shortage, a surplus or missing reserve couldn't have been smaller, and the price and reserve are reported truly. Tiny grids are checked against every possible schedule.
- Ties follow the rule, whatever the order of the lists.
- The results are those of the plain version in tests/plain.stet, on random grids up to the largest numbers, and on 12,000 participants with real vector instructions.
- Flawed participants are refused.
