# dispatch
A Stet package that divides each hour's electricity demand among thousands of generators and flexible loads. It finds the price at which their responses balance, and returns everyone's output in whole kilowatts, the price, and any shortage or surplus. It keeps room for emergencies, and limits on change since the previous hour.

Add it to a project with `stet add DIR grid/dispatch`, where DIR is this folder.

```stet
import grid/dispatch { Fleet, Generator, Hour, Load, Segment }

fn main() {
  coal = Generator {
    name: "coal",
    curve: [Segment.rising(100_000, 2000, 4000)],  // 100 MW, from $20 to $40 a MWh, in cents.
    min_kw: 30_000,
    max_kw: 100_000,
    ramp_up_kw: 20_000,
  }

  gas = Generator { name: "gas", curve: [Segment.flat(50_000, 9000)], max_kw: 50_000 }
  fleet = Fleet([coal, gas], [Load { name: "mill", kw: 5000, price: 7000 }])

  night = fleet.dispatch(Hour { demand_kw: 60_000, reserve_kw: 10_000 })
  dawn = fleet.dispatch(Hour { demand_kw: 95_000, reserve_kw: 10_000, previous_kw: night.outputs_kw })

  // Prints "[80000, 10000] [5000] short by 0, at 9000".
  price = if dawn.price is some(cents) { "{cents}" } else { "no price" }
  Console.print("{dawn.outputs_kw} {dawn.switched_off_kw} short by {dawn.shortage_kw}, at {price}")
}
```

demo/main.stet plans a whole day: `stet build demo/main.stet -o tmp/demo && tmp/demo`.

## The interface
| Name | What it is |
|-|-|
| `Segment.flat(kw, price)`, `Segment.rising(kw, from, to)` | A stretch of a cost curve. The kth kilowatt of a rising one costs `from + (to - from) * k / kw`, rounded up. |
| `Generator` | A `name`, a `curve` that starts at 0 kW and never falls, and a `max_kw`. It may also have a `min_kw` (it must then run), `ramp_up_kw`, `ramp_down_kw` and `max_reserve_kw`. |
| `Load` | A `name`, the `kw` that it draws, and the `price` at which it switches off. |
| `Fleet(generators, loads)` | Prepares them once for any number of hours. It fails with a `BadParticipant` for a repeated name, a falling or short curve, or a minimum above a maximum. |
| `fleet.set_max_kw(at, kw)` | Changes the maximum of `fleet.generators[at]`, as the wind does. It fails with a `BadParticipant`, and changes nothing, if that's below the minimum or past the end of the curve. So give a wind farm the curve for its full size. For any other change, make a new `Fleet`. |
| `Hour` | The `demand_kw`, which includes the flexible loads. It may also have a `reserve_kw`, and `previous_kw`, without which ramps don't apply. |
| `fleet.dispatch(hour)` | Returns a `Schedule`. It fails with a `BadHour` if demand is less than the flexible loads, the reserve is negative, there isn't one previous output for each generator, or a generator can't ramp to within its limits. |
| `Schedule` | `outputs_kw` and `switched_off_kw` in the order of your lists, which add up to `supply_kw()`. Also `price`, `shortage_kw`, `surplus_kw`, `reserve_kw` and `missing_reserve_kw`. |

One participant's `Kw` go up to a billion, and a `Price` is a whole number within a billion of zero, in any unit. Convert outside numbers with `Kw.of(n)` and `Price.of(n)`, which return none if they're out of range. Demand and reserve have no such limit. A fleet may have up to 2^32 participants, so that its totals fit in an Int.

## How an hour is divided
- **Cheapest first.** Everyone starts at the lowest output that their limits and ramp allow, and the cheapest kilowatts above that fill the demand. A load that switches off counts as supply.
- **The price** is that of the dearest of those kilowatts, even in a shortage. It's `none` if none was needed.
- **Ties.** Generators and loads share what's needed at that price in proportion to what each offers at exactly that price, within this hour's limits, rounded down. The kilowatts left over go one each to the largest lost fractions, and among equal fractions to the first names in byte order.
- **Reserve.** A generator's reserve is its unused room below this hour's highest allowed output, up to its `max_reserve_kw`. A schedule has to keep the reserve that you ask for, or else the most that any schedule with the same supply could. So the reserve is given up before any demand is.
- **Rationing.** If the cheapest schedule, with its ties shared as above, keeps less than it has to, the kilowatts that would use up reserve are rationed. The ration is all the reserve that doesn't have to be kept. The ration and the rest of the demand are then each filled cheapest first, with ties shared as above. So a plant may be held back though it's cheaper than the price, and a tied plant may get well under its proportion.

## Speed
Participants of like shape and price share blocks of 16. The search tries each price on a whole block at a time, counts a block that's wholly cheaper by its total, and aims each trial at the gap that's left. An hour takes about five trials, or nine when the wind is low.

These times are from one core of a shared Intel Xeon with AVX-512, where they vary by a third from run to run. AVX2 takes up to half as long again.

| Generators and loads | Making the fleet | An hour | An hour in the plain version |
|-|-:|-:|-:|
| 1,200 | 0.1 ms | 4 µs | 490 µs |
| 12,000 | 1.3 ms | 35 µs | 7 ms |
| 120,000 | 20 ms | 0.7 ms | 130 ms |

| A year of 8,760 hours, for 12,000 | Time | The program's memory |
|-|-:|-:|
| `steady`: the same limits all year | 0.3 s | 3.6 MB |
| `weather`: 4,000 calls of `set_max_kw` each hour | 0.75 s | 3.6 MB |
| `rebuilt`: the same weather, with a new `Fleet` each hour | 12 s | 9 MB |

To repeat them, run `stet build bench/main.stet -o tmp/bench && tmp/bench`, and `stet build bench/year.stet -o tmp/year && time tmp/year weather 1`. bench/unusual.stet times tiny fleets, huge ties and very long curves.

## What's proved, and what isn't
The claims are at the top of `Fleet.new`, `set_max_kw` and `dispatch` in dispatch.stet. Their terms are in rules.stet, participants.stet and costs.stet, and read only your own records. They're proved of the fast code itself, vector loops included, and none rests on a check at run time.

**Proved of every schedule,** after any number of calls of `set_max_kw`. Each rule is about one hour, given the previous outputs. None says that a whole day is as cheap as it could be, or that an earlier hour couldn't have avoided a shortage.
- Supply plus shortage, less surplus, is exactly the demand. There's never both a shortage and a surplus.
- Everyone has one output. No generator is outside its limits or its ramps, and no load switches off more than it draws.
- There's a shortage only if no generator may give a kilowatt more and every load is wholly off. There's a surplus only if no generator may give a kilowatt less and every load is wholly on.
- The reserve and the missing reserve are reported truly. If any is missing, no schedule within the limits gives the same supply and keeps more.
- No schedule within the limits is cheaper, if it gives the same supply and misses no more of the reserve.
- The price is that of the dearest kilowatt that anyone gives above their lowest allowed output, and is `none` just when everyone is at their lowest.

**Proved of the calls**
- `dispatch` refuses an hour just when it has one of the four faults above, and its `BadHour` names one that it has. It always ends, and never panics.
- `Fleet.new` refuses a fleet just when it has one of the flaws above, and names a participant that has that flaw. It never panics on a fleet of up to 2^32.
- `set_max_kw` refuses a maximum just when it's below the minimum or past the end of the curve, and then changes nothing. Otherwise it changes that one maximum, and every copy that the fleet keeps of it. It never panics if `at` is a generator's position.

**Proved of one tie.** The shares add up, each is within a kilowatt of its exact proportion, and none is rounded up while a larger fraction is rounded down. That proof stops at `sharing.share`, so the claims on `dispatch` don't say which of several equally cheap schedules it returns.

**Checked at run time.** `Fleet.new` panics on more than 2^32 participants, and `set_max_kw` on a position past the last generator. The proofs don't cover running out of memory.

**Only tested**
- A whole schedule's ties follow the rules: they're shared in proportion, equal fractions go by name, rationing starts only when it has to, the ration is shared separately, and the order of the lists doesn't matter.
- The results are those of the plain version in tests/plain.stet to the kilowatt. That's tried on random grids up to the largest numbers, with curves of up to 600 segments, and on 12,000 participants with real vector instructions.
- If several generators are out of reach, the first is the one that's named.
- A search takes few trials. The times above are only measured.

Tiny grids are also judged against every possible schedule, by tests that share nothing with the claims' terms.

**To change the code,** start from `Bids.are_cleared` in proofs/clearing.stet. The market is proved to meet it, and proofs/dispatch.stet gets the rules from it.
