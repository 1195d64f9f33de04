# dispatch
A Stet package that divides each hour's electricity demand among thousands of generators and flexible loads. It finds the price at which their responses balance, and returns everyone's output in whole kilowatts, the price, and any shortage or surplus. It keeps room for emergencies, and limits on change since the previous hour. It can also [plan many hours together](#planning-many-hours), and choose which plants start and stop.

Add it to a project with `stet add DIR grid/dispatch`, where DIR is this folder.

```stet
import grid/dispatch { Fleet, Generator, Hour, Load, Segment }

fn main() {
  coal = Generator {
    name: "coal",
    curve: [Segment.rising(100_000, 2000, 4000)],  // 100 MW, from $20 to $40 a MWh, in cents.
    min_kw: 30_000,
    max_kw: 100_000,
    ramp_up_kw: 20_000,
  }

  gas = Generator { name: "gas", curve: [Segment.flat(50_000, 9000)], max_kw: 50_000 }
  fleet = Fleet([coal, gas], [Load { name: "mill", kw: 5000, price: 7000 }])

  night = fleet.dispatch(Hour { demand_kw: 60_000, reserve_kw: 10_000 })
  dawn = fleet.dispatch(Hour { demand_kw: 95_000, reserve_kw: 10_000, previous_kw: night.outputs_kw })

  // Prints "[80000, 10000] [5000] short by 0, at 9000".
  price = if dawn.price is some(cents) { "{cents}" } else { "no price" }
  Console.print("{dawn.outputs_kw} {dawn.switched_off_kw} short by {dawn.shortage_kw}, at {price}")
}
```

demo/main.stet divides each hour of a day: `stet build demo/main.stet -o tmp/demo && tmp/demo`.

## The interface
| Name | What it is |
|-|-|
| `Segment.flat(kw, price)`, `Segment.rising(kw, from, to)` | A stretch of a cost curve. The kth kilowatt of a rising one costs `from + (to - from) * k / kw`, rounded up. |
| `Generator` | A `name`, a `curve` that starts at 0 kW and never falls, and a `max_kw`. It may also have a `min_kw`, `ramp_up_kw`, `ramp_down_kw` and `max_reserve_kw`. It may be `stoppable` in a plan, but in a single hour every generator runs. |
| `Load` | A `name`, the `kw` that it draws, and the `price` at which it switches off. |
| `Fleet(generators, loads)` | Prepares them once for any number of hours. It fails with a `BadParticipant` for a repeated name, a falling or short curve, or a minimum above a maximum. |
| `fleet.set_max_kw(at, kw)` | Changes the maximum of `fleet.generators[at]`, as the wind does. It fails with a `BadParticipant`, and changes nothing, if that's below the minimum or past the end of the curve. So give a wind farm the curve for its full size. For any other change, make a new `Fleet`. |
| `Hour` | The `demand_kw`, which includes the flexible loads. It may also have a `reserve_kw`, and `previous_kw`, without which ramps don't apply. |
| `fleet.dispatch(hour)` | Returns a `Schedule`. It fails with a `BadHour` if demand is less than the flexible loads, the reserve is negative, there isn't one previous output for each generator, or a generator can't ramp to within its limits. |
| `Schedule` | `outputs_kw` and `switched_off_kw` in the order of your lists, which add up to `supply_kw()`. Also `price`, `shortage_kw`, `surplus_kw`, `reserve_kw` and `missing_reserve_kw`. |

One participant's `Kw` go up to a billion, and a `Price` is a whole number within a billion of zero, in any unit. Convert outside numbers with `Kw.of(n)` and `Price.of(n)`, which return none if they're out of range. Demand and reserve have no such limit. A fleet may have up to 2^32 participants, so that its totals fit in an Int.

## How an hour is divided
- **Cheapest first.** Everyone starts at the lowest output that their limits and ramp allow, and the cheapest kilowatts above that fill the demand. A load that switches off counts as supply, and it switches off in part only when the price is exactly its own.
- **The price** is that of the dearest of those kilowatts, even in a shortage. It's `none` if none was needed.
- **Ties.** Generators and loads share what's needed at that price in proportion to what each offers at exactly that price, within this hour's limits, rounded down. The kilowatts left over go one each to the largest lost fractions, and among equal fractions to the first names in byte order.
- **Reserve.** A generator's reserve is its unused room below this hour's highest allowed output, up to its `max_reserve_kw`. A schedule has to keep the reserve that you ask for, or else the most that any schedule with the same supply could. So dearer plants run and loads switch off to keep the reserve, but it's given up before any demand is.
- **Rationing.** If the cheapest schedule, with its ties shared as above, keeps less than it has to, the kilowatts that would use up reserve are rationed. The ration is all the reserve that doesn't have to be kept. The ration and the rest of the demand are then each filled cheapest first, with ties shared as above. So a plant may be held back though it's cheaper than the price, and a tied plant may get well under its proportion. Two tied plants of 100 kW, of which only the first keeps a reserve, of 50 kW, meet a demand of 120 with 60 and 60 if the reserve is 40, but with 46 and 74 if it's 41.

## Planning many hours
```stet
import grid/dispatch { Fleet, Forecast, Generator, Maximum, Segment, Stoppable }

fn main() {
  wind = Generator { name: "wind", curve: [Segment.flat(100, 0)], max_kw: 100, max_reserve_kw: 0 }
  steam = Generator {
    name: "steam",
    curve: [Segment.flat(100, 30)],
    min_kw: 40,
    max_kw: 100,
    stoppable: Stoppable { start_cost: 500, hourly_cost: 100, least_run_hours: 2 },
  }

  fleet = Fleet([wind, steam], [])
  lull = Forecast { demand_kw: 60 }
  calm = Forecast { demand_kw: 60, maximums: [Maximum { at: 0, max_kw: 10 }] }
  today = fleet.plan([lull, lull, calm])
  tomorrow = fleet.plan([lull, lull], today.history)

  // Steam starts for the calm, and then owes an hour. Prints "2100 [[20, 40], [60, 0]]".
  Console.print("{today.cost} {tomorrow.hours.map(hour => hour.schedule.outputs_kw)}")
}
```

| Name | What it is |
|-|-|
| `Stoppable` | A `start_cost` and an `hourly_cost` while it runs, each from 0 (the default) to 10^18, in price times kilowatts. Also `least_run_hours` and `least_rest_hours`, each 1 (the default) or more. A plant without one runs whenever it can. |
| `Forecast` | One hour's `demand_kw` and `reserve_kw`, and any `maximums` for that hour only. `Maximum { at, max_kw }` is for `fleet.generators[at]`. `must_run` [lists the plants that must run](#plants-that-must-run) in that hour. |
| `Status` | One generator's entry in a history: its last `output_kw`, whether it `is_running`, and for how many `hours` it had been so. |
| `fleet.plan(hours, history)` | Returns a `Plan`, and leaves the fleet as it was. The history is in the order of the generators. Without one, all were running and may stop at once, and ramps don't apply to the first hour. |
| `Plan` | Its `hours`, their total `cost`, and the `history` for the next plan. Costs are i128s. |
| `PlannedHour` | Its `schedule`, whether each generator is `running`, the names of those that an outage `forced` down or stopped, and its `cost`: every kilowatt at its price, loads switched off at theirs, running costs and starts. |
| `BadPlan` | Names the hour, counted from 0, or the plant at fault. It's for a demand or a reserve that `dispatch` would refuse, or a maximum that's past its curve, repeated in an hour, or for no generator, or a `must_run` list that's refused as below. It's also for a history without one entry for each generator, or with hours below 1, output from a stopped plant, or a running plant that can't ramp up to its minimum. |

Each hour in turn is divided as above, within these limits, which also bound each plant's reserve.
- **A stopped plant** gives nothing and keeps no reserve.
- **In its starting hour,** a plant gives from its minimum up to the larger of its minimum and its ramp up.
- **In the hour before a chosen stop,** it gives at most the larger of its minimum and its ramp down. Each earlier hour of that run allows one ramp down more. That goes for the history's hour too.
- **Least hours** count the history, and may be unfinished when the plan ends.
- **Outages.** An hour's maximum outranks a ramp down, so the plant drops to it. A maximum below the minimum stops any plant at once, even in its least run, and counts as a stop for resting and restarting.

Two things are beyond a plan.
- **A running plant isn't raised ahead of a peak,** since each hour is divided in turn, at its own least cost. So a slow plant may be too low for the peak, and cause a shortage that dearer hours before it would have avoided. A plan can only help by which plants it runs.
- **It can't see the next plan's lists.** So it may begin a rest that covers an hour which the next plan lists, and that plan is then refused. Planning those hours together avoids it.

### Plants that must run
To have a plant run in an hour whatever it costs, put its position in that hour's `must_run`. With the fleet above:

```stet
heating = Forecast { demand_kw: 60, must_run: [1] }  // Steam is fleet.generators[1].
plan = fleet.plan([heating, lull])

// Steam runs at its minimum though the wind would do, then stops. Prints "1300 [[20, 40], [60, 0]]".
Console.print("{plan.cost} {plan.hours.map(hour => hour.schedule.outputs_kw)}")
```

- **A listed plant runs,** even if that causes a surplus. It pays its running cost, and for a start if it needs one. It gets no extra output and no favor in a tie, and isn't named as `forced`. A plant that isn't stoppable may be listed too.
- **The list is for that hour only,** and its order doesn't matter. The history doesn't carry it.
- **The other hours fit around it.** The plant keeps its limits, ramps and least hours, so it doesn't begin a rest that would cover a listed hour. If an outage would begin such a rest, it stops sooner, even if that causes a shortage.
- **A list is refused** if it has a position that's no generator (`no_such_listed_generator`) or the same plant twice (`listed_twice`). It's also refused if no choice of starts and stops can keep it (`cannot_run`), because the plant's maximum is below its minimum in that hour, or it can't have finished its least rest.

### How the plants are chosen
Only plans that run the listed plants are considered, in every step below. The better plan has less total shortage, then less surplus, then less missing reserve, then lower cost. This rule looks for it, and always gives the same input the same plan.
1. **Leave out the plants that can't run in any hour,** so that they change nothing for the others, and put the rest in order of name. Find the *usual price*: fill every hour from the cheapest plants, and take the price at which a quarter of the money is spent.
2. **Hold an auction** of 28 rounds, with a price for power and one for reserve in each hour. In a round, each participant in turn picks its outputs, and its starts and stops over all the hours, for the most that it expects to gain. The turns are a fixed shuffle.
   - Every kilowatt that's offered lowers its price for the next, more steeply in each round, in proportion to the usual price. A round starts from the prices that the last one ended with.
   - A surplus is fined, six times as much for each round that it lasts.
   - Power is charged for what it costs later hours, by pushing down slow plants that then have further to ramp.
3. **Mend its plan,** if that has a shortage, a surplus or missing reserve, in up to 20 rounds. Those faults are fined, along with what a change does to later hours' faults, and each stoppable plant in turn changes its hours if it gains by lessening the fines. The fines rise from the usual price to past the dearest plant's, so cheap plants mend first. The best plan is kept.
4. **Trim it,** up to 4 times. Each plant says when it would rather run at the plan's own prices, without adding a fault. Each of those changes is kept if it makes the plan better. The ones that mend a fault are tried first, from the cheapest, and then the greatest savings.
5. **Repeat steps 2 to 4** with other shuffles, and keep the best plan. If that's no better than **running every plant whenever it can,** do that instead, and trim it. A plant can't run in an hour if that would make it miss a listed one.
6. **Try changes,** and keep each that makes the plan better. A change turns a whole run or rest of one plant into its opposite, or up to 24 hours of one. When none helps, each is tried with a second plant doing the reverse in those hours.
7. **Upset each plant once** by resting it all that it can, and once by running it all that it can. Repeat step 6 for the others and then for all, and keep the result if it's better.
8. **If a shortage is left,** start again from running every plant. Repeat step 6 with only the changes that lessen the shortage and then with all, and keep the result if it's better.

Steps 6 to 8 take the plants from the cheapest start for their size, and then by name. They leave out the plants that cost under a tenth of the usual price, and are then done again with those. Steps 4 to 8 end after a fixed amount of work, which is set in choice/budget.stet. For a day that's about 500,000 divided hours with a few plants, and 1,500 with 10,000. Step 5 ends once three quarters of that is used, or after (n / 2)² tries for n plants. So the nation's plan comes from one pass through steps 2 to 4.

### How far a plan is from the best
**It isn't always the best.** bench/best.stet tries every plan for 500 drawn days of each kind below. The lifelike ones also have a wind farm and a flexible load, and the odd ones have negative prices, ramps of 0 and the like. With lists, each plant is listed in about a third of the hours of a random way to run it.

| Stoppable plants | Hours | Got the best | Cost more | By at most | Had more shortage, surplus or missing reserve |
|-|-|-:|-:|-:|-:|
| 2 lifelike | 8 | 493 | 6 | 2.2% | 1 |
| 3 lifelike | 5 | 499 | 1 | 2.4% | 0 |
| 4 lifelike | 4 | 498 | 2 | 15.3% | 0 |
| Up to 4 odd | Up to 4 | 499 | 0 | | 1 |
| 2 lifelike, with lists | 8 | 495 | 4 | 1.7% | 1 |
| 3 lifelike, with lists | 5 | 500 | 0 | | 0 |
| 4 lifelike, with lists | 4 | 497 | 3 | 2.3% | 0 |
| Up to 4 odd, with lists | Up to 4 | 500 | 0 | | 0 |

For larger fleets the best isn't known. bench/fleets.stet plans a day for 40 drawn fleets of each kind below, ten each of 15, 50, 200 and 1,000 stoppable plants, from nuclear to oil. The best known is the best of that plan, five more for the same fleet under other names, and the one in the second column. All come from this package, so the very best may be further off.

| Fleets | Also compared with | Within 1% | Cost more | Dearest by | More surplus or missing reserve | More shortage |
|-|-|-:|-:|-:|-:|-:|
| As drawn | | 39 | 1 | 1.6% | 0 | 0 |
| With an emergency plant | Leaving it stopped | 40 | 0 | 0.5% | 0 | 0 |
| With two turbines for each plant | Running them all | 40 | 0 | 0.7% | 0 | 0 |
| With plants too big for the night | Leaving them stopped | 39 | 1 | 1.2% | 0 | 0 |
| With half their ramps | | 37 | 1 | 1.2% | 2 | 0 |
| With a quarter of their ramps | | 12 | 0 | 0.2% | 18 | 10 |
| Copies of an island with slow ramps | Each running one island's hours | 33 | 0 | 0.6% | 6 | 1 |

The costs are of the plans with the same shortage, surplus and missing reserve as the best known. Of the 11 with more shortage, one was 555 kWh short where the best known has none. In the other ten the best known is short too, by 2 to 220 MWh less.

So a plan can still report a shortage that another choice of plants would have avoided, though never more in total than running every plant would. A plan that still has a shortage doesn't search for longer. Other trials found these weak spots.
- **Ramps so slow that a shortage can only just be avoided.** A few in a hundred such fleets still get one. For 120 islands, one was 2,640 MWh.
- **A real emergency.** A plan may call on one more emergency plant than the best known does, which has cost up to 31% more.
- **A dozen or two plants beside wind that meets most of the demand.** Such a day has cost up to 13% more than the best known.

## Speed
Participants of like shape and price share blocks of 16. The search tries each price on a whole block at a time, counts a block that's wholly cheaper by its total, and aims each trial at the gap that's left. An hour takes about five trials, or nine when the wind is low.

These times are from one core of a shared Intel Xeon with AVX-512, where they vary by a third from run to run. AVX2 takes up to half as long again.

| Generators and loads | Making the fleet | An hour | An hour in the plain version |
|-|-:|-:|-:|
| 1,200 | 0.1 ms | 4 µs | 490 µs |
| 12,000 | 1.3 ms | 35 µs | 7 ms |
| 120,000 | 20 ms | 0.7 ms | 130 ms |

| A year of 8,760 hours, for 12,000 | Time | The program's memory |
|-|-:|-:|
| `steady`: the same limits all year | 0.3 s | 4.1 MB |
| `weather`: 4,000 calls of `set_max_kw` each hour | 0.75 s | 4.1 MB |
| `rebuilt`: the same weather, with a new `Fleet` each hour | 14 s | 10 MB |

| A plan for copies of tests/island.stet | A day | A week | A year |
|-|-:|-:|-:|
| 6 generators and loads | 0.6 s | 0.7 s | 12 s |
| 12,000 | 2.5 s, 75 MB | 11 s, 380 MB | |
| 120,000 | 24 s, 790 MB | | |

A day with a fault that's hard to mend takes up to twice as long: for 12,000 with half their ramps and no mills, it's 4.5 s. Plan a large fleet's year in parts, each from the last one's history.

`test/large.sh nation` times the day for 12,000, which takes about as long with its 2,000 oil plants listed for three hours. To repeat the first two tables, run `stet build bench/main.stet -o tmp/bench && tmp/bench`, and `stet build bench/year.stet -o tmp/year && time tmp/year weather 1`. bench/unusual.stet times tiny fleets, huge ties and very long curves.

## What's proved of a single hour, and what isn't
The claims are at the top of `Fleet.new`, `set_max_kw` and `dispatch` in dispatch.stet. Their terms are in hour/rules.stet, participants.stet and costs.stet, and read only your own records. They're proved of the fast code itself, vector loops included, and none rests on a check at run time.

**Proved of every schedule,** after any number of calls of `set_max_kw`. Each rule is about one hour, given the previous outputs. None says that a whole day is as cheap as it could be, or that an earlier hour couldn't have avoided a shortage.
- Supply plus shortage, less surplus, is exactly the demand. There's never both a shortage and a surplus.
- Everyone has one output. No generator is outside its limits or its ramps, and no load switches off more than it draws.
- There's a shortage only if no generator may give a kilowatt more and every load is wholly off. There's a surplus only if no generator may give a kilowatt less and every load is wholly on.
- The reserve and the missing reserve are reported truly. If any is missing, no schedule within the limits gives the same supply and keeps more.
- No schedule within the limits is cheaper, if it gives the same supply and misses no more of the reserve.
- The price is that of the dearest kilowatt that anyone gives above their lowest allowed output, and is `none` just when everyone is at their lowest.

**Proved of the calls**
- `dispatch` refuses an hour just when it has one of the four faults above, and its `BadHour` names one that it has. It always ends, and never panics.
- `Fleet.new` refuses a fleet just when it has one of the flaws above, and names a participant that has that flaw. It never panics on a fleet of up to 2^32.
- `set_max_kw` refuses a maximum just when it's below the minimum or past the end of the curve, and then changes nothing. Otherwise it changes that one maximum, and every copy that the fleet keeps of it. It never panics if `at` is a generator's position.

**Proved only in part: ties.** The step that shares one tie, `sharing.share`, gives shares that add up and are each within a kilowatt of their exact proportion. It rounds none up while a larger fraction is rounded down. Which of several equally cheap schedules you get from `dispatch` is only tested.

**Checked at run time.** `Fleet.new` panics on more than 2^32 participants, and `set_max_kw` on a position past the last generator. The proofs don't cover running out of memory.

**Only tested**
- A whole schedule's ties follow the rules: they're shared in proportion, equal fractions go by name, rationing starts only when it has to, the ration is shared separately, and the order of the lists doesn't matter.
- The results are those of the plain version in tests/plain.stet to the kilowatt. That's tried on random grids up to the largest numbers, with curves of up to 600 segments, and on 12,000 participants with real vector instructions.
- If several generators are out of reach, the first is the one that's named.
- A search takes few trials. The times above are only measured.

Tiny grids are also judged against every possible schedule, by tests that share nothing with the claims' terms.

**To change the code,** start from `Bids.are_cleared` in hour/proofs/clearing.stet. The market is proved to meet it, and hour/proofs/dispatch.stet gets the rules from it.

## What's proved of a plan, and what isn't
The claims are at the top of `Fleet.plan`, and their terms are in plan/rules.stet. They say that a plan keeps the rules, and not that it's a good one. Nothing is proved about which plants are chosen, so a plan may cost far more than it has to, or report a shortage that other plants would have avoided. That's [only measured](#how-far-a-plan-is-from-the-best).

**Proved of every plan that's returned**
- It has one hour for each forecast. In each, supply plus shortage, less surplus, is exactly the demand, and no load switches off more than it draws.
- A stopped plant gives nothing, and a running one is between its minimum and that hour's maximum. A plant that isn't stoppable runs just when its maximum lets it.
- Nobody breaks a ramp, the limit on a starting hour, or the limit on the hour before a chosen stop. The only exception is an outage that drops a plant to the hour's maximum or stops it, and the hour names that plant.
- Every start, and every stop that no outage forces, comes after the plant's least hours, counting the history that you gave.
- Each plant runs in every hour that lists it. If its minimum is 0, that may be at 0 kW, even in an hour whose maximum for it is 0.
- Each hour's cost is exact to the kilowatt, and the total is their sum.

**Proved only in part**
- Each hour has a true price and reserve, no false shortage or surplus, and the cheapest outputs for the plants that run. That's proved of the step that divides one hour, `Planner.divide`, within the limits that it works out for each plant. It's only tested that those limits are exactly the ones above, and that the plan returns that step's price and reserve.
- A history is refused if it has one of the faults above. The check is proved to find just those faults. It's only tested that the refusal names the right plant.

**Checked at run time.** `plan` panics if the limits that it works out for a plant are out of order or past its curve. The proof that plants keep their limits relies on that check.

**Only tested**
- A plan is never worse than running every plant whenever it can without missing a listed hour.
- The order of your lists changes nothing, and that includes each `must_run`.
- A plant that an outage keeps stopped in every hour changes nothing for the others.
- On some drawn fleets, adding emergency plants or very big ones, or letting turbines stop, makes the plan at most 1% dearer and adds no fault. Many slow islands have no shortage if one island's hours give them none.
- The returned history is right. Ramps and least hours from one plan to the next depend on that.
- A plant keeps the limits of the earlier hours before a stop, and an hour names nobody who wasn't forced.
- Good input gets a plan, faulty hours are refused, and a refusal names what's at fault.
- `plan` ends, and doesn't panic.

The tests compare whole plans with tests/plain_plan.stet, on random days and on 12,000 participants. They also try every way to run one plant over 8 hours, to see that `cannot_run` is right and that a list rules out no way that keeps it.
