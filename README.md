# dispatch
This Stet package tells a grid planner which plants should run, and how much each should give. It takes up to many thousands of generators with rising costs and operating limits, and flexible loads that will switch off at a price. It does two jobs.

- **It divides one hour's demand** at the least cost. You get everyone's output in whole kilowatts, the price, and any shortage or surplus. It keeps room for emergencies, and respects each plant's ramps, which limit its change from one hour to the next.
- **It plans a day,** or any other run of hours, and chooses when plants start and stop.

**A plan may not be the best one.** It may cost more than it has to, and it may report a shortage that another choice of plants would have avoided. Nothing tells such a shortage from a real one. Most plans that were measured cost within 1% of the best known, but fleets with very slow ramps often did worse. See [what a plan can't do](#what-a-plan-cant-do) and [the measured misses](#how-far-a-plan-is-from-the-best).

## Dividing an hour
Add the package to your project with `stet add DIR grid/dispatch`, where DIR is this folder. Make a `Fleet` once, and call its `dispatch` for each hour.

```stet
import grid/dispatch { Fleet, Generator, Hour, Load, Segment }

fn main() {
  coal = Generator {
    name: "coal",
    curve: [Segment.rising(100_000, 2000, 4000)],  // 100 MW, from $20 to $40 a MWh, in cents.
    min_kw: 30_000,
    max_kw: 100_000,
    ramp_up_kw: 20_000,
  }

  gas = Generator { name: "gas", curve: [Segment.flat(50_000, 9000)], max_kw: 50_000 }
  fleet = Fleet([coal, gas], [Load { name: "mill", kw: 5000, price: 7000 }])

  night = fleet.dispatch(Hour { demand_kw: 60_000, reserve_kw: 10_000 })
  dawn = fleet.dispatch(Hour { demand_kw: 95_000, reserve_kw: 10_000, previous_kw: night.outputs_kw })

  // Prints "[80000, 10000] [5000] short by 0, at 9000".
  price = if dawn.price is some(cents) { "{cents}" } else { "no price" }
  Console.print("{dawn.outputs_kw} {dawn.switched_off_kw} short by {dawn.shortage_kw}, at {price}")
}
```

Coal can only ramp from 60 MW to 80, so the mill switches off and gas gives the rest. The outputs are in the order of your lists. The demand includes the flexible loads, and prices may be in any unit. In a single hour, every generator runs.

For a longer example, `stet run demo/main.stet` divides each hour of a day in turn.

## Planning a day
Make a generator `stoppable` to let a plan start and stop it. Then call `plan` with a `Forecast` for each hour. Each plan returns a history, which you pass to the next.

```stet
import grid/dispatch { Fleet, Forecast, Generator, Maximum, Plan, Segment, Stoppable }

fn main() {
  wind = Generator { name: "wind", curve: [Segment.flat(100, 0)], max_kw: 100, max_reserve_kw: 0 }
  steam = Generator {
    name: "steam",
    curve: [Segment.flat(100, 30)],
    min_kw: 40,
    max_kw: 100,
    stoppable: Stoppable { start_cost: 500, hourly_cost: 100, least_run_hours: 2 },
  }

  fleet = Fleet([wind, steam], [])

  // The wind, which is generator 0, drops to 10 kW in the last hour of Monday.
  var monday = List.filled(24, Forecast { demand_kw: 60 })
  monday[23].maximums = [Maximum { at: 0, max_kw: 10 }]
  first = fleet.plan(monday)

  // Prints ".......................# costs 2100".
  Console.print("{steam_hours(first)} costs {first.cost}")

  // Steam, which is generator 1, has to run at noon and at one on Tuesday, whatever that costs.
  var tuesday = List.filled(24, Forecast { demand_kw: 60 })
  for hour in [12, 13] { tuesday[hour].must_run = [1] }
  second = fleet.plan(tuesday, first.history)

  // Prints "#...........##.......... costs 4400".
  Console.print("{steam_hours(second)} costs {second.cost}")
}

fn steam_hours(plan: Plan) -> Text {
  plan.hours.map(hour => if hour.running[1] { "#" } else { "." }).join("")
}
```

Steam starts for Monday's calm. It has to run for two hours, so it's still on as Tuesday begins. Each planned hour has a `schedule` like a single hour's, so check its `shortage_kw`, `surplus_kw` and `missing_reserve_kw`.

## What's proved, and what's only tested
The proofs are of the fast code itself, vector loops included. They don't cover running out of memory.

### A single hour
These are **proved** of every schedule, given the previous outputs, and after any number of calls of `set_max_kw`.
- Supply plus shortage, less surplus, is exactly the demand. There's never both a shortage and a surplus.
- Everyone has one output. No generator is outside its limits or its ramps, and no load switches off more than it draws.
- There's a shortage only if no generator may give a kilowatt more and every load is wholly off. There's a surplus only if no generator may give a kilowatt less and every load is wholly on.
- The reserve and the missing reserve are reported truly. If any is missing, no schedule within the limits gives the same supply and keeps more.
- No schedule within the limits is cheaper, if it gives the same supply and misses no more of the reserve.
- The price is that of the dearest kilowatt that anyone gives above their lowest allowed output, and is `none` just when everyone is at their lowest.

It's also proved that `Fleet`, `set_max_kw` and `dispatch` refuse just [the faulty input](#the-interface), and name a fault that it has. `set_max_kw` changes only that one maximum, or nothing if it refuses. `dispatch` always ends, and never panics. The other two panic only on more than 2^32 participants, or on a position that's no generator's.

These are **only tested.**
- Ties and rationing follow [their rules](#how-an-hour-is-divided), and the order of your lists doesn't matter. The step that shares one tie is proved to give shares that add up, each within a kilowatt of its proportion, with none rounded up while a larger fraction is rounded down.
- The results are those of a slow, plain version to the kilowatt. That's tried on random grids up to the largest numbers, and on 12,000 participants with real vector instructions. Tiny grids are also judged against every possible schedule.
- If several generators can't ramp to within their limits, the first is named.
- The search for a price takes few trials.

### A plan
These are **proved** of every plan that's returned. They say that it keeps the rules, and not that it's a good one, since nothing is proved about which plants are chosen.
- It has one hour for each forecast. In each, supply plus shortage, less surplus, is exactly the demand, and no load switches off more than it draws.
- A stopped plant gives nothing, and a running one is between its minimum and that hour's maximum. A plant that isn't stoppable runs just when its maximum lets it.
- Nobody breaks a ramp, the limit on a starting hour, or the limit on the hour before a chosen stop. The only exception is an outage that drops a plant to the hour's maximum or stops it, and the hour names that plant.
- Every start, and every stop that no outage forces, comes after the plant's least hours, counting the history that you gave.
- Each plant runs in every hour that lists it, though that may be at 0 kW if its minimum is 0.
- Each hour's cost is exact to the kilowatt, and the total is their sum.

The proof that plants keep their limits relies on **a check on every call.** `plan` panics if the limits that it works out for a plant are out of order or past its curve.

Two things are **proved only in part.**
- The step that divides a planned hour has all that's proved of a single hour, within the limits that it works out for each plant. It's only tested that those limits are exactly [a plan's](#the-rules-of-a-plan), and that the plan returns that step's price and reserve.
- The check on a history is proved to refuse just the faulty ones. It's only tested that the refusal names the right plant.

These are **only tested,** mostly by comparing whole plans with a plain version, on random days and on 12,000 participants.
- A plan is never worse than running every plant whenever it can without missing a listed hour.
- The order of your lists changes nothing, and that includes each `must_run`.
- A plant that can't run in any hour changes nothing for the others.
- The returned history is right. Ramps and least hours from one plan to the next depend on that.
- A plant keeps the limits of the earlier hours before a stop, and an hour names nobody who wasn't forced.
- Good input gets a plan, faulty hours are refused, and a refusal names what's at fault. A `must_run` list rules out no way to run a plant that keeps it.
- On some drawn fleets, adding emergency plants or very big ones, or letting turbines stop, makes the plan at most 1% dearer and adds no fault. Many slow islands have no shortage if one island's hours give them none.
- `plan` ends, and doesn't panic.

## The interface
One participant's `Kw` go up to a billion, and a `Price` is a whole number within a billion of zero. Convert outside numbers with `Kw.of(n)` and `Price.of(n)`, which return none if they're out of range. Demand and reserve have no such limit. A fleet may have up to 2^32 participants.

### A fleet
- `Segment.flat(kw, price)` and `Segment.rising(kw, from, to)` make the stretches of a cost curve. The kth kilowatt of a rising one costs `from + (to - from) * k / kw`, rounded up.
- A `Generator` has a `name`, a `max_kw`, and a `curve` that starts at 0 kW and never falls. It may also have a `min_kw`, `ramp_up_kw`, `ramp_down_kw` and `max_reserve_kw`, and be `stoppable`.
- A `Load` has a `name`, the `kw` that it draws, and the `price` at which it switches off.
- `Fleet(generators, loads)` fails with a `BadParticipant` for a repeated name, a curve that falls or ends below the maximum, or a minimum above a maximum.
- `fleet.set_max_kw(at, kw)` changes the maximum of `fleet.generators[at]`, as the wind does. It fails with a `BadParticipant` if that's below the minimum or past the end of the curve, so give a wind farm the curve for its full size. For any other change, make a new `Fleet`.

### An hour
- An `Hour` has a `demand_kw`, and may have a `reserve_kw`. Ramps apply only if it has `previous_kw`.
- `fleet.dispatch(hour)` returns a `Schedule`. It fails with a `BadHour` if the demand is less than the flexible loads, the reserve is negative, there isn't one previous output for each generator, or a generator can't ramp to within its limits, in which case it names the generator.
- A `Schedule` has `outputs_kw` and `switched_off_kw`, which add up to `supply_kw()`. It also has the `price`, `shortage_kw`, `surplus_kw`, `reserve_kw` and `missing_reserve_kw`.

### A plan
- A `Stoppable` has a `start_cost`, and an `hourly_cost` for while it runs. Each is in price times kilowatts, from 0 (the default) to 10^18. Its `least_run_hours` and `least_rest_hours` are each 1 (the default) or more. A plant that isn't stoppable runs whenever it can.
- A `Forecast` has one hour's `demand_kw` and `reserve_kw`. Its `maximums` and its `must_run` list name generators by their positions, and hold for that hour only.
- A history has a `Status` for each generator, in order. That gives its last `output_kw`, whether it `is_running`, and for how many `hours` it had been so. Without a history, all were running and may stop at once, and ramps don't apply to the first hour.
- `fleet.plan(hours, history)` returns a `Plan`, and leaves the fleet as it was. A `Plan` has its `hours`, their total `cost`, and the `history` for the next plan.
- A `PlannedHour` has its `schedule`, whether each generator is `running`, and the names of those that an outage `forced` down or stopped. Its `cost` is an i128 that counts every kilowatt at its price, loads switched off at theirs, running costs and starts.
- `plan` fails with a `BadPlan`, which names the hour (counted from 0) or the plant at fault. It refuses a demand or a reserve that `dispatch` would, a maximum that's past its curve, repeated in an hour or for no generator, and [a faulty list](#plants-that-must-run). It also refuses a history without one entry for each generator, or with hours below 1, output from a stopped plant, or a running plant that can't ramp up to its minimum.

## How an hour is divided
- **Cheapest first.** Everyone starts at the lowest output that their limits and ramp allow, and the cheapest kilowatts above that fill the demand. A load that switches off counts as supply, and it switches off in part only when the price is exactly its own.
- **The price** is that of the dearest of those kilowatts, even in a shortage. It's `none` if none was needed.
- **Ties.** Generators and loads share what's needed at that price in proportion to what each offers at exactly that price, within this hour's limits, rounded down. The kilowatts left over go one each to the largest lost fractions, and among equal fractions to the first names in byte order.
- **Reserve.** A generator's reserve is its unused room below this hour's highest allowed output, up to its `max_reserve_kw`. A schedule has to keep the reserve that you ask for, or else the most that any schedule with the same supply could. So dearer plants run and loads switch off to keep the reserve, but it's given up before any demand is.
- **Rationing.** If the cheapest schedule, with its ties shared as above, keeps less than it has to, the kilowatts that would use up reserve are rationed. The ration is all the reserve that doesn't have to be kept. The ration and the rest of the demand are then each filled cheapest first, with ties shared as above. So a plant may be held back though it's cheaper than the price, and a tied plant may get well under its proportion. Two tied plants of 100 kW, of which only the first keeps a reserve, of 50 kW, meet a demand of 120 with 60 and 60 if the reserve is 40, but with 46 and 74 if it's 41.

## The rules of a plan
Each hour in turn is divided as above, within these limits. They also bound each plant's reserve.
- **A stopped plant** gives nothing and keeps no reserve.
- **In its starting hour,** a plant gives from its minimum up to the larger of its minimum and its ramp up.
- **In the hour before a chosen stop,** it gives at most the larger of its minimum and its ramp down. Each earlier hour of that run allows one ramp down more. That goes for the history's hour too.
- **Least hours** count the history, and may be unfinished when the plan ends.
- **Outages.** An hour's maximum outranks a ramp down, so the plant drops to it. A maximum below the minimum stops any plant at once, even in its least run, and counts as a stop for resting and restarting.

### Plants that must run
- **A listed plant runs,** even if that causes a surplus. It pays its running cost, and for a start if it needs one. It gets no extra output and no favor in a tie, and isn't named as `forced`. A plant that isn't stoppable may be listed too.
- **The list is for that hour only,** and its order doesn't matter. The history doesn't carry it.
- **The other hours fit around it.** The plant keeps its limits, ramps and least hours, so it doesn't begin a rest that would cover a listed hour. If an outage would begin such a rest, it stops sooner, even if that causes a shortage.
- **A list is refused** if it has a position that's no generator (`no_such_listed_generator`) or the same plant twice (`listed_twice`). It's also refused if no choice of starts and stops can keep it (`cannot_run`), because the plant's maximum is below its minimum in that hour, or it can't have finished its least rest.

### What a plan can't do
- **It doesn't raise a running plant ahead of a peak,** and nor does `dispatch`, since each hour is divided in turn at its own least cost. So a slow plant may be too low for the peak, and cause a shortage that dearer hours before it would have avoided. A plan can only help by which plants it runs.
- **It can't see the next plan's lists.** So it may begin a rest that covers an hour which the next plan lists, and that plan is then refused. Planning those hours together avoids it.
- **It doesn't search for longer when it still has a shortage.** So one that could have been avoided may be left, though never more in total than running every plant would leave.

## How the plants are chosen
Only plans that run the listed plants are considered, in every step below. The better plan has less total shortage, then less surplus, then less missing reserve, then lower cost. This rule looks for it, and always gives the same input the same plan.
1. **Leave out the plants that can't run in any hour,** so that they change nothing for the others, and put the rest in order of name. Find the *usual price*: fill every hour from the cheapest plants, and take the price at which a quarter of the money is spent.
2. **Hold an auction** of 28 rounds, with a price for power and one for reserve in each hour. In a round, each participant in turn picks its outputs, and its starts and stops over all the hours, for the most that it expects to gain. The turns are a fixed shuffle.
   - Every kilowatt that's offered lowers its price for the next, more steeply in each round, in proportion to the usual price. A round starts from the prices that the last one ended with.
   - A surplus is fined, six times as much for each round that it lasts.
   - Power is charged for what it costs later hours, by pushing down slow plants that then have further to ramp.
3. **Mend its plan,** if that has a shortage, a surplus or missing reserve, in up to 20 rounds. Those faults are fined, along with what a change does to later hours' faults, and each stoppable plant in turn changes its hours if it gains by lessening the fines. The fines rise from the usual price to past the dearest plant's, so cheap plants mend first. The best plan is kept.
4. **Trim it,** up to 4 times. Each plant says when it would rather run at the plan's own prices, without adding a fault. Each of those changes is kept if it makes the plan better. The ones that mend a fault are tried first, from the cheapest, and then the greatest savings.
5. **Repeat steps 2 to 4** with other shuffles, and keep the best plan. If that's no better than **running every plant whenever it can,** do that instead, and trim it. A plant can't run in an hour if that would make it miss a listed one.
6. **Try changes,** and keep each that makes the plan better. A change turns a whole run or rest of one plant into its opposite, or up to 24 hours of one. When none helps, each is tried with a second plant doing the reverse in those hours.
7. **Upset each plant once** by resting it all that it can, and once by running it all that it can. Repeat step 6 for the others and then for all, and keep the result if it's better.
8. **If a shortage is left,** start again from running every plant. Repeat step 6 with only the changes that lessen the shortage and then with all, and keep the result if it's better.

Steps 6 to 8 take the plants from the cheapest start for their size, and then by name. They leave out the plants that cost under a tenth of the usual price, and are then done again with those. Steps 4 to 8 end after a fixed amount of work, which is set in choice/budget.stet. For a day that's about 500,000 divided hours with a few plants, and 1,500 with 10,000. Step 5 ends once three quarters of that is used, or after (n / 2)² tries for n plants. So a plan for 10,000 comes from one pass through steps 2 to 4.

## How far a plan is from the best
bench/best.stet tries every plan for 500 drawn days of each kind below. The lifelike ones also have a wind farm and a flexible load, and the odd ones have negative prices, ramps of 0 and the like. With lists, each plant is listed in about a third of the hours of a random way to run it.

| Stoppable plants | Hours | Got the best | Cost more | By at most | Had more shortage, surplus or missing reserve |
|-|-|-:|-:|-:|-:|
| 2 lifelike | 8 | 493 | 6 | 2.2% | 1 |
| 3 lifelike | 5 | 499 | 1 | 2.4% | 0 |
| 4 lifelike | 4 | 498 | 2 | 15.3% | 0 |
| Up to 4 odd | Up to 4 | 499 | 0 | | 1 |
| 2 lifelike, with lists | 8 | 495 | 4 | 1.7% | 1 |
| 3 lifelike, with lists | 5 | 500 | 0 | | 0 |
| 4 lifelike, with lists | 4 | 497 | 3 | 2.3% | 0 |
| Up to 4 odd, with lists | Up to 4 | 500 | 0 | | 0 |

For larger fleets the best isn't known. bench/fleets.stet plans a day for 40 drawn fleets of each kind below, ten each of 15, 50, 200 and 1,000 stoppable plants, from nuclear to oil. The best known is the best of that plan, five more for the same fleet under other names, and the one in the second column. All come from this package, so the very best may be further off. An island is tests/island.stet's four stoppable plants, sun farm and mill.

| Fleets | Also compared with | Within 1% | Cost more | Dearest by | More surplus or missing reserve | More shortage |
|-|-|-:|-:|-:|-:|-:|
| As drawn | | 39 | 1 | 1.6% | 0 | 0 |
| With an emergency plant | Leaving it stopped | 40 | 0 | 0.5% | 0 | 0 |
| With two turbines for each plant | Running them all | 40 | 0 | 0.7% | 0 | 0 |
| With plants too big for the night | Leaving them stopped | 39 | 1 | 1.2% | 0 | 0 |
| With half their ramps | | 37 | 1 | 1.2% | 2 | 0 |
| With a quarter of their ramps | | 12 | 0 | 0.2% | 18 | 10 |
| Copies of an island with slow ramps | Each running one island's hours | 33 | 0 | 0.6% | 6 | 1 |

The costs are of the plans with the same shortage, surplus and missing reserve as the best known. Of the 11 with more shortage, one was 555 kWh short where the best known has none. In the other ten the best known is short too, by 2 to 220 MWh less.

Other trials found three weak spots.
- If ramps are so slow that a shortage can only just be avoided, a few fleets in a hundred still get one. For 120 islands, one was 2,640 MWh.
- In a real emergency, a plan may call on one more emergency plant than the best known does, which has cost up to 31% more.
- A day for a dozen or two plants, beside wind that meets most of the demand, has cost up to 13% more than the best known.

## Speed
These times are from one core of a shared Intel Xeon with AVX-512, where they vary by a third from run to run. AVX2 takes up to half as long again.

| Generators and loads | Making the fleet | Dividing an hour | Planning a day of islands |
|-|-:|-:|-:|
| 12,000 | 1.3 ms | 35 µs | 2.5 s, 75 MB |
| 120,000 | 20 ms | 0.7 ms | 24 s, 790 MB |

Even one island takes 0.6 s to plan for a day, and 12 s for a year. A day with a fault that's hard to mend takes up to twice as long. A week for 12,000 takes 11 s and 380 MB, so plan a large fleet's year in parts, each from the last one's history.

Dividing a year's hours one by one for 12,000 takes 0.3 s, or 0.75 s with 4,000 calls of `set_max_kw` each hour. Making a new `Fleet` each hour would take 14 s.

## Finding your way in the code
| Where | What it holds |
|-|-|
| dispatch.stet | This is all that callers import. The claims are at the top of `Fleet.new`, `set_max_kw`, `dispatch` and `plan`. |
| participants.stet, names.stet, costs.stet | These define generators and loads, what makes them valid, and what a curve costs. |
| hour/ | This proved code divides a single hour. It packs participants into blocks of 16, and tries each price on a whole block at a time. To change it, start from `Bids.are_cleared` in hour/proofs/clearing.stet. |
| plan/ | This code checks a plan's input, grants each plant's wishes as far as the rules allow, and divides and costs the hours. A plan's proofs are about it. |
| choice/ | This unproved code decides what the plants wish for. A slip here can make a plan worse, but can't make it break a proved rule. Start from choice/choosing.stet. |
| tests/ | These are the plain versions, the drawn grids and days, and the tests that see only what a caller does. A module's own tests are beside it. |
| test/ | These scripts run the demo, this page's examples, tests/full_size.stet and the programs in tests/large/. |
| bench/ | These programs measure the misses and a single hour's speed. Build one with `stet build bench/main.stet -o tmp/bench`, and run that. `test/large.sh nation` times a day for 12,000. |

The claims' terms are in hour/rules.stet, plan/rules.stet, participants.stet and costs.stet, and the plain versions are tests/plain.stet and tests/plain_plan.stet. They look like copies of the code that they check. Keep them apart from it, so that one slip can't change both.

NOTES.md has the rules that must always hold, and the finer points that this page leaves out. A change has to pass `stet prove --thorough` and `stet test --thorough --scripts`.
