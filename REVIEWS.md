# Reviews

## 2027-01-09, of a1772b3
Two bugs, both in which plants a large fleet's plan runs. I found no broken limit, wrong sum, wrong refusal or panic.

### Bugs
README.md says that a plan isn't always the best. I count these two all the same. Its worst measured miss is 15.3%, on one tiny day in 4,000, but these come from ordinary fleets, and from an addition that takes no choice away. Neither plan gives any warning.

**1. Letting wind turbines stop makes the nation's day cost 45% more.**

The input is the nation's day from tests/island.stet, with 8,001 turbines of 1 MW that may stop and start for free:

```stet
var day = island.day(2000)
for n in 0..8001 {
  day.generators.push(Generator {
    name: "wind {n}",
    curve: [Segment.flat(1000, 0)],
    max_kw: 1000,
    max_reserve_kw: 0,
    stoppable: Stoppable {},
  })
}

plan = day.planned()
```

The right answer costs about 45.24 trillion. With the same turbines not stoppable, the package returns a plan for 45,235,066,353,439. `Day.follow` in tests/plain_plan.stet confirms that this plan keeps every rule for the stoppable ones too, at the same cost.

The package returned a plan for **65,717,149,509,040**. In hour 2 it has all 2,000 coal plants stopped and all 2,000 oil plants running. In hour 10 it switches off 3,999 MW of mills at a price of 30,000, where the good plan switches off none and has a price of 0.

| Copies of the island | Turbines | Cost if they aren't stoppable | Cost if they are |
|-:|-:|-:|-:|
| 2,000 | 0 | 46,154,104,740,005 | |
| 2,000 | 8,000 | 45,235,549,121,640 | 45,236,731,255,628 |
| 2,000 | 8,001 | 45,235,066,353,439 | **65,717,149,509,040** |
| 100 | 500 | 1,865,552,879,446 | **2,759,097,331,180** |

None of these has a shortage, a surplus or missing reserve. With 5 turbines a copy and no mills, the plan is 26% to 36% dearer, also from a cold start or at 12% more demand. Listing every turbine in every hour doesn't help.

**2. Plants that are out all day make the others' plan cost 13.5% more.**

The input is `island.day(100)` with 500 more generators, named "spare 0" to "spare 499". Each has a curve of `Segment.flat(10_000, 5000)`, limits of 2,000 to 10,000 kW, and `Stoppable { start_cost: 100_000_000, hourly_cost: 10_000_000 }`. Every hour gives each of them a maximum of 0.

They can't run and cost nothing, so the right answer is the plan without them, for 1,913,555,270,480, or one as good. The package returned a plan for **2,172,404,853,544**. With 2,000 copies and 10,000 spares, the loss is 0.5%.

### For the owner to decide
README.md or NOTES.md names each of these gaps, and each could hurt a planner. Wind, gas and steam are TICKET.md's.

1. **A plan can report a shortage that other plants would have avoided,** even with two plants. Plant a gives 1 to 6 kW at 70, with ramps of 3 and a least rest of 3. Plant b gives 3 to 4 kW at 90. Both cost 500 to start and have a least run of 2. For demands of 10, 3, 8, 4 and 10, the plan stops b in hour 1, and is 1 kW short in hour 4. Stopping b just in hour 3 leaves no shortage. Nothing tells such a shortage from a real one.
2. **A slow plant that's running isn't raised ahead of a peak.** Give steam ramps of 10. Wind and steam then meet demands of 140, 140, 140 and 170 with steam at 40, 40, 40 and 50, and are 20 kW short. Steam at 40, 50, 60 and 70 would do. The ticket that added plans asks for each hour to be divided in turn.
3. **A list can cause a blackout hours earlier** (NOTES.md's question 2). Give steam a least rest of 3 and an outage in hour 3. Wind and steam meet demands of 150, 150, 150, 60 and 60 in full. List steam in hour 4, and hours 1 and 2 are each 50 kW short. The plan doesn't say that the list is why.
4. **Today's plan can get tomorrow's refused** (question 1). With that least rest, demands of 150 and 60 stop steam in hour 1. From the returned history, a plan that lists steam in hour 0 is refused whole.
5. **A listed plant with a minimum of 0 "runs" through a total outage.** List case 5's gas in an hour that gives it a maximum of 0. The plan says that it runs, charges 100 and names nobody. With a minimum of 1 it's refused as `cannot_run`. A planner who listed it for voltage or heat gets neither, and no warning.

### What I tried
- 20,000 drawn days against a separate kilowatt-by-kilowatt model of README.md's rules. They had up to 35 plants and 8 hours, many ties, odd names, outages, histories and lists. Every schedule, cost, forced name, returned history and `cannot_run` matched. No plan was worse than running everything, and shuffled lists changed nothing.
- 3,000 days with the largest kilowatts, prices, charges, least hours and demands. None panicked.
- 6,000 chained single hours, with ramps and `set_max_kw`, for up to 3,000 generators. All matched tests/plain.stet.
- 400 lifelike days of 24 hours, half with lists, each planned alone and as 200 copies. No copies' plan with the same faults cost 3% more than 200 single plans. One had more shortage, and six others more missing reserve.
- The island and the nation with one thing changed: a huge dear backstop, many tiny or dear plants, an impossible hour, everything listed, and their own plan listed. That found the two bugs.
- A year, a curve of 100,000 segments, and 20,000 generators. Nothing was much slower than README.md says.

## 2027-01-09, of 7dcee5a
Two more bugs in which plants run, on fleets of about 20 generators. The review above found its own on large fleets, and the code hasn't changed since.

### Bugs
README.md says that a plan isn't always the best. I count these for the same reason as above: each adds one ordinary plant that may stop at once for free, so the plan without it is still allowed. `Day.follow` in tests/plain_plan.stet confirms that each right answer keeps every rule. Neither plan warns that there's a better one.

**1. An emergency plant that's never needed is run, and the day costs 2.3 times as much.**

The input is four islands without their mills, and one plant whose power costs $10,000 a MWh:

```stet
var day = island.day(4)
day.loads = []
day.generators.push(Generator {
  name: "emergency",
  curve: [Segment.flat(200_000, 1_000_000)],
  min_kw: 100_000,
  max_kw: 200_000,
  stoppable: Stoppable {},
})

plan = day.planned()
```

The right answer leaves it stopped, and costs at most 76,060,630,720. That's the package's own plan for the other 20 generators, which has no shortage, surplus or missing reserve. The package ran it in hour 18, for **175,211,913,940**.

| Copies of the island | Hours | Cost without it | Cost with it | Hours that it runs |
|-:|-:|-:|-:|-:|
| 4 | 24 | 76,060,630,720 | **175,211,913,940** | 1 |
| 20 | 24 | 379,330,645,340 | **876,677,602,600** | 5 |
| 100 | 24 | 1,912,413,178,220 | **2,409,135,429,060** | 5 |
| 2,000 | 24 | 46,151,769,203,753 | **46,648,556,129,383** | 5 |
| 4 | 168 | 532,395,420,280 | **1,326,571,707,600** | 8 |

With 20 copies it runs in hour 5, while every gas and oil plant is stopped, and the hour's price is 3,435. At a tenth of its price, the day for four copies still costs 12% more. With the mills left in, no day that I tried cost 4% more.

It's common. I added that plant to 300 drawn fleets of 50, 200 or 1,000 nuclear, coal and gas plants, with wind and sun but no flexible loads. 236 of them then cost over 4% more, with the same shortage, surplus and missing reserve. The worst cost over 20 times as much.

**2. A plant that's too big for the night is kept on, and causes 1,050 MWh of surplus.**

```stet
var day = island.day(3)
day.generators.push(Generator {
  name: "nuclear",
  curve: [Segment.flat(1_000_000, 800)],
  min_kw: 700_000,
  max_kw: 1_000_000,
  ramp_up_kw: 100_000,
  ramp_down_kw: 100_000,
  stoppable: Stoppable { least_run_hours: 24, least_rest_hours: 24 },
})

plan = day.planned()
```

Its minimum is above the whole demand in hours 0 to 5. The right answer stops it in hour 0, and has no surplus, as in the package's own plan for the other 15 generators. That costs 57,060,735,700 against 28,088,323,400, but NOTES.md's rule 9 ranks less surplus ahead of any cost.

The package ran it in hours 0 to 22, with surpluses of **130, 190, 220, 220, 190 and 100 MW** in hours 0 to 5. That's up to 46% more power than anyone draws.

Four copies with one such plant have 160 MWh of surplus, eight with two have 320, and 20 with six have 800. All could have none. 100 copies with 30, and 2,000 with 600, have none.

### For the owner to decide
1. **A shortage that other plants would have avoided can be a national blackout.** README.md names this gap, and the first question above shows it with 1 kW. Take `island.day(2000)`, remove the mills, and halve both ramps of every stoppable plant. The plan is **33,330 MW short** in hour 17, which is 4% of the demand. Yet one such island is planned with no shortage, and the nation has none if every copy runs that plan's hours: coal all day, steam in 14 to 22, gas in 5 to 7 and 16 to 21, and oil in 0, 4, 16 to 19, 22 and 23. Listing those hours doesn't help. 50 copies have no shortage, and 100 are 1,380 MW short.
2. **How long a plan should a large fleet be able to make?** README.md's table leaves the year blank for 12,000 participants. A year for 1,200 took 46 s and 1.2 GB. At that rate the nation's would take about 8 minutes and 12 GB. I didn't run it.

### What I tried
- 400 drawn fleets of 15 to 1,000 stoppable plants, each planned again with the emergency plant, and with other names. Names can matter as much as bug 2: one fleet of 15 went from no surplus to 1,160 MWh, and another's cost changed by 24%.
- Nations with other ramps, minimums, reserves, charges and least hours, each against copies of one island's plan: 21 chosen changes to 200 copies, and 360 drawn mixes for 100. The worst results were more shortage with slow ramps, as in question 1.
- Islands with one or two large plants added, which found bug 2, and with imports of a terawatt, which made no plan 1% dearer.
- Every price moved by the same amount, from -7,600 to 1,000,000. No choice of plants got more than 1% dearer. A move of 100,000,000 made one 15% dearer.
- The sun farm split into as many as 20,000 roofs, and weeks and months against their days planned one by one. No plan was 1% dearer.
- Two days planned one after the other, beginning at each hour of the clock. They kept the rules across the join, and had no more shortage, surplus or missing reserve than one plan for both.
- The package added to a new project as README.md says. Its three examples print what it says, and an empty fleet, an empty name and a plan after `set_max_kw` work.
