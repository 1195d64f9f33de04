# Notes

## Open questions
SPEC.md leaves these open. Each has the answer that the package gives today.

1. **May a plant with a minimum output be switched off?** No. A minimum means that it must run, and a plant that may stop has a minimum of 0. Choosing between "off" and "at least 200 MW" has no balancing price in general, so the planner makes that choice by setting the limits.
2. **Is the emergency room kept when customers would be cut off?** No, that is the emergency. Dearer plants run and flexible loads switch off to keep the room, but it's given up, and reported as missing, before any shortage is.
3. **What if a plant can't get from last hour's output to within this hour's limits,** as after a breakdown? The hour is refused, naming the plant, since any schedule would break one of its limits. The planner says which one gives way, by changing it. The same goes for starting a plant whose minimum is more than a ramp above 0, and for a farm whose wind drops faster than its ramp.
4. **Can a flexible load switch off in part?** Yes, but only when the price is exactly its own. Otherwise the kilowatts couldn't always balance.
5. **Does demand include the flexible loads?** Yes, and what they switch off counts as supply. A demand that's less than those loads together is refused.
6. **Should a slow plant be started early for a peak that's coming?** It isn't, since each hour is scheduled by itself. So a shortage may be reported that a dearer schedule in the hour before would have avoided. The planner can raise that plant's minimum. The alternative is to plan several hours together.
7. **Should rationing keep tied plants as near their proportions as it can?** It doesn't. Take two tied plants of 100 kW, of which only the first keeps a reserve, of 50 kW. They meet a demand of 120 with 60 and 60 if the reserve is 40, but with 46 and 74 if it's 41, though 59 and 61 would do. The total cost is the same, but their earnings aren't. Identical plants may also differ by 2 kW, since the odd kilowatts of both shares go by name. The alternative is to share the tie once, and move only what the reserve needs.
8. **Should a kilowatt that a minimum or a ramp forces set the price?** It doesn't, so a plant that can't turn down may run at a price far below its cost. The alternative is the price of the dearest kilowatt that runs at all.
9. **May a curve fall where it can't be used,** past `max_kw` or in a segment of 0 kW? No, it's refused. So offers that are padded with "0 kW at a price of 0" need the padding removed. The alternative is to ignore segments of 0 kW.

## Rules that must always hold
1. **Every kilowatt is accounted for.** Supply plus shortage, less surplus, is exactly the demand.
2. **Nobody is scheduled outside their limits,** including the limits on change since last hour.
3. **No false alarms.** A shortage is reported only when everyone is giving all that they can, and a surplus only when everyone is at their lowest.
4. **The room that I asked for is really there,** or I'm told how much is missing and no schedule could have kept more.
5. **I never pay more than I have to.** No cheaper schedule keeps the rules above, and the price is that of the dearest kilowatt that was called on.
6. **My place in the list doesn't matter.** Equally priced participants share by the rule in README.md.
7. **The fast version gives the plain version's answer,** to the kilowatt.

## Other rules
- Loads have no ramps, and one that's still on doesn't count as reserve.
- A previous output may be outside a generator's present limits, as long as its ramp reaches them.
- Names are compared byte by byte, so "Dam" and "dam" are different participants.
- `set_max_kw` isn't a ramp. If the next hour's previous output is more than a ramp above the new maximum, that hour is refused.
