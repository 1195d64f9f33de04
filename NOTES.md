# Notes

## Open questions
SPEC.md leaves these open. Each has the answer that the package gives today.

1. **May a plant with a minimum output be switched off?** No. A minimum means that it must run, and a plant that may stop has a minimum of 0. Choosing between "off" and "at least 200 MW" has no balancing price in general, so the planner makes that choice by setting the limits.
2. **Is the emergency room kept when customers would be cut off?** No, that is the emergency. Dearer plants run and flexible loads switch off to keep the room, but it's given up, and reported as missing, before any shortage is.
3. **What if a plant can't get from last hour's output to within this hour's limits,** as after a breakdown? The hour is refused, naming the plant, since any schedule would break one of its limits. The planner says which one gives way, by changing it.
4. **Can a flexible load switch off in part?** Yes, but only when the price is exactly its own. Otherwise the kilowatts couldn't always balance.
5. **Does demand include the flexible loads?** Yes, and what they switch off counts as supply. A demand that's less than those loads together is refused.

## Rules that must always hold
1. **Every kilowatt is accounted for.** Supply plus shortage, less surplus, is exactly the demand.
2. **Nobody is scheduled outside their limits,** including the limits on change since last hour.
3. **No false alarms.** A shortage is reported only when everyone is giving all that they can, and a surplus only when everyone is at their lowest.
4. **The room that I asked for is really there,** or I'm told how much is missing and no schedule could have kept more.
5. **I never pay more than I have to.** No cheaper schedule keeps the rules above, and the price is that of the dearest kilowatt that was called on.
6. **My place in the list doesn't matter.** Equally priced participants share by the rule in README.md.
7. **The fast version gives the plain version's answer,** to the kilowatt.

## Other rules
- Each hour is scheduled by itself, so a slow plant isn't started early for a peak that's coming.
- Loads have no ramps, and one that's still on doesn't count as reserve.
- A previous output may be outside a generator's present limits, as long as its ramp reaches them.
- Names are compared byte by byte, so "Dam" and "dam" are different participants.
- The part of a curve past `max_kw` is never used, but it still may not fall.
- `set_max_kw` isn't a ramp. If the next hour's previous output is more than a ramp above the new maximum, that hour is refused.
