# Notes

## Open questions
1. **Should a plan that still has a shortage take longer to look for a way out?** Today it doesn't, since plans should take about as long as before. With very slow ramps, a few in a hundred of the fleets that can only just avoid a shortage still get one, and nothing tells it from a real one. Mending such a plan twice removed about a quarter of those, but would make the nation's day take several seconds longer.

## Rules that must always hold
Of a single hour:
1. **Every kilowatt is accounted for.** Supply plus shortage, less surplus, is exactly the demand.
2. **Nobody is scheduled outside their limits,** including the limits on change since last hour.
3. **No false alarms.** A shortage is reported only when everyone is giving all that they can, and a surplus only when everyone is at their lowest.
4. **The room that I asked for is really there,** or I'm told how much is missing and no schedule could have kept more.
5. **I never pay more than I have to.** No cheaper schedule keeps the rules above, and the price is that of the dearest kilowatt that was called on.
6. **My place in the list doesn't matter.** Equally priced participants share by the rule in README.md.
7. **The fast version gives the plain version's answer,** to the kilowatt.

Of a plan:

8. **Every planned hour keeps the rules above for the plants that run.** Nobody breaks a limit, a ramp or their least hours, except by an outage that the plan names.
9. **My plan is never worse than running every plant whenever it can, and its cost is exact.** The better plan has less total shortage, then less surplus, then less missing reserve, then lower cost. Only plans that run the listed plants are compared, so a plant can't run in an hour if that would make it miss a listed one.
10. **The order of my lists changes nothing,** including the order in which an hour lists plants.
11. **Each plant runs in every hour that lists it,** in every plan that I get back.
12. **A plant that an outage keeps stopped in every hour changes nothing for the others.**

## Other rules
### Settled for a single hour
The owner has settled these nine for `dispatch`, which treats a stoppable plant as running.

1. A plant with a minimum must run.
2. The reserve is given up, and reported as missing, before any shortage is. Until then, dearer plants run and flexible loads switch off to keep it.
3. An hour is refused, naming the plant, if a plant can't get from last hour's output to within its limits. That includes starting a plant whose minimum is more than a ramp above 0, and a farm whose wind drops faster than its ramp.
4. A flexible load can switch off in part, but only when the price is exactly its own.
5. Demand includes the flexible loads, and what they switch off counts as supply. A demand that's less than those loads together is refused.
6. A slow plant isn't started early for a peak that's coming, so a shortage may be reported that a dearer schedule in the hour before would have avoided.
7. Rationing doesn't keep tied plants as near their proportions as it could. Two tied plants of 100 kW, of which only the first keeps a reserve, of 50 kW, meet a demand of 120 with 60 and 60 if the reserve is 40, but with 46 and 74 if it's 41. Identical plants may differ by 2 kW.
8. A kilowatt that a minimum or a ramp forces doesn't set the price.
9. A curve that falls is refused, even past `max_kw` or in a segment of 0 kW.

### Also of a single hour
- Loads have no ramps, and one that's still on doesn't count as reserve.
- A previous output may be outside a generator's present limits, as long as its ramp reaches them.
- Names are compared byte by byte, so "Dam" and "dam" are different participants.
- `set_max_kw` isn't a ramp. If the next hour's previous output is more than a ramp above the new maximum, that hour is refused.

### Settled for plans
The owner has settled these eight.

1. An outage doesn't shorten the way down to a chosen stop. Every earlier hour of the run, even the history's, allows just one ramp down more than the next. So a plant at 100 kW with a ramp of 10 and a minimum of 40 runs 6 more hours before it may choose to stop, even if an outage drops it to 40 in the first.
2. If a plan had no history and never stopped a plant, the returned history says that it has run for the plan's hours plus its least run, or plus 1 if it isn't stoppable. So it may still stop at once in the next plan.
3. A plan is refused if a listed plant can't run, naming the hour and the plant. That's when the hour's maximum is below the plant's minimum, or no choice of starts and stops lets it finish its least rest in time.
4. A list may stop a plant ahead of an outage, even into a shortage, if that's the only way to have it rested by the listed hour. Rule 9 doesn't compare with running it until the outage.
5. A listed plant whose minimum is 0 runs through a maximum of 0.
6. Each hour is divided in turn, so a running plant isn't raised ahead of a peak.
7. A plan can't see the next plan's lists, so it may begin a rest that gets the next one refused.
8. A year for the whole nation needn't fit in one plan.

### Also of plans
- An hour's maximum may be above the generator's own `max_kw`, as far as its curve goes.
- In an hour that gives it no other, a generator's own `max_kw` outranks its ramp down too, and the hour names it.
- A maximum below the minimum names a plant only in the hour that it stops it, and does so even if the plant was free to stop.
- Rule 12 also holds of a plant that can't run in any hour because it's resting, whether from the history or after an outage.
- A plant with a minimum of 0 isn't stopped by a maximum of 0. It runs at 0 kW, and pays for the hour.
- Without a history, the first hour is still limited by a chosen stop that follows it.
- A history is checked even if there are no hours, or the plant has an outage in the first.
- A history's count of hours stops at the largest Int, which no least run or rest can exceed.
- Of several faults, a refusal gives the history's before the hours', the earliest hour's, and then that of the first name in byte order. A listed plant that can't run is reported only if there's no other kind of fault.
- If a plant could run in either of two listed hours but not in both, the refusal names the later.
- A start for a listed hour begins a least run like any other, so the plant may owe hours to the next plan.
