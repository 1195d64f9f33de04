# Notes

## Rules that must always hold
Of every hour, whether it's divided alone or in a plan, where they apply to the plants that run:

1. **Every kilowatt is accounted for.** Supply plus shortage, less surplus, is exactly the demand.
2. **Nobody breaks a limit or a ramp,** or in a plan their least hours, except by an outage that the plan names.
3. **No false alarms.** A shortage is reported only when everyone is giving all that they can, and a surplus only when everyone is at their lowest.
4. **The room that I asked for is really there,** or I'm told how much is missing and no schedule could have kept more.
5. **I never pay more than I have to.** No cheaper schedule keeps the rules above, and the price is that of the dearest kilowatt that was called on.
6. **The order of my lists changes nothing,** including the order in which an hour lists plants. Equally priced participants share by the rule in README.md.
7. **The fast version gives the plain version's answer,** to the kilowatt.

Of a whole plan:

8. **Each plant runs in every hour that lists it,** in every plan that I get back.
9. **My plan is never worse than running every plant whenever it can, and its cost is exact.** The better plan has less total shortage, then less surplus, then less missing reserve, then lower cost. A plant can't run in an hour if that would make it miss a listed one.
10. **A plant that can't run in any hour changes nothing for the others,** whether an outage keeps it stopped, or a rest from the history or after an outage.

## Other rules
### Of a fleet and a single hour
- A curve that falls is refused, even past `max_kw` or in a segment of 0 kW.
- Names are compared byte by byte, so "Dam" and "dam" are different participants.
- Loads have no ramps, and one that's still on doesn't count as reserve.
- A previous output may be outside a generator's present limits, as long as its ramp reaches them. So an hour is refused if it would start a plant whose minimum is more than a ramp above 0, or if `set_max_kw` has put a maximum more than a ramp below the previous output.
- Under rationing, identical plants may differ by 2 kW.

### Of a plan
- An hour's maximum may be above the generator's own `max_kw`, as far as its curve goes. In an hour that gives it none, its own `max_kw` outranks its ramp down in the same way, and the hour names it.
- A maximum below the minimum names a plant only in the hour that it stops it, and does so even if the plant was free to stop.
- A plant with a minimum of 0 isn't stopped by a maximum of 0, so it may be listed in that hour. It runs at 0 kW, and pays for the hour.
- An outage doesn't shorten the way down to a chosen stop. A plant at 100 kW with a ramp of 10 and a minimum of 40 runs 6 more hours before it may choose to stop, even if an outage drops it to 40 in the first.
- Without a history, the first hour is still limited by a chosen stop that follows it.
- If a plan had no history and never stopped a plant, the returned history says that it has run for the plan's hours plus its least run, or plus 1 if it isn't stoppable. So it may still stop at once in the next plan.
- A history's count of hours stops at the largest Int, which no least run or rest can exceed.
- A history is checked even if there are no hours, or the plant has an outage in the first.
- Of several faults, a refusal gives the history's before the hours', the earliest hour's, and then that of the first name in byte order. A listed plant that can't run is reported only if there's no other kind of fault. If it could run in either of two listed hours but not in both, the refusal names the later.
