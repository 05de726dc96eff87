# Notes

## Open questions about the spec
- **Is a level that's close to the background, but under the limit, inconclusive?** The source can't
  be over the limit then. The spec makes no exception, so it's inconclusive.
- **What does a visit get when its periods disagree?** It exceeds if any period does, even if another
  is inconclusive. It's within only if every rated period is.
- **How much of a period has to be measured?** The spec gives no minimum, so one second is enough for
  a finding. The report shows how long each period was rated.
- **Which "periods" contributed most?** It could mean days and nights, or stretches of time inside
  them. The report ranks both.

## Rules that must always hold
1. Every measured second is either excluded or assigned to exactly one rating period.
2. A gap is never treated as silence. Only the seconds that were measured are rated.
3. An interruption is never held against the premises, and nothing else is left out.
4. When the measured level is too close to the background, the finding is inconclusive.
5. A short loud spell counts for all of its energy, against the limit for the time when it happened.
6. The old and the new rating start from the same readings, corrected by the city's own module.
7. An earlier finding is said to have relied on averaging decibels only if changing the average, and
   nothing else, changes it.
