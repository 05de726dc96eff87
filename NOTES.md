# Notes

## Open questions about the spec
None.

## Rules that must always hold
1. Every measured second is either excluded or assigned to exactly one rating period. Nothing but
   interruptions is excluded.
2. A gap is never treated as silence, and nor is an excluded second. The level of a period, or of one of
   its windows, comes only from that period's rated seconds, and only those count toward `min_rated`.
3. An interruption, or any other sound in a mixed reading, is never held against the premises. A period
   or a window exceeds only if it would be over the limit even with the premises silent in its mixed
   seconds. That's its least rating, which includes the visit's penalty. An excess is never rated above
   it, however loud the mixed readings are. A period that's rated by windows goes by its worst window.
4. When the measured level is too close to the background, the finding is inconclusive. For a period
   that's rated by windows, that's the level of its worst window.
5. A short loud spell counts for all of its energy, against the limit for the time when it happened,
   as far as the readings show that. In a period that's rated by windows, each window has the part
   that falls inside it. If a second that's above the limit, with any penalty, is in no window that
   counts, the period isn't within.
6. A period that's rated by windows exceeds just when some window that counts exceeds, however much
   quiet was measured outside that window.
7. A visit is within only if every period in which something was measured is within.
8. A penalty never helps the premises. A visit that exceeds still does with a larger one, and one that
   isn't within still isn't.
9. The old and the new rating start from the same readings, corrected by the city's own module.
10. An earlier finding is said to have relied on averaging decibels only if changing the average, and
    nothing else, changes it.
11. Mixed readings, windows and penalties never change "Earlier" or "Relied on averaging". Windows and
    penalties never change the steps before their own, and leave no trace in a report unless the rules
    have a window, or the visit has a penalty above 0.

## Other rules
These are the rules that neither SPEC.md nor README.md gives.

**The files**
- A mistake in any visit, or a field that isn't known, stops the run before anything is printed.
- `"window": null` and `"penalty": null` are mistakes. To have none, leave the field out.
- `min_margin` has to be above 0, and times have to be in the years 1 to 9998.
- A reading or an interruption includes its start and not its end.
- Periods follow the clock in the rules' time zone, whatever offset a time was written with.

**Ratings**
- A period's measured level is rounded to 0.1 dB before the margin is tested and the background is
  subtracted, and so is the rating before it meets the limit. So the report's own numbers give its
  findings, unless a level that it doesn't show decides. With a background of 54.8, a level of 57.949 dB
  is rated 55.0 and not 55.1.
- A level that's too close to the background is inconclusive even if it's under the limit, as 32 dB is
  against 55.
- The background is always subtracted, however far below the measured level it is.
- A visit with no rated second is inconclusive from "excluding interruptions" on. A period with an
  interruption but no measured second has no finding, and no line.

**Mixed readings**
- A reading that only starts or ends at the boundary of day and night isn't mixed.
- One long reading with a brief interruption can't exceed.
- If mixed readings make a period inconclusive, the reason is "an interruption may be the cause" when
  any of its rated seconds is from a partly interrupted reading. Otherwise it's "the day's sound may be
  the cause" for a night, and "the night's sound may be the cause" for a day. A window's reason goes
  by its own seconds alone.

**Windows and penalties**
- A window that starts or ends inside a reading takes that reading as steady.
- A period that's rated by windows can be within although its quieter windows are too close to the
  background.
- A loud second that's in no window that counts goes by its corrected level, and may be from a mixed
  reading.
- A penalty can make a period that was within inconclusive, or one that was inconclusive exceed. A period
  that comes to exceed is held to its least rating, so its rating may have risen by less than the penalty.
- The worst window is chosen with the penalty, so it may not be the one that the step before went by.

**The steps**
- Weighting by time and averaging energy are one step. So a finding relied on averaging if either
  changes it, and even if a later step changes it back.
- The average is changed first. So "Relied on averaging" is "yes" if it hid only a siren, and "no" if
  it hid a spell that's only over the night's limit, in a visit that began by day.
- With several periods, a step shows the level that's highest against its limit. If several tie, it
  shows the earliest.

**The report**
- The line "For 840 s of those rated…" counts only the seconds of partly interrupted readings.
- The lines for periods that were all excluded go by each one's first measured second.
- A period's Measured and Energy columns, and its spells, always include its mixed readings. Shares of
  energy are of what was measured, background included.
- "Without mixed readings" has a period's row whatever its finding, in the order of the table of periods,
  and is left out if it has no rows. It's always about the whole period, so a worst window's rating can be
  higher than the one there.
- A spell is an unbroken run of rated seconds in one period that are all louder than the period's
  measured level, or all no louder. Two loud spells are only joined across a short lull if each of them
  is still louder than that level when it's averaged with the lull.
- Spells or periods that had the same levels for the same numbers of seconds are listed earliest
  first, however they were split into readings.
- A second that several interruptions cover is listed under the one that started first.
