# Notes

## Open questions about the spec
None.

## Rules that must always hold
1. Every measured second is either excluded or assigned to exactly one rating period. Nothing but
   interruptions is excluded.
2. A gap is never treated as silence, and nor is an excluded second. The level of a period, or of one of
   its windows, comes only from that period's rated seconds, and only those count toward `min_rated`.
3. An interruption, or any other sound in a mixed reading, is never held against the premises. A period
   or a window exceeds only if it would be over the limit even with the premises silent in its mixed
   seconds. That's its least rating, which includes the visit's penalty. An excess is never rated above
   it, however loud the mixed readings are. A period that's rated by windows goes by its worst window.
4. When the measured level is too close to the background, the finding is inconclusive. For a period
   that's rated by windows, that's the level of its worst window.
5. A short loud spell counts for all of its energy, against the limit for the time when it happened,
   as far as the readings show that. In a period that's rated by windows, each window has the part
   that falls inside it. If a second that's above the limit, with any penalty, is in no window that
   counts, the period isn't within.
6. A period that's rated by windows exceeds just when some window that counts exceeds, however much
   quiet was measured outside that window.
7. A visit is within only if every period in which something was measured is within.
8. A penalty never helps the premises. A visit that exceeds still does with a larger one, and one that
   isn't within still isn't.
9. The old and the new rating start from the same readings, corrected by the city's own module.
10. An earlier finding is said to have relied on averaging decibels only if changing the average, and
    nothing else, changes it.
11. Mixed readings, windows and penalties never change "Earlier" or "Relied on averaging". Windows and
    penalties never change the steps before their own, and leave no trace in a report unless the rules
    have a window, or the visit has a penalty above 0.

## Other rules
- A period's measured level is rounded to 0.1 dB before the margin is tested and the background is
  subtracted, and so is the rating before it meets the limit. So the report's own numbers give its
  findings, except under the next rule. With a background of 54.8, a level of 57.949 dB is rated 55.0
  and not 55.1.
- To exceed, a period or a window also has to be clear of the background and over its limit without its
  mixed readings, and again with just the partly interrupted ones left out, whatever its least rating.
  The report doesn't show that last level. In "separating day and night" the background doesn't count.
- A level that's too close to the background is inconclusive even if it's under the limit, as 32 dB is
  against 55.
- A visit exceeds if any period does, even if another is inconclusive.
- A day or a night with no window has no least measured time, so one rated second is enough for a
  finding.
- A window counts if it holds `min_rated` of a period's rated seconds, and no other window holds all of
  those and more. Mixed seconds count toward that too.
- A window that starts or ends inside a reading takes that reading as steady.
- A period takes the rating, finding and reason of its worst window. But too little was measured if no
  window counts, or if it would be within and a second above the limit is in no window that counts.
  That second's level is corrected, has the penalty added and no background taken off, and may be from a
  mixed reading.
- A period that's rated by windows can be within although its quieter windows are too close to the
  background.
- `"window": null` and `"penalty": null` are mistakes. To have none, leave the field out.
- A penalty goes on the ratings with and without mixed readings alike, before any of them meets the
  limit. So it can make a period that was within inconclusive, or one that was inconclusive exceed. A
  period that comes to exceed takes the lower rating, which may have risen by less than the penalty.
- The worst window is chosen with the penalty, so it may not be the one that the step before went by.
- A penalty doesn't count toward `min_margin`.
- A rating that equals the limit is within it, and a margin that equals `min_margin` is enough.
- `min_margin` has to be above 0. The background is always subtracted, however far below it is.
- The background gets the same meter correction as the readings.
- A span includes its start and not its end.
- Each day and each night is a period of its own. A night has the date of the day before it.
- Periods follow the clock in the rules' time zone, whatever offset a time was written with.
- A visit with no rated second is inconclusive from "excluding interruptions" on. A period with an
  interruption but no measured second has no finding, and no line.
- The lines for periods that were all excluded go by each one's first measured second.
- The steps from "excluding interruptions" on each need a least rating above the limit to exceed. In
  "excluding interruptions", and in the line "For 840 s of those rated…", only the partly interrupted
  readings are mixed.
- A period's Measured and Energy columns, and its spells, always include its mixed readings.
- "Without mixed readings" has a row for each period with a rated second that's mixed, whatever its
  finding, in the order of the table of periods. It's left out if it has no rows. It's always about the
  whole period, so a worst window's rating can be higher than the one there.
- The rest of a partly interrupted reading is rated and not excluded. One long reading with a brief
  interruption can't exceed.
- A reading that only starts or ends at the boundary of day and night isn't mixed.
- If mixed readings make a period inconclusive, the reason is "an interruption may be the cause" when
  any of its rated seconds is from a partly interrupted reading. Otherwise it's "the day's sound may be
  the cause" for a night, and "the night's sound may be the cause" for a day. A window's reason goes
  by its own seconds alone.
- The earlier finding is worked out by the C module, with the user's limit for the time when the
  visit's first reading began. Each reading counts once there, however long it lasted.
- Weighting by time and averaging energy are one step. So a finding relied on averaging if either
  changes it, and even if a later step changes it back.
- The average is changed first. So "Relied on averaging" is "yes" if it hid only a siren, and "no" if
  it hid a spell that's only over the night's limit, in a visit that began by day.
- With several periods, a step shows the level that's highest against its limit. If several tie, it
  shows the earliest.
- The report ranks both the days and nights, and the spells inside each.
- A spell is an unbroken run of rated seconds in one period that are all louder than the period's
  measured level, or all no louder. Two loud spells and the lull between them are one, if the lull is
  under a minute, and each of the two is still louder than that level when it's averaged with the lull.
  Bangs that are a minute or more apart are separate spells, so a long quiet stretch can outrank each.
- Shares of energy are of what was measured, background included.
- Spells or periods that had the same levels for the same numbers of seconds are listed earliest
  first, however they were split into readings.
- A second that several interruptions cover is listed under the one that started first.
- A mistake in any visit, or a field that isn't known, stops the run before anything is printed.
- Times have to be in the years 1 to 9998.
