# Reviews

## 2027-01-07, after penalties were added
**No bug was found.**

### What was tried
- 10,000 generated visits, against a separate model that goes a second at a time. They had penalties,
  windows of 1 to 86,400 seconds, gaps, overlapping interruptions and meter corrections, in six time
  zones, five of them as their clocks changed. Every table's rows agreed, with shares of energy left out.
- About 100 odd values: the penalty's edges and spellings, levels, times, zones, hours, repeated and
  unknown fields, and control characters in ids. Also files that were empty, cut short, doubled, linked
  or piped in, and a full disk. Each got the right answer, or a message and the right exit code.
- Large inputs, with windows and a penalty. 92 days of one-second readings took 8 s, a year of 15-minute
  readings 12 s, 30,000 visits 2 s, and a week with 120,000 interruptions under 1 s.

### For the owner to decide
Each of these follows README.md and NOTES.md, but could hurt someone. They use the rules in examples/:
55 dB by day, 45 from 22:00, a margin of 3, and where there are windows, 900 s with 600 rated. The
background is 30 unless it's given.

1. **A hum that's too short for a window is cleared, whatever its penalty.** Take 900 s at 36 dB from
   22:00 and 540 s at 44 from midnight, with a penalty of 5. By windows the night is *within*, at 39.7,
   and nothing warns that the hum wasn't rated. With no window it exceeds, at 45.4, and with one more
   minute of hum it exceeds by windows, at 48.8. This is the open question in NOTES.md. Should it be
   "too little was measured"?
2. **The night's sound can make the day exceed.** Take 60 s at 35 dB from 21:59, 840 s at 57.3, and 35
   until 07:00, with no windows. The visit is within. If the first two are logged as one reading, 900 s
   at 57.0, it *exceeds*, since the day's one minute is rated 57.0. Should a day that rests only on a
   reading which runs into the night be inconclusive?
3. **A reading that crosses 22:00 can hide a loud night.** Take 3,300 s at 34 dB from 21:05, and then
   300 s at 54.4, with no windows. The night exceeds. Logged as one hour at 44.0 it's *within*, though
   all of its seconds are mixed. Should a night with no unmixed second be cleared?
4. **A siren can lift a night clear of its background.** With a background of 43, 890 s at 44 dB is too
   close, and inconclusive. If a 10 s siren raises the last 300 s reading to 49, the night is *within*,
   at 43.6. Should the margin have to hold without mixed readings too?
5. **Passing cars can stop a very loud night from exceeding by windows.** Take an hour of one-minute
   readings at 70 dB, with a 2 s interruption in every other one. It's *inconclusive*, as no window has
   600 unmixed seconds, though 1,800 unmixed seconds are 25 dB over. With no window it exceeds. Should
   a period that exceeds whole still exceed?
6. **A visit can be cleared on its day alone.** Take 900 s at 50 dB up to 22:00, and then 900 s at 70
   that's all interrupted. The visit is *within*, and the report has no row for the night. Should a
   period that was measured but wholly excluded make it inconclusive?
