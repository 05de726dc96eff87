# Reviews

## 2027-01-07, after penalties were added
**No bug was found.**

### What was tried
- 10,000 generated visits, against a separate model that goes a second at a time. They had penalties,
  windows of 1 to 86,400 seconds, gaps, overlapping interruptions and meter corrections, in six time
  zones, five of them as their clocks changed. Every table's rows agreed, with shares of energy left out.
- About 100 odd values: the penalty's edges and spellings, levels, times, zones, hours, repeated and
  unknown fields, and control characters in ids. Also files that were empty, cut short, doubled, linked
  or piped in, and a full disk. Each got the right answer, or a message and the right exit code.
- Large inputs, with windows and a penalty. 92 days of one-second readings took 8 s, a year of 15-minute
  readings 12 s, 30,000 visits 2 s, and a week with 120,000 interruptions under 1 s.

### For the owner to decide
Each of these follows README.md and NOTES.md, but could hurt someone. They use the rules in examples/:
55 dB by day, 45 from 22:00, a margin of 3, and where there are windows, 900 s with 600 rated. The
background is 30 unless it's given.

1. **A hum that's too short for a window is cleared, whatever its penalty.** Take 900 s at 36 dB from
   22:00 and 540 s at 44 from midnight, with a penalty of 5. By windows the night is *within*, at 39.7,
   and nothing warns that the hum wasn't rated. With no window it exceeds, at 45.4, and with one more
   minute of hum it exceeds by windows, at 48.8. This is the open question in NOTES.md. Should it be
   "too little was measured"?
2. **The night's sound can make the day exceed.** Take 60 s at 35 dB from 21:59, 840 s at 57.3, and 35
   until 07:00, with no windows. The visit is within. If the first two are logged as one reading, 900 s
   at 57.0, it *exceeds*, since the day's one minute is rated 57.0. Should a day that rests only on a
   reading which runs into the night be inconclusive?
3. **A reading that crosses 22:00 can hide a loud night.** Take 3,300 s at 34 dB from 21:05, and then
   300 s at 54.4, with no windows. The night exceeds. Logged as one hour at 44.0 it's *within*, though
   all of its seconds are mixed. Should a night with no unmixed second be cleared?
4. **A siren can lift a night clear of its background.** With a background of 43, 890 s at 44 dB is too
   close, and inconclusive. If a 10 s siren raises the last 300 s reading to 49, the night is *within*,
   at 43.6. Should the margin have to hold without mixed readings too?
5. **Passing cars can stop a very loud night from exceeding by windows.** Take an hour of one-minute
   readings at 70 dB, with a 2 s interruption in every other one. It's *inconclusive*, as no window has
   600 unmixed seconds, though 1,800 unmixed seconds are 25 dB over. With no window it exceeds. Should
   a period that exceeds whole still exceed?
6. **A visit can be cleared on its day alone.** Take 900 s at 50 dB up to 22:00, and then 900 s at 70
   that's all interrupted. The visit is *within*, and the report has no row for the night. Should a
   period that was measured but wholly excluded make it inconclusive?

## 2027-01-07, a second review of the same code
**No bug was found.**

### What was tried
- Shares of energy, and every spell's start, length, level and rank, against a separate model that
  goes a second at a time. That was 4,000 visits and 41,000 spells, with lulls on each side of a minute.
  The one difference was a tie, which the program rightly listed earliest first.
- Each period's date and seconds in 598 time zones, at their changes of the clocks in six years from
  1996 to 9997, against Python. They agreed, except for Moldova, and for Morocco and parts of Canada
  from 2038. That looks like the program's newer zone data (2026f against 2025b), which I couldn't check.
- 3,600 visits rewritten in ways that shouldn't matter: shuffled, with other offsets, and with a meter
  correction that cancels out. Their reports were the same. Six rising penalties never helped one, or
  changed an earlier step.
- 3,000 files with one value damaged. Each gave a report, or exit code 1 with a message and no report.
  Also odd options, a byte order mark, UTF-16, odd words, negative corrected levels, the first and last
  years, a closed output, and running the program through a link.
- Awkward large inputs. A week of one-second bangs with day-long windows, 100,000 nested interruptions
  and 20 years of nightly samples each took under 1 s. 2,000 whole nights with windows took 11 s.

### For the owner to decide
These are numbered on from those above, and use the same rules. Each follows README.md and NOTES.md,
but could hurt someone. All start at 23:00 unless a time is given.

7. **A siren can make premises exceed, if their only unmixed reading is a short loud one.** Take 3,540 s
   at 36 dB and then 60 s at 50, with no windows. The night is within, at 36.6. Now let a marked 10 s
   siren at 85 raise the first reading to 59.5. The night *exceeds*, at 50.0, which is the last minute
   alone. With the siren in a reading of its own, it's within again. The day's sound does the same: 900 s
   at 54 from 21:45, 1,740 s at 36 and 60 s at 50 are within, but *exceed* if the first two are one
   reading at 49.5. This meets the second half of rule 3 in NOTES.md, but hardly its first, "An
   interruption is never held against the premises". Should it be inconclusive unless the unmixed
   readings would put the period over even if the mixed ones were quiet?
8. **Measuring more quiet can make a night exceed by windows.** Take 840 s at 36 dB and then 60 s at 56.
   It's within, at 44.7, and stays so if the meter runs on at 36. But stop for five minutes, and then take
   900 s at 36, and it *exceeds*, at 46.3. The worst window has the first sample's last 599 seconds and
   one of the second's. So the sample is in effect rated by its loudest ten minutes, which README.md says
   never happens to an unbroken one. A five-minute interruption in place of the gap does the same.
   Should a window that reaches across a gap count, when full windows cover all of its seconds?
9. **"Earlier" may not be the finding that was issued.** It's worked out again with today's limits. Take
   900 s at 48 dB, which was within when the night's limit was 50. Run with a limit of 45, "Earlier" is
   *exceeds*, and the totals say that nothing changed. Should a visit be able to give its old limit?

Two gaps that the owner has already accepted are still there:
- With no window, 900 s at 70 dB that's all interrupted, and then one second at 36, is *within*.
- Take 30 one-second bangs at 65 dB, two minutes apart with 35 between, and then six hours at 36. The
  bangs have 49% of the energy, but the top spell is the quiet, with 44.9%, and each bang shows 1.6%.
