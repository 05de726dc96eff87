Visit   Earlier  Now           Relied on averaging  Changed by
curfew  within   inconclusive  no                   separating day and night

Of 1 earlier finding, 1 changed, and 0 relied on averaging decibels directly.

curfew
  Measured 2,700 s: 2,700 s rated and 0 s excluded. Unmeasured gaps: 0 s.
  Levels are in dB, after a meter correction of 0.0.

  Step                      Level  Limit  Finding
  average of decibels        48.1   55.0  within
  time-weighted energy       51.5   55.0  within
  excluding interruptions    51.5   55.0  within
  separating day and night      -      -  inconclusive
  allowing for background       -      -  inconclusive

  Period                 Rated  Energy  Measured  Background  Rating  Limit  Finding
  day of 2026-06-12    1,500 s   85.3%      53.4        30.0    53.4   55.0  within
  night of 2026-06-12  1,200 s   14.7%      46.7        30.0       -   45.0  inconclusive (the day's sound may be the cause)

  Without mixed readings  Rated  Measured  Rating
  night of 2026-06-12     900 s      38.0    37.3

  Spell from               Lasted  Level  Energy  Of the
  2026-06-12 21:35:00 BST   900 s   54.0   68.9%  day of 2026-06-12
  2026-06-12 21:50:00 BST   600 s   52.3   31.1%  day of 2026-06-12
  2026-06-12 22:00:00 BST   300 s   52.3   90.0%  night of 2026-06-12
  2026-06-12 22:05:00 BST   900 s   38.0   10.0%  night of 2026-06-12
