Visit   Earlier  Now           Relied on averaging  Changed by
siren   exceeds  exceeds       no                   -
minute  exceeds  inconclusive  no                   excluding interruptions
paused  exceeds  exceeds       no                   -
curfew  within   inconclusive  no                   separating day and night

Of 4 earlier findings, 2 changed, and 0 relied on averaging decibels directly.

siren
  Measured 1,800 s: 1,740 s rated and 60 s excluded. Unmeasured gaps: 0 s.
  Levels are in dB, after a meter correction of 0.0.
  For 840 s of those rated, the level is from a reading that includes an interruption.

  Step                      Level  Limit  Finding
  average of decibels        58.0   45.0  exceeds
  time-weighted energy       65.0   45.0  exceeds
  excluding interruptions    45.1   45.0  exceeds
  separating day and night   45.1   45.0  exceeds
  allowing for background       -      -  inconclusive
  rating the worst window    47.9   45.0  exceeds

  Period                 Rated  Energy  Measured  Background  Rating  Limit  Finding
  night of 2026-06-12  1,740 s  100.0%      64.9        30.0    47.9   45.0  exceeds

  Without mixed readings  Rated  Measured  Rating
  night of 2026-06-12     900 s      48.0    47.9

  Worst window from        Rated  Mixed  Measured  Unmixed  Rating  Of the
  2026-06-12 23:15:00 BST  900 s    0 s      48.0     48.0    47.9  night of 2026-06-12

  Interruption from        Excluded  Reason
  2026-06-12 23:05:00 BST      60 s  siren

minute
  Measured 960 s: 900 s rated and 60 s excluded. Unmeasured gaps: 0 s.
  Levels are in dB, after a meter correction of 0.0.
  For 840 s of those rated, the level is from a reading that includes an interruption.

  Step                      Level  Limit  Finding
  average of decibels        58.0   45.0  exceeds
  time-weighted energy       67.7   45.0  exceeds
  excluding interruptions       -      -  inconclusive
  separating day and night      -      -  inconclusive
  allowing for background       -      -  inconclusive
  rating the worst window       -      -  inconclusive

  Period               Rated  Energy  Measured  Background  Rating  Limit  Finding
  night of 2026-06-12  900 s  100.0%      67.7        30.0       -   45.0  inconclusive (an interruption may be the cause)

  Without mixed readings  Rated  Measured  Rating
  night of 2026-06-12      60 s      48.0    47.9

  Worst window from        Rated  Mixed  Measured  Unmixed  Rating  Of the
  2026-06-12 23:00:00 BST  840 s  840 s      68.0        -       -  night of 2026-06-12

  Interruption from        Excluded  Reason
  2026-06-12 23:05:00 BST      60 s  siren

paused
  Measured 900 s: 600 s rated and 300 s excluded. Unmeasured gaps: 0 s.
  Levels are in dB, after a meter correction of 0.0.

  Step                      Level  Limit  Finding
  average of decibels        57.3   45.0  exceeds
  time-weighted energy       75.2   45.0  exceeds
  excluding interruptions    46.0   45.0  exceeds
  separating day and night   46.0   45.0  exceeds
  allowing for background    45.9   45.0  exceeds
  rating the worst window    45.9   45.0  exceeds

  Period               Rated  Energy  Measured  Background  Rating  Limit  Finding
  night of 2026-06-12  600 s  100.0%      46.0        30.0    45.9   45.0  exceeds

  Worst window from        Rated  Mixed  Measured  Unmixed  Rating  Of the
  2026-06-12 23:00:00 BST  600 s    0 s      46.0     46.0    45.9  night of 2026-06-12

  Interruption from        Excluded  Reason
  2026-06-12 23:05:00 BST     300 s  siren

curfew
  Measured 2,700 s: 2,700 s rated and 0 s excluded. Unmeasured gaps: 0 s.
  Levels are in dB, after a meter correction of 0.0.

  Step                      Level  Limit  Finding
  average of decibels        48.1   55.0  within
  time-weighted energy       51.5   55.0  within
  excluding interruptions    51.5   55.0  within
  separating day and night      -      -  inconclusive
  allowing for background       -      -  inconclusive
  rating the worst window       -      -  inconclusive

  Period                 Rated  Energy  Measured  Background  Rating  Limit  Finding
  day of 2026-06-12    1,500 s   85.3%      53.4        30.0    53.4   55.0  within
  night of 2026-06-12  1,200 s   14.7%      46.7        30.0       -   45.0  inconclusive (the day's sound may be the cause)

  Without mixed readings  Rated  Measured  Rating
  night of 2026-06-12     900 s      38.0    37.3

  Worst window from        Rated  Mixed  Measured  Unmixed  Rating  Of the
  2026-06-12 22:00:00 BST  900 s  300 s      47.8     38.0       -  night of 2026-06-12
