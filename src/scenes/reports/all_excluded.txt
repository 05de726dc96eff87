Visit       Earlier  Now           Relied on averaging  Changed by
quiet       exceeds  inconclusive  no                   separating day and night
loud        exceeds  exceeds       no                   -
none        exceeds  inconclusive  no                   excluding interruptions
unmeasured  within   within        no                   -

Of 4 earlier findings, 2 changed, and 0 relied on averaging decibels directly.

quiet
  Measured 1,800 s: 900 s rated and 900 s excluded. Unmeasured gaps: 0 s.
  Levels are in dB, after a meter correction of 0.0.
  In the night of 2026-06-12, every measured second was excluded.

  Step                      Level  Limit  Finding
  average of decibels        60.0   55.0  exceeds
  time-weighted energy       67.0   55.0  exceeds
  excluding interruptions    50.0   55.0  within
  separating day and night      -      -  inconclusive
  allowing for background       -      -  inconclusive

  Period             Rated  Energy  Measured  Background  Rating  Limit  Finding
  day of 2026-06-12  900 s  100.0%      50.0        30.0    50.0   55.0  within

  Interruption from        Excluded  Reason
  2026-06-12 22:00:00 BST     900 s  siren

loud
  Measured 1,800 s: 900 s rated and 900 s excluded. Unmeasured gaps: 0 s.
  Levels are in dB, after a meter correction of 0.0.
  In the night of 2026-06-12, every measured second was excluded.

  Step                      Level  Limit  Finding
  average of decibels        65.0   55.0  exceeds
  time-weighted energy       67.4   55.0  exceeds
  excluding interruptions    60.0   55.0  exceeds
  separating day and night   60.0   55.0  exceeds
  allowing for background    60.0   55.0  exceeds

  Period             Rated  Energy  Measured  Background  Rating  Limit  Finding
  day of 2026-06-12  900 s  100.0%      60.0        30.0    60.0   55.0  exceeds

  Interruption from        Excluded  Reason
  2026-06-12 22:00:00 BST     900 s  siren

none
  Measured 1,800 s: 0 s rated and 1,800 s excluded. Unmeasured gaps: 0 s.
  Levels are in dB, after a meter correction of 0.0.
  In the day of 2026-06-12, every measured second was excluded.
  In the night of 2026-06-12, every measured second was excluded.

  Step                      Level  Limit  Finding
  average of decibels        60.0   55.0  exceeds
  time-weighted energy       67.0   55.0  exceeds
  excluding interruptions       -      -  inconclusive
  separating day and night      -      -  inconclusive
  allowing for background       -      -  inconclusive

  Interruption from        Excluded  Reason
  2026-06-12 21:45:00 BST   1,800 s  siren

unmeasured
  Measured 900 s: 900 s rated and 0 s excluded. Unmeasured gaps: 0 s.
  Levels are in dB, after a meter correction of 0.0.

  Step                      Level  Limit  Finding
  average of decibels        50.0   55.0  within
  time-weighted energy       50.0   55.0  within
  excluding interruptions    50.0   55.0  within
  separating day and night   50.0   55.0  within
  allowing for background    50.0   55.0  within

  Period             Rated  Energy  Measured  Background  Rating  Limit  Finding
  day of 2026-06-12  900 s  100.0%      50.0        30.0    50.0   55.0  within

  Interruption from        Excluded  Reason
  2026-06-12 22:00:00 BST       0 s  siren
