Visit         Earlier  Now           Relied on averaging  Changed by
night-market  exceeds  inconclusive  no                   separating day and night

Of 1 earlier finding, 1 changed, and 0 relied on averaging decibels directly.

night-market
  Measured 2,700 s: 2,700 s rated and 0 s excluded. Unmeasured gaps: 0 s.
  Levels are in dB, after a meter correction of 0.0.

  Step                      Level  Limit  Finding
  average of decibels        45.5   45.0  exceeds
  time-weighted energy       51.3   45.0  exceeds
  excluding interruptions    51.3   45.0  exceeds
  separating day and night      -      -  inconclusive
  allowing for background       -      -  inconclusive

  Period                 Rated  Energy  Measured  Background  Rating  Limit  Finding
  night of 2026-06-12  1,200 s   65.6%      53.0        30.0    53.0   55.0  within
  day of 2026-06-12    1,500 s   34.4%      49.2        30.0       -   45.0  inconclusive (the night's sound may be the cause)

  Without mixed readings  Rated  Measured  Rating
  day of 2026-06-12       900 s      38.0    37.3
