Visit  Earlier  Now           Relied on averaging  Changed by
both   within   inconclusive  yes                  excluding interruptions

Of 1 earlier finding, 1 changed, and 1 relied on averaging decibels directly.

both
  Measured 1,800 s: 1,740 s rated and 60 s excluded. Unmeasured gaps: 0 s.
  Levels are in dB, after a meter correction of 0.0.
  For 240 s of those rated, the level is from a reading that includes an interruption.

  Step                      Level  Limit  Finding
  average of decibels        50.3   55.0  within
  time-weighted energy       58.8   55.0  exceeds
  excluding interruptions       -      -  inconclusive
  separating day and night      -      -  inconclusive
  allowing for background       -      -  inconclusive

  Period                 Rated  Energy  Measured  Background  Rating  Limit  Finding
  night of 2026-06-12  1,140 s   89.5%      59.5        30.0       -   45.0  inconclusive (an interruption may be the cause)
  day of 2026-06-12      600 s   10.5%      53.0        30.0    53.0   55.0  within

  Without mixed readings  Rated  Measured  Rating
  night of 2026-06-12     600 s      32.0       -

  Interruption from        Excluded  Reason
  2026-06-12 22:06:00 BST      60 s  siren
