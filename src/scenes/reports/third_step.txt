Visit     Earlier  Now           Relied on averaging  Changed by
question  within   inconclusive  yes                  excluding interruptions

Of 1 earlier finding, 1 changed, and 1 relied on averaging decibels directly.

question
  Measured 4,200 s: 4,140 s rated and 60 s excluded. Unmeasured gaps: 0 s.
  Levels are in dB, after a meter correction of 0.0.
  For 240 s of those rated, the level is from a reading that includes an interruption.

  Step                      Level  Limit  Finding
  average of decibels        52.3   55.0  within
  time-weighted energy       58.6   55.0  exceeds
  excluding interruptions       -      -  inconclusive
  separating day and night      -      -  inconclusive
  allowing for background       -      -  inconclusive

  Period                 Rated  Energy  Measured  Background  Rating  Limit  Finding
  night of 2026-06-12  3,540 s   99.8%      58.4        30.0       -   45.0  inconclusive (an interruption may be the cause)
  day of 2026-06-12      600 s    0.2%      38.0        30.0    37.3   55.0  within

  Without mixed readings  Rated  Measured  Rating
  night of 2026-06-12     300 s      49.0    48.9

  Interruption from        Excluded  Reason
  2026-06-12 22:51:00 BST      60 s  siren
