Visit  Earlier  Now           Relied on averaging  Changed by
doubt  exceeds  inconclusive  no                   allowing for background
shown  exceeds  exceeds       no                   -

Of 2 earlier findings, 1 changed, and 0 relied on averaging decibels directly.

doubt
  Measured 4,500 s: 4,440 s rated and 60 s excluded. Unmeasured gaps: 0 s.
  Levels are in dB, after a meter correction of 0.0.
  For 240 s of those rated, the level is from a reading that includes an interruption.

  Step                      Level  Limit  Finding
  average of decibels        55.7   55.0  exceeds
  time-weighted energy       58.6   55.0  exceeds
  excluding interruptions       -      -  inconclusive
  separating day and night   47.9   45.0  exceeds
  allowing for background       -      -  inconclusive

  Period                 Rated  Energy  Measured  Background  Rating  Limit  Finding
  night of 2026-06-12  3,840 s   99.7%      58.4        40.0       -   45.0  inconclusive (an interruption may be the cause)
  day of 2026-06-12      600 s    0.3%      41.0        30.0    40.6   55.0  within

  Without mixed readings  Rated  Measured  Rating
  night of 2026-06-12     600 s      56.0    55.9

  Interruption from        Excluded  Reason
  2026-06-12 22:51:00 BST      60 s  a siren

shown
  Measured 4,500 s: 4,440 s rated and 60 s excluded. Unmeasured gaps: 0 s.
  Levels are in dB, after a meter correction of 0.0.
  For 240 s of those rated, the level is from a reading that includes an interruption.

  Step                      Level  Limit  Finding
  average of decibels        57.7   55.0  exceeds
  time-weighted energy       58.8   55.0  exceeds
  excluding interruptions       -      -  inconclusive
  separating day and night   47.9   45.0  exceeds
  allowing for background    47.8   45.0  exceeds

  Period                 Rated  Energy  Measured  Background  Rating  Limit  Finding
  night of 2026-06-12  3,840 s   98.9%      58.6        40.0    47.8   45.0  exceeds
  day of 2026-06-12      600 s    1.1%      47.0        30.0    46.9   55.0  within

  Without mixed readings  Rated  Measured  Rating
  night of 2026-06-12     600 s      56.0    55.9

  Interruption from        Excluded  Reason
  2026-06-12 22:51:00 BST      60 s  a siren
