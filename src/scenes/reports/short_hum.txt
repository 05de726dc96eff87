Visit  Earlier  Now           Relied on averaging  Changed by
hum    within   inconclusive  no                   adding the penalty
equal  within   within        no                   -
over   within   inconclusive  no                   adding the penalty

Of 3 earlier findings, 2 changed, and 0 relied on averaging decibels directly.

hum
  Measured 1,499 s: 1,499 s rated and 0 s excluded. Unmeasured gaps: 2,100 s.
  Levels are in dB, after a meter correction of 0.0.
  Ratings include a penalty of 6.0 dB.

  Step                      Level  Limit  Finding
  average of decibels        40.5   45.0  within
  time-weighted energy       41.8   45.0  within
  excluding interruptions    41.8   45.0  within
  separating day and night   41.8   45.0  within
  allowing for background    41.5   45.0  within
  rating the worst window    34.7   45.0  within
  adding the penalty            -      -  inconclusive

  Period                 Rated  Energy  Measured  Background  Rating  Limit  Finding
  night of 2026-06-12  1,499 s  100.0%      41.8        30.0       -   45.0  inconclusive (too little was measured)

  Worst window from        Rated  Mixed  Measured  Unmixed  Rating  Of the
  2026-06-12 23:00:00 BST  900 s    0 s      36.0     36.0    40.7  night of 2026-06-12

equal
  Measured 1,499 s: 1,499 s rated and 0 s excluded. Unmeasured gaps: 2,100 s.
  Levels are in dB, after a meter correction of 0.0.
  Ratings include a penalty of 6.0 dB.

  Step                      Level  Limit  Finding
  average of decibels        37.5   45.0  within
  time-weighted energy       37.5   45.0  within
  excluding interruptions    37.5   45.0  within
  separating day and night   37.5   45.0  within
  allowing for background    36.6   45.0  within
  rating the worst window    34.7   45.0  within
  adding the penalty         40.7   45.0  within

  Period                 Rated  Energy  Measured  Background  Rating  Limit  Finding
  night of 2026-06-12  1,499 s  100.0%      37.5        30.0    40.7   45.0  within

  Worst window from        Rated  Mixed  Measured  Unmixed  Rating  Of the
  2026-06-12 23:00:00 BST  900 s    0 s      36.0     36.0    40.7  night of 2026-06-12

over
  Measured 1,499 s: 1,499 s rated and 0 s excluded. Unmeasured gaps: 2,100 s.
  Levels are in dB, after a meter correction of 0.0.
  Ratings include a penalty of 6.0 dB.

  Step                      Level  Limit  Finding
  average of decibels        37.6   45.0  within
  time-weighted energy       37.5   45.0  within
  excluding interruptions    37.5   45.0  within
  separating day and night   37.5   45.0  within
  allowing for background    36.6   45.0  within
  rating the worst window    34.7   45.0  within
  adding the penalty            -      -  inconclusive

  Period                 Rated  Energy  Measured  Background  Rating  Limit  Finding
  night of 2026-06-12  1,499 s  100.0%      37.5        30.0       -   45.0  inconclusive (too little was measured)

  Worst window from        Rated  Mixed  Measured  Unmixed  Rating  Of the
  2026-06-12 23:00:00 BST  900 s    0 s      36.0     36.0    40.7  night of 2026-06-12
