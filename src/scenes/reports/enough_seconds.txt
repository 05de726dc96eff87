Visit   Earlier  Now           Relied on averaging  Changed by
short   exceeds  inconclusive  no                   rating the worst window
gap     exceeds  exceeds       no                   -
sample  within   within        no                   -
stray   within   inconclusive  no                   rating the worst window
spot    within   within        no                   -

Of 5 earlier findings, 2 changed, and 0 relied on averaging decibels directly.

short
  Measured 599 s: 599 s rated and 0 s excluded. Unmeasured gaps: 0 s.
  Levels are in dB, after a meter correction of 0.0.

  Step                      Level  Limit  Finding
  average of decibels        60.0   45.0  exceeds
  time-weighted energy       60.0   45.0  exceeds
  excluding interruptions    60.0   45.0  exceeds
  separating day and night   60.0   45.0  exceeds
  allowing for background    60.0   45.0  exceeds
  rating the worst window       -      -  inconclusive

  Period               Rated  Energy  Measured  Background  Rating  Limit  Finding
  night of 2026-06-12  599 s  100.0%      60.0        30.0       -   45.0  inconclusive (too little was measured)

gap
  Measured 600 s: 600 s rated and 0 s excluded. Unmeasured gaps: 300 s.
  Levels are in dB, after a meter correction of 0.0.

  Step                      Level  Limit  Finding
  average of decibels        46.0   45.0  exceeds
  time-weighted energy       46.0   45.0  exceeds
  excluding interruptions    46.0   45.0  exceeds
  separating day and night   46.0   45.0  exceeds
  allowing for background    45.9   45.0  exceeds
  rating the worst window    45.9   45.0  exceeds

  Period               Rated  Energy  Measured  Background  Rating  Limit  Finding
  night of 2026-06-12  600 s  100.0%      46.0        30.0    45.9   45.0  exceeds

  Worst window from        Rated  Mixed  Measured  Unmixed  Rating  Of the
  2026-06-12 23:00:00 BST  600 s    0 s      46.0     46.0    45.9  night of 2026-06-12

sample
  Measured 1,800 s: 1,800 s rated and 0 s excluded. Unmeasured gaps: 9,900 s.
  Levels are in dB, after a meter correction of 0.0.

  Step                      Level  Limit  Finding
  average of decibels        40.0   45.0  within
  time-weighted energy       42.3   45.0  within
  excluding interruptions    42.3   45.0  within
  separating day and night   42.3   45.0  within
  allowing for background    42.0   45.0  within
  rating the worst window    44.3   45.0  within

  Period                 Rated  Energy  Measured  Background  Rating  Limit  Finding
  night of 2026-06-12  1,800 s  100.0%      42.3        30.0    44.3   45.0  within

  Worst window from        Rated  Mixed  Measured  Unmixed  Rating  Of the
  2026-06-12 23:00:00 BST  900 s    0 s      44.5     44.5    44.3  night of 2026-06-12

stray
  Measured 1,020 s: 1,020 s rated and 0 s excluded. Unmeasured gaps: 9,900 s.
  Levels are in dB, after a meter correction of 0.0.

  Step                      Level  Limit  Finding
  average of decibels        42.6   45.0  within
  time-weighted energy       41.0   45.0  within
  excluding interruptions    41.0   45.0  within
  separating day and night   41.0   45.0  within
  allowing for background    40.6   45.0  within
  rating the worst window       -      -  inconclusive

  Period                 Rated  Energy  Measured  Background  Rating  Limit  Finding
  night of 2026-06-12  1,020 s  100.0%      41.0        30.0       -   45.0  inconclusive (too little was measured)

  Worst window from        Rated  Mixed  Measured  Unmixed  Rating  Of the
  2026-06-12 23:00:00 BST  900 s    0 s      40.0     40.0    39.5  night of 2026-06-12

spot
  Measured 1,020 s: 1,020 s rated and 0 s excluded. Unmeasured gaps: 9,900 s.
  Levels are in dB, after a meter correction of 0.0.

  Step                      Level  Limit  Finding
  average of decibels        42.5   45.0  within
  time-weighted energy       41.0   45.0  within
  excluding interruptions    41.0   45.0  within
  separating day and night   41.0   45.0  within
  allowing for background    40.6   45.0  within
  rating the worst window    39.5   45.0  within

  Period                 Rated  Energy  Measured  Background  Rating  Limit  Finding
  night of 2026-06-12  1,020 s  100.0%      41.0        30.0    39.5   45.0  within

  Worst window from        Rated  Mixed  Measured  Unmixed  Rating  Of the
  2026-06-12 23:00:00 BST  900 s    0 s      40.0     40.0    39.5  night of 2026-06-12
