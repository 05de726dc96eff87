Visit  Earlier  Now      Relied on averaging  Changed by
fan    within   exceeds  no                   adding the penalty
plain  within   within   no                   -

Of 2 earlier findings, 1 changed, and 0 relied on averaging decibels directly.

fan
  Measured 7,200 s: 7,200 s rated and 0 s excluded. Unmeasured gaps: 0 s.
  Levels are in dB, after a meter correction of 0.0.
  Ratings include a penalty of 5.0 dB.

  Step                      Level  Limit  Finding
  average of decibels        38.0   45.0  within
  time-weighted energy       37.4   45.0  within
  excluding interruptions    37.4   45.0  within
  separating day and night   37.4   45.0  within
  allowing for background    36.5   45.0  within
  rating the worst window    41.7   45.0  within
  adding the penalty         46.7   45.0  exceeds

  Period                 Rated  Energy  Measured  Background  Rating  Limit  Finding
  night of 2026-06-12  7,200 s  100.0%      37.4        30.0    46.7   45.0  exceeds

  Worst window from        Rated  Mixed  Measured  Unmixed  Rating  Of the
  2026-06-12 23:00:00 BST  900 s    0 s      42.0     42.0    46.7  night of 2026-06-12

plain
  Measured 7,200 s: 7,200 s rated and 0 s excluded. Unmeasured gaps: 0 s.
  Levels are in dB, after a meter correction of 0.0.

  Step                      Level  Limit  Finding
  average of decibels        38.0   45.0  within
  time-weighted energy       37.4   45.0  within
  excluding interruptions    37.4   45.0  within
  separating day and night   37.4   45.0  within
  allowing for background    36.5   45.0  within
  rating the worst window    41.7   45.0  within

  Period                 Rated  Energy  Measured  Background  Rating  Limit  Finding
  night of 2026-06-12  7,200 s  100.0%      37.4        30.0    41.7   45.0  within

  Worst window from        Rated  Mixed  Measured  Unmixed  Rating  Of the
  2026-06-12 23:00:00 BST  900 s    0 s      42.0     42.0    41.7  night of 2026-06-12
