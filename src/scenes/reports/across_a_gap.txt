Visit  Earlier  Now      Relied on averaging  Changed by
alone  exceeds  within   yes                  time-weighted energy
gap    within   exceeds  no                   rating the worst window

Of 2 earlier findings, 2 changed, and 1 relied on averaging decibels directly.

alone
  Measured 900 s: 900 s rated and 0 s excluded. Unmeasured gaps: 0 s.
  Levels are in dB, after a meter correction of 0.0.

  Step                      Level  Limit  Finding
  average of decibels        46.0   45.0  exceeds
  time-weighted energy       44.8   45.0  within
  excluding interruptions    44.8   45.0  within
  separating day and night   44.8   45.0  within
  allowing for background    44.7   45.0  within
  rating the worst window    44.7   45.0  within

  Period               Rated  Energy  Measured  Background  Rating  Limit  Finding
  night of 2026-06-12  900 s  100.0%      44.8        30.0    44.7   45.0  within

  Worst window from        Rated  Mixed  Measured  Unmixed  Rating  Of the
  2026-06-12 23:00:00 BST  900 s    0 s      44.8     44.8    44.7  night of 2026-06-12

gap
  Measured 1,800 s: 1,800 s rated and 0 s excluded. Unmeasured gaps: 300 s.
  Levels are in dB, after a meter correction of 0.0.

  Step                      Level  Limit  Finding
  average of decibels        42.7   45.0  within
  time-weighted energy       42.3   45.0  within
  excluding interruptions    42.3   45.0  within
  separating day and night   42.3   45.0  within
  allowing for background    42.0   45.0  within
  rating the worst window    46.3   45.0  exceeds

  Period                 Rated  Energy  Measured  Background  Rating  Limit  Finding
  night of 2026-06-12  1,800 s  100.0%      42.3        30.0    46.3   45.0  exceeds

  Worst window from        Rated  Mixed  Measured  Unmixed  Rating  Of the
  2026-06-12 23:05:01 BST  600 s    0 s      46.4     46.4    46.3  night of 2026-06-12
