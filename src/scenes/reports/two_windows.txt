Visit    Earlier  Now      Relied on averaging  Changed by
terrace  within   exceeds  no                   rating the worst window
ends     exceeds  within   no                   rating the worst window

Of 2 earlier findings, 2 changed, and 0 relied on averaging decibels directly.

terrace
  Measured 18,000 s: 18,000 s rated and 0 s excluded. Unmeasured gaps: 0 s.
  Levels are in dB, after a meter correction of 0.0.

  Step                      Level  Limit  Finding
  average of decibels        46.8   55.0  within
  time-weighted energy       50.9   55.0  within
  excluding interruptions    50.9   55.0  within
  separating day and night   51.8   55.0  within
  allowing for background    51.8   55.0  within
  rating the worst window    57.1   55.0  exceeds

  Period                  Rated  Energy  Measured  Background  Rating  Limit  Finding
  day of 2026-06-12    14,400 s   98.4%      51.8        30.0    57.1   55.0  exceeds
  night of 2026-06-12   3,600 s    1.6%      40.0        30.0    44.3   45.0  within

  Worst window from          Rated  Mixed  Measured  Unmixed  Rating  Of the
  2026-06-12 21:00:00 BST  3,600 s    0 s      57.1     57.1    57.1  day of 2026-06-12
  2026-06-12 22:00:00 BST    900 s    0 s      44.5     44.5    44.3  night of 2026-06-12

ends
  Measured 1,200 s: 1,200 s rated and 0 s excluded. Unmeasured gaps: 0 s.
  Levels are in dB, after a meter correction of 0.0.

  Step                      Level  Limit  Finding
  average of decibels        47.3   45.0  exceeds
  time-weighted energy       46.3   45.0  exceeds
  excluding interruptions    46.3   45.0  exceeds
  separating day and night   46.3   45.0  exceeds
  allowing for background    46.2   45.0  exceeds
  rating the worst window    44.7   45.0  within

  Period                 Rated  Energy  Measured  Background  Rating  Limit  Finding
  night of 2026-06-12  1,200 s  100.0%      46.3        30.0    44.7   45.0  within

  Worst window from        Rated  Mixed  Measured  Unmixed  Rating  Of the
  2026-06-12 23:00:00 BST  900 s    0 s      44.8     44.8    44.7  night of 2026-06-12
