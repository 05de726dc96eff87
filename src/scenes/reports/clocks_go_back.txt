Visit   Earlier  Now      Relied on averaging  Changed by
clocks  within   exceeds  no                   rating the worst window

Of 1 earlier finding, 1 changed, and 0 relied on averaging decibels directly.

clocks
  Measured 9,900 s: 9,900 s rated and 0 s excluded. Unmeasured gaps: 91,800 s.
  Levels are in dB, after a meter correction of 0.0.

  Step                      Level  Limit  Finding
  average of decibels        44.7   45.0  within
  time-weighted energy       43.7   45.0  within
  excluding interruptions    43.7   45.0  within
  separating day and night   44.2   45.0  within
  allowing for background    44.0   45.0  within
  rating the worst window    50.2   45.0  exceeds

  Period                 Rated  Energy  Measured  Background  Rating  Limit  Finding
  night of 2026-10-24  8,100 s   92.2%      44.2        30.0    50.2   45.0  exceeds
  night of 2026-10-23  1,800 s    7.8%      40.0        30.0    39.5   45.0  within

  Worst window from        Rated  Mixed  Measured  Unmixed  Rating  Of the
  2026-10-25 01:55:00 BST  900 s    0 s      50.2     50.2    50.2  night of 2026-10-24
  2026-10-23 23:00:00 BST  900 s    0 s      40.0     40.0    39.5  night of 2026-10-23
