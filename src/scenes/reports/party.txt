Visit  Earlier  Now      Relied on averaging  Changed by
party  within   exceeds  no                   rating the worst window

Of 1 earlier finding, 1 changed, and 0 relied on averaging decibels directly.

party
  Measured 32,400 s: 32,400 s rated and 0 s excluded. Unmeasured gaps: 0 s.
  Levels are in dB, after a meter correction of 0.0.

  Step                      Level  Limit  Finding
  average of decibels        41.3   45.0  within
  time-weighted energy       43.3   45.0  within
  excluding interruptions    43.3   45.0  within
  separating day and night   43.3   45.0  within
  allowing for background    43.1   45.0  within
  rating the worst window    52.0   45.0  exceeds

  Period                  Rated  Energy  Measured  Background  Rating  Limit  Finding
  night of 2026-06-12  32,400 s  100.0%      43.3        30.0    52.0   45.0  exceeds

  Worst window from        Rated  Mixed  Measured  Unmixed  Rating  Of the
  2026-06-12 23:07:17 BST  900 s    0 s      52.0     52.0    52.0  night of 2026-06-12

  Spell from                 Lasted  Level  Energy  Of the
  2026-06-12 23:07:17 BST   3,600 s   52.0   83.3%  night of 2026-06-12
  2026-06-13 00:07:17 BST  24,763 s   36.0   14.4%  night of 2026-06-12
  2026-06-12 22:00:00 BST   4,037 s   36.0    2.3%  night of 2026-06-12
