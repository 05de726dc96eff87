Visit  Earlier  Now      Relied on averaging  Changed by
dog    exceeds  exceeds  no                   -

Of 1 earlier finding, 0 changed, and 0 relied on averaging decibels directly.

dog
  Measured 1,334 s: 1,334 s rated and 0 s excluded. Unmeasured gaps: 0 s.
  Levels are in dB, after a meter correction of 0.0.

  Step                      Level  Limit  Finding
  average of decibels        50.6   45.0  exceeds
  time-weighted energy       50.7   45.0  exceeds
  excluding interruptions    50.7   45.0  exceeds
  separating day and night   50.7   45.0  exceeds
  allowing for background    50.7   45.0  exceeds

  Period                 Rated  Energy  Measured  Background  Rating  Limit  Finding
  night of 2026-06-12  1,334 s  100.0%      50.7        30.0    50.7   45.0  exceeds

  Spell from               Lasted  Level  Energy  Of the
  2026-06-12 23:10:00 BST    69 s   61.6   64.6%  night of 2026-06-12
  2026-06-12 23:12:09 BST     5 s   70.0   32.2%  night of 2026-06-12
