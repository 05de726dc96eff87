Visit  Earlier  Now      Relied on averaging  Changed by
tie    exceeds  exceeds  no                   -

Of 1 earlier finding, 0 changed, and 0 relied on averaging decibels directly.

tie
  Measured 600 s: 600 s rated and 0 s excluded. Unmeasured gaps: 300 s.
  Levels are in dB, after a meter correction of 0.0.

  Step                      Level  Limit  Finding
  average of decibels        50.2   45.0  exceeds
  time-weighted energy       50.2   45.0  exceeds
  excluding interruptions    50.2   45.0  exceeds
  separating day and night   50.2   45.0  exceeds
  allowing for background    50.2   45.0  exceeds

  Period               Rated  Energy  Measured  Background  Rating  Limit  Finding
  night of 2026-06-12  600 s  100.0%      50.2        30.0    50.2   45.0  exceeds

  Spell from               Lasted  Level  Energy  Of the
  2026-06-12 23:00:00 BST   300 s   50.2   50.0%  night of 2026-06-12
  2026-06-12 23:10:00 BST   300 s   50.2   50.0%  night of 2026-06-12
