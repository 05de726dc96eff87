Visit       Earlier  Now      Relied on averaging  Changed by
same-limit  exceeds  exceeds  no                   -

Of 1 earlier finding, 0 changed, and 0 relied on averaging decibels directly.

same-limit
  Measured 900 s: 900 s rated and 0 s excluded. Unmeasured gaps: 0 s.
  Levels are in dB, after a meter correction of 0.0.

  Step                      Level  Limit  Finding
  average of decibels        50.0   45.0  exceeds
  time-weighted energy       50.0   45.0  exceeds
  excluding interruptions    50.0   45.0  exceeds
  separating day and night   50.0   45.0  exceeds
  allowing for background    50.0   45.0  exceeds

  Period               Rated  Energy  Measured  Background  Rating  Limit  Finding
  day of 2026-06-12    600 s   66.7%      50.0        30.0    50.0   45.0  exceeds
  night of 2026-06-12  300 s   33.3%      50.0        30.0    50.0   45.0  exceeds
