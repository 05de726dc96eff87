Visit  Earlier  Now      Relied on averaging  Changed by
hum    within   exceeds  no                   adding the penalty

Of 1 earlier finding, 1 changed, and 0 relied on averaging decibels directly.

hum: A heat pump
  Measured 900 s: 900 s rated and 0 s excluded. Unmeasured gaps: 0 s.
  Levels are in dB, after a meter correction of 0.0.
  Ratings include a penalty of 5.0 dB.

  Step                      Level  Limit  Finding
  average of decibels        43.0   45.0  within
  time-weighted energy       43.0   45.0  within
  excluding interruptions    43.0   45.0  within
  separating day and night   43.0   45.0  within
  allowing for background    42.5   45.0  within
  adding the penalty         47.5   45.0  exceeds

  Period               Rated  Energy  Measured  Background  Rating  Limit  Finding
  night of 2026-06-12  900 s  100.0%      43.0        33.0    47.5   45.0  exceeds

  Spell from               Lasted  Level  Energy  Of the
  2026-06-12 23:00:00 BST   900 s   43.0  100.0%  night of 2026-06-12
