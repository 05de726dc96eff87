Visit  Earlier  Now      Relied on averaging  Changed by
equal  within   within   no                   -
over   within   exceeds  no                   adding the penalty
zero   within   within   no                   -
none   within   within   no                   -

Of 4 earlier findings, 1 changed, and 0 relied on averaging decibels directly.

equal
  Measured 900 s: 900 s rated and 0 s excluded. Unmeasured gaps: 0 s.
  Levels are in dB, after a meter correction of 0.0.
  Ratings include a penalty of 2.5 dB.

  Step                      Level  Limit  Finding
  average of decibels        43.0   45.0  within
  time-weighted energy       43.0   45.0  within
  excluding interruptions    43.0   45.0  within
  separating day and night   43.0   45.0  within
  allowing for background    42.5   45.0  within
  adding the penalty         45.0   45.0  within

  Period               Rated  Energy  Measured  Background  Rating  Limit  Finding
  night of 2026-06-12  900 s  100.0%      43.0        33.0    45.0   45.0  within

over
  Measured 900 s: 900 s rated and 0 s excluded. Unmeasured gaps: 0 s.
  Levels are in dB, after a meter correction of 0.0.
  Ratings include a penalty of 2.6 dB.

  Step                      Level  Limit  Finding
  average of decibels        43.0   45.0  within
  time-weighted energy       43.0   45.0  within
  excluding interruptions    43.0   45.0  within
  separating day and night   43.0   45.0  within
  allowing for background    42.5   45.0  within
  adding the penalty         45.1   45.0  exceeds

  Period               Rated  Energy  Measured  Background  Rating  Limit  Finding
  night of 2026-06-12  900 s  100.0%      43.0        33.0    45.1   45.0  exceeds

zero
  Measured 900 s: 900 s rated and 0 s excluded. Unmeasured gaps: 0 s.
  Levels are in dB, after a meter correction of 0.0.

  Step                      Level  Limit  Finding
  average of decibels        43.0   45.0  within
  time-weighted energy       43.0   45.0  within
  excluding interruptions    43.0   45.0  within
  separating day and night   43.0   45.0  within
  allowing for background    42.5   45.0  within

  Period               Rated  Energy  Measured  Background  Rating  Limit  Finding
  night of 2026-06-12  900 s  100.0%      43.0        33.0    42.5   45.0  within

none
  Measured 900 s: 900 s rated and 0 s excluded. Unmeasured gaps: 0 s.
  Levels are in dB, after a meter correction of 0.0.

  Step                      Level  Limit  Finding
  average of decibels        43.0   45.0  within
  time-weighted energy       43.0   45.0  within
  excluding interruptions    43.0   45.0  within
  separating day and night   43.0   45.0  within
  allowing for background    42.5   45.0  within

  Period               Rated  Energy  Measured  Background  Rating  Limit  Finding
  night of 2026-06-12  900 s  100.0%      43.0        33.0    42.5   45.0  within
