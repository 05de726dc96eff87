Visit      Earlier  Now      Relied on averaging  Changed by
loud       exceeds  exceeds  no                   -
played-on  within   exceeds  no                   separating day and night

Of 2 earlier findings, 1 changed, and 0 relied on averaging decibels directly.

loud
  Measured 7,200 s: 7,200 s rated and 0 s excluded. Unmeasured gaps: 0 s.
  Levels are in dB, after a meter correction of 0.0.

  Step                      Level  Limit  Finding
  average of decibels        70.0   55.0  exceeds
  time-weighted energy       70.0   55.0  exceeds
  excluding interruptions    70.0   55.0  exceeds
  separating day and night   70.0   55.0  exceeds
  allowing for background    70.0   55.0  exceeds

  Period                 Rated  Energy  Measured  Background  Rating  Limit  Finding
  day of 2026-06-12    3,600 s   50.0%      70.0        30.0    70.0   55.0  exceeds
  night of 2026-06-12  3,600 s   50.0%      70.0        30.0       -   45.0  inconclusive (the day's sound may be the cause)

  Without mixed readings  Rated  Measured  Rating
  night of 2026-06-12       0 s         -       -

played-on
  Measured 1,800 s: 1,800 s rated and 0 s excluded. Unmeasured gaps: 0 s.
  Levels are in dB, after a meter correction of 0.0.

  Step                      Level  Limit  Finding
  average of decibels        51.5   55.0  within
  time-weighted energy       52.2   55.0  within
  excluding interruptions    52.2   55.0  within
  separating day and night   47.8   45.0  exceeds
  allowing for background    47.7   45.0  exceeds

  Period                 Rated  Energy  Measured  Background  Rating  Limit  Finding
  day of 2026-06-12      600 s   50.6%      54.0        30.0    54.0   55.0  within
  night of 2026-06-12  1,200 s   49.4%      50.9        30.0    47.7   45.0  exceeds

  Without mixed readings  Rated  Measured  Rating
  night of 2026-06-12     900 s      49.0    48.9
