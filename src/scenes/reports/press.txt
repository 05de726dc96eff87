Visit  Earlier  Now      Relied on averaging  Changed by
press  within   exceeds  yes                  adding the penalty

Of 1 earlier finding, 1 changed, and 1 relied on averaging decibels directly.

press
  Measured 3,120 s: 3,000 s rated and 120 s excluded. Unmeasured gaps: 0 s.
  Levels are in dB, after a meter correction of -3.0.
  Ratings include a penalty of 4.0 dB.

  Step                      Level  Limit  Finding
  average of decibels        51.3   55.0  within
  time-weighted energy       58.2   55.0  exceeds
  excluding interruptions    47.3   55.0  within
  separating day and night   42.0   45.0  within
  allowing for background    41.6   45.0  within
  adding the penalty         45.6   45.0  exceeds

  Period                 Rated  Energy  Measured  Background  Rating  Limit  Finding
  day of 2026-06-12    1,800 s   88.3%      49.0        38.0    52.6   55.0  within
  night of 2026-06-12  1,200 s   11.7%      42.0        31.0    45.6   45.0  exceeds

  Spell from                Lasted  Level  Energy  Of the
  2026-06-12 21:30:00 BST  1,800 s   49.0  100.0%  day of 2026-06-12
  2026-06-12 22:00:00 BST    600 s   42.0   50.0%  night of 2026-06-12
  2026-06-12 22:12:00 BST    600 s   42.0   50.0%  night of 2026-06-12

  Interruption from        Excluded  Reason
  2026-06-12 22:10:00 BST     120 s  a train
