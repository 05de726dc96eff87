Visit  Earlier  Now      Relied on averaging  Changed by
club   within   exceeds  yes                  adding the penalty

Of 1 earlier finding, 1 changed, and 1 relied on averaging decibels directly.

club
  Measured 3,600 s: 2,980 s rated and 620 s excluded. Unmeasured gaps: 21,000 s.
  Levels are in dB, after a meter correction of 0.0.
  Ratings include a penalty of 3.0 dB.
  For 280 s of those rated, the level is from a reading that includes an interruption.
  In the day of 2026-03-08, every measured second was excluded.

  Step                      Level  Limit  Finding
  average of decibels        57.4   60.0  within
  time-weighted energy       67.4   60.0  exceeds
  excluding interruptions    54.8   60.0  within
  separating day and night      -      -  inconclusive
  allowing for background       -      -  inconclusive
  rating the worst window       -      -  inconclusive
  adding the penalty         51.4   50.0  exceeds

  Period                 Rated  Energy  Measured  Background  Rating  Limit  Finding
  night of 2026-03-07  2,380 s   73.2%      54.4        38.0    51.4   50.0  exceeds
  day of 2026-03-07      600 s   26.8%      56.0        40.0    58.9   60.0  within

  Without mixed readings    Rated  Measured  Rating
  night of 2026-03-07     1,800 s      47.0    49.4

  Worst window from        Rated  Mixed  Measured  Unmixed  Rating  Of the
  2026-03-08 01:50:00 EST  900 s    0 s      48.8     48.8    51.4  night of 2026-03-07

  Spell from               Lasted  Level  Energy  Of the
  2026-03-08 03:06:20 EDT   220 s   62.0   53.4%  night of 2026-03-07
  2026-03-08 01:30:00 EST   300 s   56.0   18.3%  night of 2026-03-07
  2026-03-08 03:05:00 EDT    60 s   62.0   14.6%  night of 2026-03-07
  2026-03-08 01:20:00 EST   600 s   56.0  100.0%  day of 2026-03-07

  Interruption from        Excluded  Reason
  2026-03-08 03:06:00 EDT      20 s  a bus
  2026-03-08 08:55:00 EDT     600 s  roadworks
