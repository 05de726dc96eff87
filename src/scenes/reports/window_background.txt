Visit    Earlier  Now           Relied on averaging  Changed by
pump     within   exceeds       no                   rating the worst window
close    exceeds  inconclusive  no                   allowing for background
unknown  within   inconclusive  no                   allowing for background

Of 3 earlier findings, 3 changed, and 0 relied on averaging decibels directly.

pump
  Measured 29,700 s: 29,700 s rated and 0 s excluded. Unmeasured gaps: 0 s.
  Levels are in dB, after a meter correction of -3.0.

  Step                      Level  Limit  Finding
  average of decibels        43.3   45.0  within
  time-weighted energy       41.5   45.0  within
  excluding interruptions    41.5   45.0  within
  separating day and night   41.5   45.0  within
  allowing for background       -      -  inconclusive
  rating the worst window    47.3   45.0  exceeds

  Period                  Rated  Energy  Measured  Background  Rating  Limit  Finding
  night of 2026-06-12  29,700 s  100.0%      41.5        40.0    47.3   45.0  exceeds

  Worst window from        Rated  Mixed  Measured  Unmixed  Rating  Of the
  2026-06-13 02:00:00 BST  900 s    0 s      48.0     48.0    47.3  night of 2026-06-12

close
  Measured 1,800 s: 1,800 s rated and 0 s excluded. Unmeasured gaps: 0 s.
  Levels are in dB, after a meter correction of 0.0.

  Step                      Level  Limit  Finding
  average of decibels        49.5   45.0  exceeds
  time-weighted energy       49.5   45.0  exceeds
  excluding interruptions    49.5   45.0  exceeds
  separating day and night   49.5   45.0  exceeds
  allowing for background       -      -  inconclusive
  rating the worst window       -      -  inconclusive

  Period                 Rated  Energy  Measured  Background  Rating  Limit  Finding
  night of 2026-06-12  1,800 s  100.0%      49.5        47.0       -   45.0  inconclusive (too close to the background)

  Worst window from        Rated  Mixed  Measured  Unmixed  Rating  Of the
  2026-06-12 23:15:00 BST  900 s    0 s      49.9     49.9       -  night of 2026-06-12

unknown
  Measured 1,860 s: 1,860 s rated and 0 s excluded. Unmeasured gaps: 95,400 s.
  Levels are in dB, after a meter correction of 0.0.

  Step                      Level  Limit  Finding
  average of decibels        50.0   55.0  within
  time-weighted energy       50.0   55.0  within
  excluding interruptions    50.0   55.0  within
  separating day and night   50.0   45.0  exceeds
  allowing for background       -      -  inconclusive
  rating the worst window       -      -  inconclusive

  Period               Rated  Energy  Measured  Background  Rating  Limit  Finding
  day of 2026-06-12    900 s   48.4%      50.0        30.0    50.0   55.0  within
  night of 2026-06-12  900 s   48.4%      50.0           -       -   45.0  inconclusive (no background was measured)
  night of 2026-06-13   60 s    3.2%      50.0           -       -   45.0  inconclusive (too little was measured)

  Worst window from        Rated  Mixed  Measured  Unmixed  Rating  Of the
  2026-06-12 23:00:00 BST  900 s    0 s      50.0     50.0       -  night of 2026-06-12
