Visit   Earlier  Now           Relied on averaging  Changed by
enough  exceeds  exceeds       no                   -
short   exceeds  inconclusive  no                   excluding interruptions

Of 2 earlier findings, 1 changed, and 0 relied on averaging decibels directly.

enough
  Measured 900 s: 899 s rated and 1 s excluded. Unmeasured gaps: 0 s.
  Levels are in dB, after a meter correction of 0.0.
  For 809 s of those rated, the level is from a reading that includes an interruption.

  Step                      Level  Limit  Finding
  average of decibels        60.1   45.0  exceeds
  time-weighted energy       64.6   45.0  exceeds
  excluding interruptions    45.1   45.0  exceeds
  separating day and night   45.1   45.0  exceeds
  allowing for background    45.1   45.0  exceeds
  rating the worst window    45.1   45.0  exceeds

  Period               Rated  Energy  Measured  Background  Rating  Limit  Finding
  night of 2026-06-12  899 s  100.0%      64.6        30.0    45.1   45.0  exceeds

  Without mixed readings  Rated  Measured  Rating
  night of 2026-06-12      90 s      55.1    55.1

  Worst window from        Rated  Mixed  Measured  Unmixed  Rating  Of the
  2026-06-12 23:00:00 BST  899 s  809 s      64.6     55.1    45.1  night of 2026-06-12

  Interruption from        Excluded  Reason
  2026-06-12 23:01:40 BST       1 s  siren

short
  Measured 900 s: 899 s rated and 1 s excluded. Unmeasured gaps: 0 s.
  Levels are in dB, after a meter correction of 0.0.
  For 809 s of those rated, the level is from a reading that includes an interruption.

  Step                      Level  Limit  Finding
  average of decibels        60.0   45.0  exceeds
  time-weighted energy       64.6   45.0  exceeds
  excluding interruptions       -      -  inconclusive
  separating day and night      -      -  inconclusive
  allowing for background       -      -  inconclusive
  rating the worst window       -      -  inconclusive

  Period               Rated  Energy  Measured  Background  Rating  Limit  Finding
  night of 2026-06-12  899 s  100.0%      64.6        30.0       -   45.0  inconclusive (an interruption may be the cause)

  Without mixed readings  Rated  Measured  Rating
  night of 2026-06-12      90 s      55.0    55.0

  Worst window from        Rated  Mixed  Measured  Unmixed  Rating  Of the
  2026-06-12 23:00:00 BST  899 s  809 s      64.6     55.0       -  night of 2026-06-12

  Interruption from        Excluded  Reason
  2026-06-12 23:01:40 BST       1 s  siren
