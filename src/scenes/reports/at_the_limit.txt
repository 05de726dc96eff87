Visit  Earlier  Now           Relied on averaging  Changed by
equal  exceeds  inconclusive  no                   allowing for background
over   exceeds  exceeds       no                   -
hum    exceeds  exceeds       no                   -

Of 3 earlier findings, 1 changed, and 0 relied on averaging decibels directly.

equal
  Measured 1,810 s: 1,800 s rated and 10 s excluded. Unmeasured gaps: 0 s.
  Levels are in dB, after a meter correction of 0.0.
  For 900 s of those rated, the level is from a reading that includes an interruption.

  Step                      Level  Limit  Finding
  average of decibels        58.1   45.0  exceeds
  time-weighted energy       65.1   45.0  exceeds
  excluding interruptions    45.1   45.0  exceeds
  separating day and night   45.1   45.0  exceeds
  allowing for background       -      -  inconclusive

  Period                 Rated  Energy  Measured  Background  Rating  Limit  Finding
  night of 2026-06-12  1,800 s  100.0%      65.0        30.0       -   45.0  inconclusive (an interruption may be the cause)

  Without mixed readings  Rated  Measured  Rating
  night of 2026-06-12     900 s      48.1    48.0

  Interruption from        Excluded  Reason
  2026-06-12 23:01:40 BST      10 s  siren

over
  Measured 1,810 s: 1,800 s rated and 10 s excluded. Unmeasured gaps: 0 s.
  Levels are in dB, after a meter correction of 0.0.
  For 900 s of those rated, the level is from a reading that includes an interruption.

  Step                      Level  Limit  Finding
  average of decibels        58.1   45.0  exceeds
  time-weighted energy       65.1   45.0  exceeds
  excluding interruptions    45.2   45.0  exceeds
  separating day and night   45.2   45.0  exceeds
  allowing for background    45.1   45.0  exceeds

  Period                 Rated  Energy  Measured  Background  Rating  Limit  Finding
  night of 2026-06-12  1,800 s  100.0%      65.0        30.0    45.1   45.0  exceeds

  Without mixed readings  Rated  Measured  Rating
  night of 2026-06-12     900 s      48.2    48.1

  Interruption from        Excluded  Reason
  2026-06-12 23:01:40 BST      10 s  siren

hum
  Measured 1,810 s: 1,800 s rated and 10 s excluded. Unmeasured gaps: 0 s.
  Levels are in dB, after a meter correction of 0.0.
  Ratings include a penalty of 0.1 dB.
  For 900 s of those rated, the level is from a reading that includes an interruption.

  Step                      Level  Limit  Finding
  average of decibels        58.1   45.0  exceeds
  time-weighted energy       65.1   45.0  exceeds
  excluding interruptions    45.1   45.0  exceeds
  separating day and night   45.1   45.0  exceeds
  allowing for background       -      -  inconclusive
  adding the penalty         45.1   45.0  exceeds

  Period                 Rated  Energy  Measured  Background  Rating  Limit  Finding
  night of 2026-06-12  1,800 s  100.0%      65.0        30.0    45.1   45.0  exceeds

  Without mixed readings  Rated  Measured  Rating
  night of 2026-06-12     900 s      48.1    48.1

  Interruption from        Excluded  Reason
  2026-06-12 23:01:40 BST      10 s  siren
