Visit   Earlier  Now           Relied on averaging  Changed by
clean   within   within        no                   -
siren   exceeds  inconclusive  no                   excluding interruptions
curfew  within   inconclusive  no                   separating day and night

Of 3 earlier findings, 2 changed, and 0 relied on averaging decibels directly.

clean
  Measured 3,600 s: 3,600 s rated and 0 s excluded. Unmeasured gaps: 0 s.
  Levels are in dB, after a meter correction of 0.0.

  Step                      Level  Limit  Finding
  average of decibels        42.0   45.0  within
  time-weighted energy       42.7   45.0  within
  excluding interruptions    42.7   45.0  within
  separating day and night   42.7   45.0  within
  allowing for background    42.5   45.0  within

  Period                 Rated  Energy  Measured  Background  Rating  Limit  Finding
  night of 2026-06-12  3,600 s  100.0%      42.7        30.0    42.5   45.0  within

siren
  Measured 3,600 s: 3,590 s rated and 10 s excluded. Unmeasured gaps: 0 s.
  Levels are in dB, after a meter correction of 0.0.
  For 2,690 s of those rated, the level is from a reading that includes an interruption.

  Step                      Level  Limit  Finding
  average of decibels        54.4   45.0  exceeds
  time-weighted energy       59.5   45.0  exceeds
  excluding interruptions       -      -  inconclusive
  separating day and night      -      -  inconclusive
  allowing for background       -      -  inconclusive

  Period                 Rated  Energy  Measured  Background  Rating  Limit  Finding
  night of 2026-06-12  3,590 s  100.0%      59.5        30.0       -   45.0  inconclusive (an interruption may be the cause)

  Without mixed readings  Rated  Measured  Rating
  night of 2026-06-12     900 s      48.0    47.9

  Interruption from        Excluded  Reason
  2026-06-12 23:01:40 BST      10 s  siren

curfew
  Measured 2,700 s: 2,700 s rated and 0 s excluded. Unmeasured gaps: 0 s.
  Levels are in dB, after a meter correction of 0.0.

  Step                      Level  Limit  Finding
  average of decibels        49.8   55.0  within
  time-weighted energy       49.5   55.0  within
  excluding interruptions    49.5   55.0  within
  separating day and night      -      -  inconclusive
  allowing for background       -      -  inconclusive

  Period                 Rated  Energy  Measured  Background  Rating  Limit  Finding
  night of 2026-06-12  1,800 s   66.8%      49.5        30.0       -   45.0  inconclusive (the day's sound may be the cause)
  day of 2026-06-12      900 s   33.2%      49.5        30.0    49.5   55.0  within

  Without mixed readings  Rated  Measured  Rating
  night of 2026-06-12      60 s      50.0    50.0
