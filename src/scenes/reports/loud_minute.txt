Visit  Earlier  Now      Relied on averaging  Changed by
loud   exceeds  exceeds  no                   -

Of 1 earlier finding, 0 changed, and 0 relied on averaging decibels directly.

loud
  Measured 3,600 s: 3,590 s rated and 10 s excluded. Unmeasured gaps: 0 s.
  Levels are in dB, after a meter correction of 0.0.
  For 3,530 s of those rated, the level is from a reading that includes an interruption.

  Step                      Level  Limit  Finding
  average of decibels        64.8   45.0  exceeds
  time-weighted energy       60.2   45.0  exceeds
  excluding interruptions    52.2   45.0  exceeds
  separating day and night   52.2   45.0  exceeds
  allowing for background    52.2   45.0  exceeds

  Period                 Rated  Energy  Measured  Background  Rating  Limit  Finding
  night of 2026-06-12  3,590 s  100.0%      60.2        30.0    52.2   45.0  exceeds

  Without mixed readings  Rated  Measured  Rating
  night of 2026-06-12      60 s      70.0    70.0

  Spell from                Lasted  Level  Energy  Of the
  2026-06-12 23:01:50 BST  3,430 s   59.5   81.6%  night of 2026-06-12
  2026-06-12 23:59:00 BST     60 s   70.0   16.0%  night of 2026-06-12
  2026-06-12 23:00:00 BST    100 s   59.5    2.4%  night of 2026-06-12

  Interruption from        Excluded  Reason
  2026-06-12 23:01:40 BST      10 s  siren
