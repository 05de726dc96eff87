Visit   Earlier  Now      Relied on averaging  Changed by
facade  exceeds  exceeds  no                   -

Of 1 earlier finding, 0 changed, and 0 relied on averaging decibels directly.

facade: A kitchen fan
  Measured 1,200 s: 1,080 s rated and 120 s excluded. Unmeasured gaps: 0 s.
  Levels are in dB, after a meter correction of -6.1.

  Step                      Level  Limit  Finding
  average of decibels        57.2   45.0  exceeds
  time-weighted energy       64.1   45.0  exceeds
  excluding interruptions    50.1   45.0  exceeds
  separating day and night   50.1   45.0  exceeds
  allowing for background    49.9   45.0  exceeds

  Period                 Rated  Energy  Measured  Background  Rating  Limit  Finding
  night of 2026-06-12  1,080 s  100.0%      50.1        35.9    49.9   45.0  exceeds

  Spell from               Lasted  Level  Energy  Of the
  2026-06-12 23:10:00 BST   600 s   51.9   83.3%  night of 2026-06-12
  2026-06-12 23:00:00 BST   480 s   45.9   16.7%  night of 2026-06-12

  Interruption from        Excluded  Reason
  2026-06-12 23:08:00 BST      90 s  a lorry
  2026-06-12 23:09:00 BST      30 s  a horn
  2026-06-12 23:40:00 BST       0 s  a train
