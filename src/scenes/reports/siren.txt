Visit  Earlier  Now           Relied on averaging  Changed by
siren  exceeds  inconclusive  no                   allowing for background

Of 1 earlier finding, 1 changed, and 0 relied on averaging decibels directly.

siren
  Measured 1,800 s: 1,740 s rated and 60 s excluded. Unmeasured gaps: 0 s.
  Levels are in dB, after a meter correction of 0.0.
  For 840 s of those rated, the level is from a reading that includes an interruption.

  Step                      Level  Limit  Finding
  average of decibels        58.0   45.0  exceeds
  time-weighted energy       65.0   45.0  exceeds
  excluding interruptions    45.1   45.0  exceeds
  separating day and night   45.1   45.0  exceeds
  allowing for background       -      -  inconclusive

  Period                 Rated  Energy  Measured  Background  Rating  Limit  Finding
  night of 2026-06-12  1,740 s  100.0%      64.9        30.0       -   45.0  inconclusive (an interruption may be the cause)

  Without mixed readings  Rated  Measured  Rating
  night of 2026-06-12     900 s      48.0    47.9

  Spell from               Lasted  Level  Energy  Of the
  2026-06-12 23:06:00 BST   540 s   68.0   63.6%  night of 2026-06-12
  2026-06-12 23:00:00 BST   300 s   68.0   35.3%  night of 2026-06-12
  2026-06-12 23:15:00 BST   900 s   48.0    1.1%  night of 2026-06-12

  Interruption from        Excluded  Reason
  2026-06-12 23:05:00 BST      60 s  siren
