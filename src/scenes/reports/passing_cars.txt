Visit  Earlier  Now      Relied on averaging  Changed by
party  exceeds  exceeds  no                   -

Of 1 earlier finding, 0 changed, and 0 relied on averaging decibels directly.

party
  Measured 3,600 s: 3,540 s rated and 60 s excluded. Unmeasured gaps: 0 s.
  Levels are in dB, after a meter correction of 0.0.
  For 1,740 s of those rated, the level is from a reading that includes an interruption.

  Step                      Level  Limit  Finding
  average of decibels        70.0   45.0  exceeds
  time-weighted energy       70.0   45.0  exceeds
  excluding interruptions    67.1   45.0  exceeds
  separating day and night   67.1   45.0  exceeds
  allowing for background    67.1   45.0  exceeds
  rating the worst window    67.3   45.0  exceeds

  Period                 Rated  Energy  Measured  Background  Rating  Limit  Finding
  night of 2026-06-12  3,540 s  100.0%      70.0        30.0    67.3   45.0  exceeds

  Without mixed readings    Rated  Measured  Rating
  night of 2026-06-12     1,800 s      70.0    70.0

  Worst window from        Rated  Mixed  Measured  Unmixed  Rating  Of the
  2026-06-12 23:01:00 BST  886 s  406 s      70.0     70.0    67.3  night of 2026-06-12

  Interruption from        Excluded  Reason
  2026-06-12 23:00:10 BST       2 s  siren
  2026-06-12 23:02:10 BST       2 s  siren
  2026-06-12 23:04:10 BST       2 s  siren
  2026-06-12 23:06:10 BST       2 s  siren
  2026-06-12 23:08:10 BST       2 s  siren
  2026-06-12 23:10:10 BST       2 s  siren
  2026-06-12 23:12:10 BST       2 s  siren
  2026-06-12 23:14:10 BST       2 s  siren
  2026-06-12 23:16:10 BST       2 s  siren
  2026-06-12 23:18:10 BST       2 s  siren
  2026-06-12 23:20:10 BST       2 s  siren
  2026-06-12 23:22:10 BST       2 s  siren
  2026-06-12 23:24:10 BST       2 s  siren
  2026-06-12 23:26:10 BST       2 s  siren
  2026-06-12 23:28:10 BST       2 s  siren
  2026-06-12 23:30:10 BST       2 s  siren
  2026-06-12 23:32:10 BST       2 s  siren
  2026-06-12 23:34:10 BST       2 s  siren
  2026-06-12 23:36:10 BST       2 s  siren
  2026-06-12 23:38:10 BST       2 s  siren
  2026-06-12 23:40:10 BST       2 s  siren
  2026-06-12 23:42:10 BST       2 s  siren
  2026-06-12 23:44:10 BST       2 s  siren
  2026-06-12 23:46:10 BST       2 s  siren
  2026-06-12 23:48:10 BST       2 s  siren
  2026-06-12 23:50:10 BST       2 s  siren
  2026-06-12 23:52:10 BST       2 s  siren
  2026-06-12 23:54:10 BST       2 s  siren
  2026-06-12 23:56:10 BST       2 s  siren
  2026-06-12 23:58:10 BST       2 s  siren
