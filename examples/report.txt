Visit  Earlier  Now           Relied on averaging  Changed by
V1     within   exceeds       yes                  time-weighted energy
V2     exceeds  exceeds       no                   -
V3     exceeds  within        no                   excluding interruptions
V4     within   exceeds       no                   separating day and night
V5     exceeds  inconclusive  no                   allowing for background
V6     within   within        no                   -

Of 6 earlier findings, 4 changed, and 1 relied on averaging decibels directly.

V1: Bottles tipped behind a pub
  Measured 1,200 s: 1,170 s rated and 30 s excluded. Unmeasured gaps: 120 s.
  Levels are in dB, after a meter correction of -2.9.

  Step                      Level  Limit  Finding
  average of decibels        44.0   45.0  within
  time-weighted energy       53.3   45.0  exceeds
  excluding interruptions    53.4   45.0  exceeds
  separating day and night   53.4   45.0  exceeds
  allowing for background    53.3   45.0  exceeds

  Period                 Rated  Energy  Measured  Background  Rating  Limit  Finding
  night of 2026-06-12  1,170 s  100.0%      53.4        35.1    53.3   45.0  exceeds

  Interruption from        Excluded  Reason
  2026-06-12 23:19:00 BST      30 s  passing car

V2: A workshop's extractor fan
  Measured 1,200 s: 1,200 s rated and 0 s excluded. Unmeasured gaps: 0 s.
  Levels are in dB, after a meter correction of 0.0.

  Step                      Level  Limit  Finding
  average of decibels        61.1   55.0  exceeds
  time-weighted energy       61.1   55.0  exceeds
  excluding interruptions    61.1   55.0  exceeds
  separating day and night   61.1   55.0  exceeds
  allowing for background    60.9   55.0  exceeds

  Period               Rated  Energy  Measured  Background  Rating  Limit  Finding
  day of 2026-06-15  1,200 s  100.0%      61.1        47.5    60.9   55.0  exceeds

V3: A nursery's playground
  Measured 1,200 s: 900 s rated and 300 s excluded. Unmeasured gaps: 0 s.
  Levels are in dB, after a meter correction of 0.1.

  Step                      Level  Limit  Finding
  average of decibels        59.2   55.0  exceeds
  time-weighted energy       72.6   55.0  exceeds
  excluding interruptions    52.7   55.0  within
  separating day and night   52.7   55.0  within
  allowing for background    51.9   55.0  within

  Period             Rated  Energy  Measured  Background  Rating  Limit  Finding
  day of 2026-06-16  900 s  100.0%      52.7        45.1    51.9   55.0  within

  Interruption from        Excluded  Reason
  2026-06-16 11:10:00 BST     300 s  street sweeper

V4: Music on a roof terrace
  Measured 3,600 s: 3,600 s rated and 0 s excluded. Unmeasured gaps: 0 s.
  Levels are in dB, after a meter correction of 0.1.

  Step                      Level  Limit  Finding
  average of decibels        52.9   55.0  within
  time-weighted energy       52.9   55.0  within
  excluding interruptions    52.9   55.0  within
  separating day and night   52.3   45.0  exceeds
  allowing for background    52.1   45.0  exceeds

  Period                 Rated  Energy  Measured  Background  Rating  Limit  Finding
  day of 2026-06-19    1,800 s   57.2%      53.5        44.1    53.0   55.0  within
  night of 2026-06-19  1,800 s   42.8%      52.3        39.6    52.1   45.0  exceeds

V5: A heat pump by a main road
  Measured 900 s: 900 s rated and 0 s excluded. Unmeasured gaps: 0 s.
  Levels are in dB, after a meter correction of 0.0.

  Step                      Level  Limit  Finding
  average of decibels        47.1   45.0  exceeds
  time-weighted energy       47.1   45.0  exceeds
  excluding interruptions    47.1   45.0  exceeds
  separating day and night   47.1   45.0  exceeds
  allowing for background       -      -  inconclusive

  Period               Rated  Energy  Measured  Background  Rating  Limit  Finding
  night of 2026-11-03  900 s  100.0%      47.1        45.2       -   45.0  inconclusive (too close to the background)

V6: Deliveries to a bakery
  Measured 1,800 s: 1,800 s rated and 0 s excluded. Unmeasured gaps: 0 s.
  Levels are in dB, after a meter correction of -5.9.

  Step                      Level  Limit  Finding
  average of decibels        38.9   45.0  within
  time-weighted energy       39.0   45.0  within
  excluding interruptions    39.0   45.0  within
  separating day and night   39.0   45.0  within
  allowing for background    38.2   45.0  within

  Period                 Rated  Energy  Measured  Background  Rating  Limit  Finding
  night of 2026-11-08  1,800 s  100.0%      39.0        31.1    38.2   45.0  within
