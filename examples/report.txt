Visit  Earlier  Now           Relied on averaging  Changed by
V1     within   exceeds       yes                  time-weighted energy
V2     exceeds  exceeds       no                   -
V3     exceeds  within        no                   excluding interruptions
V4     within   exceeds       no                   separating day and night
V5     exceeds  inconclusive  no                   allowing for background
V6     within   within        no                   -

Of 6 earlier findings, 4 changed, and 1 relied on averaging decibels directly.

V1: Bottles tipped behind a pub
  Measured 1,200 s: 1,170 s rated and 30 s excluded. Unmeasured gaps: 120 s.
  Levels are in dB, after a meter correction of -2.9.
  For 90 s of those rated, the level is from a reading that includes an interruption.

  Step                      Level  Limit  Finding
  average of decibels        44.0   45.0  within
  time-weighted energy       53.3   45.0  exceeds
  excluding interruptions    53.4   45.0  exceeds
  separating day and night   53.4   45.0  exceeds
  allowing for background    53.3   45.0  exceeds

  Period                 Rated  Energy  Measured  Background  Rating  Limit  Finding
  night of 2026-06-12  1,170 s  100.0%      53.4        35.1    53.3   45.0  exceeds

  Without mixed readings    Rated  Measured  Rating
  night of 2026-06-12     1,080 s      53.7    53.6

  Spell from               Lasted  Level  Energy  Of the
  2026-06-12 23:04:00 BST   240 s   59.5   84.6%  night of 2026-06-12
  2026-06-12 23:16:00 BST   120 s   54.5   13.3%  night of 2026-06-12
  2026-06-12 23:08:00 BST   240 s   38.3    0.6%  night of 2026-06-12

  Interruption from        Excluded  Reason
  2026-06-12 23:19:00 BST      30 s  passing car

V2: A workshop's extractor fan
  Measured 1,200 s: 1,200 s rated and 0 s excluded. Unmeasured gaps: 0 s.
  Levels are in dB, after a meter correction of 0.0.

  Step                      Level  Limit  Finding
  average of decibels        61.1   55.0  exceeds
  time-weighted energy       61.1   55.0  exceeds
  excluding interruptions    61.1   55.0  exceeds
  separating day and night   61.1   55.0  exceeds
  allowing for background    60.9   55.0  exceeds

  Period               Rated  Energy  Measured  Background  Rating  Limit  Finding
  day of 2026-06-15  1,200 s  100.0%      61.1        47.5    60.9   55.0  exceeds

  Spell from               Lasted  Level  Energy  Of the
  2026-06-15 10:10:00 BST   600 s   61.0   48.5%  day of 2026-06-15
  2026-06-15 10:05:00 BST   300 s   61.4   26.9%  day of 2026-06-15
  2026-06-15 10:00:00 BST   300 s   61.0   24.5%  day of 2026-06-15

V3: A nursery's playground
  Measured 1,200 s: 900 s rated and 300 s excluded. Unmeasured gaps: 0 s.
  Levels are in dB, after a meter correction of 0.1.

  Step                      Level  Limit  Finding
  average of decibels        59.2   55.0  exceeds
  time-weighted energy       72.6   55.0  exceeds
  excluding interruptions    52.7   55.0  within
  separating day and night   52.7   55.0  within
  allowing for background    51.9   55.0  within

  Period             Rated  Energy  Measured  Background  Rating  Limit  Finding
  day of 2026-06-16  900 s  100.0%      52.7        45.1    51.9   55.0  within

  Spell from               Lasted  Level  Energy  Of the
  2026-06-16 11:05:00 BST   300 s   53.2   37.5%  day of 2026-06-16
  2026-06-16 11:15:00 BST   300 s   52.7   33.4%  day of 2026-06-16
  2026-06-16 11:00:00 BST   300 s   52.1   29.1%  day of 2026-06-16

  Interruption from        Excluded  Reason
  2026-06-16 11:10:00 BST     300 s  street sweeper

V4: Music on a roof terrace
  Measured 3,600 s: 3,600 s rated and 0 s excluded. Unmeasured gaps: 0 s.
  Levels are in dB, after a meter correction of 0.1.

  Step                      Level  Limit  Finding
  average of decibels        52.9   55.0  within
  time-weighted energy       52.9   55.0  within
  excluding interruptions    52.9   55.0  within
  separating day and night   52.3   45.0  exceeds
  allowing for background    52.1   45.0  exceeds

  Period                 Rated  Energy  Measured  Background  Rating  Limit  Finding
  day of 2026-06-19    1,800 s   57.2%      53.5        44.1    53.0   55.0  within
  night of 2026-06-19  1,800 s   42.8%      52.3        39.6    52.1   45.0  exceeds

  Spell from               Lasted  Level  Energy  Of the
  2026-06-19 21:45:00 BST   900 s   53.9   54.6%  day of 2026-06-19
  2026-06-19 21:30:00 BST   900 s   53.1   45.4%  day of 2026-06-19
  2026-06-19 22:00:00 BST   900 s   52.5   52.9%  night of 2026-06-19
  2026-06-19 22:15:00 BST   900 s   52.0   47.1%  night of 2026-06-19

V5: A heat pump by a main road
  Measured 900 s: 900 s rated and 0 s excluded. Unmeasured gaps: 0 s.
  Levels are in dB, after a meter correction of 0.0.

  Step                      Level  Limit  Finding
  average of decibels        47.1   45.0  exceeds
  time-weighted energy       47.1   45.0  exceeds
  excluding interruptions    47.1   45.0  exceeds
  separating day and night   47.1   45.0  exceeds
  allowing for background       -      -  inconclusive

  Period               Rated  Energy  Measured  Background  Rating  Limit  Finding
  night of 2026-11-03  900 s  100.0%      47.1        45.2       -   45.0  inconclusive (too close to the background)

  Spell from               Lasted  Level  Energy  Of the
  2026-11-03 22:30:00 GMT   600 s   47.0   64.3%  night of 2026-11-03
  2026-11-03 22:40:00 GMT   300 s   47.4   35.7%  night of 2026-11-03

V6: Deliveries to a bakery
  Measured 1,800 s: 1,800 s rated and 0 s excluded. Unmeasured gaps: 0 s.
  Levels are in dB, after a meter correction of -5.9.

  Step                      Level  Limit  Finding
  average of decibels        38.9   45.0  within
  time-weighted energy       39.0   45.0  within
  excluding interruptions    39.0   45.0  within
  separating day and night   39.0   45.0  within
  allowing for background    38.2   45.0  within

  Period                 Rated  Energy  Measured  Background  Rating  Limit  Finding
  night of 2026-11-08  1,800 s  100.0%      39.0        31.1    38.2   45.0  within

  Spell from               Lasted  Level  Energy  Of the
  2026-11-09 05:10:00 GMT   600 s   40.6   47.6%  night of 2026-11-08
  2026-11-09 05:00:00 GMT   600 s   38.1   26.8%  night of 2026-11-08
  2026-11-09 05:20:00 GMT   600 s   37.9   25.6%  night of 2026-11-08
