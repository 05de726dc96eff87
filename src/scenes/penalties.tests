// A visit's penalty is added to its ratings, in a last step.

import server/scenarios
import ../windows { WindowRule }
import ./command { RulesEntry, VisitEntry, expect_report }

test "a penalty finds an excess among mixed readings, as the clocks go forward" with scenarios {
  rules = RulesEntry {
    time_zone: "America/New_York",
    day_starts: "08:00",
    night_starts: "01:30",
    day_limit: 60,
    night_limit: 50,
    night_window: WindowRule { seconds: 900, min_rated: 600 },
  }

  visit = VisitEntry {
    id: "club",
    day_background: 40,
    night_background: 38,
    readings: [
      ("2026-03-08T01:20:00-05:00", 900, 56),
      ("2026-03-08T01:35:00-05:00", 1200, 44),
      ("2026-03-08T01:55:00-05:00", 600, 50),
      ("2026-03-08T03:05:00-04:00", 300, 62),
      ("2026-03-08T09:00:00-04:00", 600, 75),
    ],
    interruptions: [
      ("2026-03-08T03:06:00-04:00", "2026-03-08T03:06:20-04:00", "a bus"),
      ("2026-03-08T08:55:00-04:00", "2026-03-08T09:15:00-04:00", "roadworks"),
    ],
    penalty: "3",
  }

  report = expect_report("club", rules.file(), "", [visit])
  report.expect_working("club", [
    "rating the worst window - - inconclusive",
    "adding the penalty 51.4 50.0 exceeds",
    "2026-03-08 01:50:00 EST 900 s 0 s 48.8 48.8 51.4 night of 2026-03-07",
  ])
}
