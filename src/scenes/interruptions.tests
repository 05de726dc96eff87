// Interrupted seconds are excluded.

import server/scenarios
import ../helpers { true_meter }
import ../legacy { Meter }
import ./command { VisitEntry, example_rules, expect_report }

test "each excluded second is listed once, and the rest are corrected and rated" with scenarios {
  visit = VisitEntry {
    id: "facade",
    complaint: "A kitchen fan",
    meter: Meter {
      ..true_meter,
      check_before: 94.1,
      check_after: 94.4,
      has_windscreen: true,
      position: :on_facade,
    },
    day_background: none,
    night_background: 42,
    readings: [
      ("2026-06-12T22:10:00Z", 600, 58),
      ("23:00:00", 480, 52),
      ("2026-06-12T18:08:00-04:00", 120, 80),
    ],
    interruptions: [
      ("23:09:00", "23:10:00", "a horn"),
      ("23:08:00", "23:09:30", "a lorry"),
      ("23:40:00", "23:41:00", "a train"),
    ],
  }

  report = expect_report("facade", example_rules, "", [visit])
  report.expect_working("facade", [
    "Levels are in dB, after a meter correction of -6.1.",
    "night of 2026-06-12 1,080 s 100.0% 50.1 35.9 49.9 45.0 exceeds",
    "2026-06-12 23:08:00 BST 90 s a lorry",
    "2026-06-12 23:09:00 BST 30 s a horn",
    "2026-06-12 23:40:00 BST 0 s a train",
  ])
}
