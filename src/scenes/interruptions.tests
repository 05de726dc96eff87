// Interrupted seconds are excluded, and the rest of a partly interrupted reading is mixed.

import server/scenarios
import ../helpers { true_meter }
import ../legacy { Meter }
import ./command { WrittenVisit, example_rules, expect_report }

test "each excluded second is listed once, and the rest are corrected and rated" with scenarios {
  visit = WrittenVisit {
    id: "facade",
    complaint: "A kitchen fan",
    meter: Meter {
      ..true_meter,
      check_before: 94.1,
      check_after: 94.4,
      has_windscreen: true,
      position: :on_facade,
    },
    day_background: none,
    night_background: 42,
    readings: [
      ("2026-06-12T22:10:00Z", 600, 58),
      ("23:00:00", 480, 52),
      ("2026-06-12T18:08:00-04:00", 120, 80),
    ],
    interruptions: [
      ("23:09:00", "23:10:00", "a horn"),
      ("23:08:00", "23:09:30", "a lorry"),
      ("23:40:00", "23:41:00", "a train"),
    ],
  }

  report = expect_report("facade", example_rules, "", [visit])
  report.expect_working("facade", [
    "Levels are in dB, after a meter correction of -6.1.",
    "night of 2026-06-12 1,080 s 100.0% 50.1 35.9 49.9 45.0 exceeds",
    "2026-06-12 23:08:00 BST 90 s a lorry",
    "2026-06-12 23:09:00 BST 30 s a horn",
    "2026-06-12 23:40:00 BST 0 s a train",
  ])
}

test "a siren's energy is in no rating, but the report still shows it" with scenarios {
  visit = WrittenVisit {
    id: "siren",
    readings: [("23:00:00", 900, 68), ("23:15:00", 900, 48)],
    interruptions: [("23:05:00", "23:06:00", "siren")],
  }

  report = expect_report("siren", example_rules, "--top 3", [visit])
  report.expect_working("siren", [
    "For 840 s of those rated, the level is from a reading that includes an interruption.",
    "night of 2026-06-12 1,740 s 100.0% 64.9 30.0 - 45.0 inconclusive (an interruption may be the cause)",
    "2026-06-12 23:06:00 BST 540 s 68.0 63.6% night of 2026-06-12",
    "2026-06-12 23:00:00 BST 300 s 68.0 35.3% night of 2026-06-12",
    "2026-06-12 23:15:00 BST 900 s 48.0 1.1% night of 2026-06-12",
  ])
}

test "with mixed readings of both kinds, the reason is the interruption" with scenarios {
  visit = WrittenVisit {
    id: "both",
    readings: [("21:50:00", 900, 53), ("22:05:00", 300, 66), ("22:10:00", 600, 32)],
    interruptions: [("22:06:00", "22:07:00", "siren")],
  }

  report = expect_report("both_kinds", example_rules, "--top 0", [visit])
  report.expect_working("both", [
    "night of 2026-06-12 1,140 s 89.5% 59.5 30.0 - 45.0 inconclusive (an interruption may be the cause)",
  ])
}

test "a night that only a siren puts over its limit is inconclusive from the third step on"
    with scenarios {
  visit = WrittenVisit {
    id: "question",
    readings: [("21:50:00", 3600, 38), ("22:50:00", 300, 70), ("22:55:00", 300, 49)],
    interruptions: [("22:51:00", "22:52:00", "siren")],
  }

  report = expect_report("third_step", example_rules, "--top 0", [visit])
  report.expect_working("question", [
    "time-weighted energy 58.6 55.0 exceeds",
    "excluding interruptions - - inconclusive",
  ])
}

test "a period that was all excluded is inconclusive, and the report names it" with scenarios {
  visits = [
    WrittenVisit {
      id: "quiet",
      readings: [("21:45:00", 900, 50), ("22:00:00", 900, 70)],
      interruptions: [("22:00:00", "22:15:00", "siren")],
    },
    WrittenVisit {
      id: "loud",
      readings: [("21:45:00", 900, 60), ("22:00:00", 900, 70)],
      interruptions: [("22:00:00", "22:15:00", "siren")],
    },
    WrittenVisit {
      id: "none",
      readings: [("21:45:00", 900, 50), ("22:00:00", 900, 70)],
      interruptions: [("21:45:00", "22:15:00", "siren")],
    },
    WrittenVisit {
      id: "unmeasured",
      readings: [("21:45:00", 900, 50)],
      interruptions: [("22:00:00", "22:15:00", "siren")],
    },
  ]

  report = expect_report("all_excluded", example_rules, "--top 0", visits)
  report.expect_summary([
    "quiet exceeds inconclusive no separating day and night",
    "loud exceeds exceeds no -",
    "none exceeds inconclusive no excluding interruptions",
    "unmeasured within within no -",
  ])
  report.expect_working("quiet", [
    "In the night of 2026-06-12, every measured second was excluded.",
    "separating day and night - - inconclusive",
  ])
  report.expect_working("none", [
    "In the day of 2026-06-12, every measured second was excluded.",
    "In the night of 2026-06-12, every measured second was excluded.",
  ])
}
