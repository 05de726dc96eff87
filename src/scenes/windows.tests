// A period that has a window is rated by the worst one that counts.

import server/scenarios
import ../helpers { true_meter }
import ../legacy { Meter }
import ../windows { WindowRule }
import ./command { WrittenRules, WrittenVisit, expect_report, window_rules }

test "an hour's party exceeds, although the whole night was logged" with scenarios {
  visits = [
    WrittenVisit {
      id: "party",
      readings: [
        ("22:00:00", 4037, 36),
        ("23:07:17", 3600, 52),
        ("2026-06-13T00:07:17+01:00", 24763, 36),
      ],
    },
  ]

  report = expect_report("party", window_rules, "--top 3", visits)
  report.expect_working("party", [
    "allowing for background 43.1 45.0 within",
    "rating the worst window 52.0 45.0 exceeds",
    "2026-06-12 23:07:17 BST 900 s 0 s 52.0 52.0 52.0 night of 2026-06-12",
  ])
}

test "a finding needs enough rated seconds, and a sample is rated whole" with scenarios {
  visits = [
    WrittenVisit { id: "short", readings: [("23:00:00", 599, 60)] },
    WrittenVisit { id: "gap", readings: [("23:00:00", 300, 46), ("23:10:00", 300, 46)] },
    WrittenVisit {
      id: "sample",
      readings: [
        ("23:00:00", 300, 36),
        ("23:05:00", 600, 46),
        ("2026-06-13T02:00:00+01:00", 900, 38),
      ],
    },
    WrittenVisit {
      id: "stray",
      readings: [("23:00:00", 900, 40), ("2026-06-13T02:00:00+01:00", 120, 45.1)],
    },
    WrittenVisit {
      id: "spot",
      readings: [("23:00:00", 900, 40), ("2026-06-13T02:00:00+01:00", 120, 45)],
    },
  ]

  report = expect_report("enough_seconds", window_rules, "--top 0", visits)
  report.expect_working("short", [
    "night of 2026-06-12 599 s 100.0% 60.0 30.0 - 45.0 inconclusive (too little was measured)",
  ])
  report.expect_working("gap", [
    "2026-06-12 23:00:00 BST 600 s 0 s 46.0 46.0 45.9 night of 2026-06-12",
  ])
  report.expect_working("sample", [
    "2026-06-12 23:00:00 BST 900 s 0 s 44.5 44.5 44.3 night of 2026-06-12",
  ])
  report.expect_working("stray", [
    "night of 2026-06-12 1,020 s 100.0% 41.0 30.0 - 45.0 inconclusive (too little was measured)",
  ])
  report.expect_working("spot", ["night of 2026-06-12 1,020 s 100.0% 41.0 30.0 39.5 45.0 within"])
}

test "the day and the night each have their own window" with scenarios {
  visits = [
    WrittenVisit {
      id: "terrace",
      readings: [
        ("18:00:00", 12600, 45),
        ("21:30:00", 1800, 60),
        ("22:00:00", 600, 46),
        ("22:10:00", 3000, 36),
      ],
    },
    WrittenVisit {
      id: "ends",
      readings: [("23:00:00", 120, 53), ("23:02:00", 960, 36), ("23:18:00", 120, 53)],
    },
  ]

  rules = WrittenRules {
    day_window: WindowRule { seconds: 3600, min_rated: 1800 },
    night_window: WindowRule { seconds: 900, min_rated: 600 },
  }

  report = expect_report("two_windows", rules.file(), "--top 0", visits)
  report.expect_working("terrace", [
    "2026-06-12 21:00:00 BST 3,600 s 0 s 57.1 57.1 57.1 day of 2026-06-12",
    "2026-06-12 22:00:00 BST 900 s 0 s 44.5 44.5 44.3 night of 2026-06-12",
  ])
  report.expect_working("ends", [
    "allowing for background 46.2 45.0 exceeds",
    "rating the worst window 44.7 45.0 within",
  ])
}

test "it's the worst window that has to be clear of the background" with scenarios {
  visits = [
    WrittenVisit {
      id: "pump",
      meter: Meter { ..true_meter, position: :near_facade },
      day_background: none,
      night_background: 43,
      readings: [
        ("22:00:00", 14400, 44),
        ("2026-06-13T02:00:00+01:00", 900, 51),
        ("2026-06-13T02:15:00+01:00", 14400, 44),
      ],
    },
    WrittenVisit {
      id: "close",
      day_background: none,
      night_background: 47,
      readings: [("23:00:00", 900, 49), ("23:15:00", 900, 49.9)],
    },
    WrittenVisit {
      id: "unknown",
      night_background: none,
      readings: [
        ("20:00:00", 900, 50),
        ("23:00:00", 900, 50),
        ("2026-06-13T23:00:00+01:00", 60, 50),
      ],
    },
  ]

  report = expect_report("window_background", window_rules, "--top 0", visits)
  report.expect_working("pump", [
    "allowing for background - - inconclusive",
    "rating the worst window 47.3 45.0 exceeds",
  ])
  report.expect_working("close", [
    "night of 2026-06-12 1,800 s 100.0% 49.5 47.0 - 45.0 inconclusive (too close to the background)",
  ])
  report.expect_working("unknown", [
    "night of 2026-06-12 900 s 48.4% 50.0 - - 45.0 inconclusive (no background was measured)",
    "night of 2026-06-13 60 s 3.2% 50.0 - - 45.0 inconclusive (too little was measured)",
  ])
}

test "a window lasts its elapsed seconds as the clocks go back" with scenarios {
  visits = [
    WrittenVisit {
      id: "clocks",
      readings: [
        ("2026-10-23T23:00:00+01:00", 1800, 40),
        ("2026-10-25T01:00:00+01:00", 3300, 36),
        ("2026-10-25T01:55:00+01:00", 900, 50.2),
        ("2026-10-25T01:10:00+00:00", 3000, 36),
        ("2026-10-25T02:00:00+00:00", 100, 50.2),
        ("2026-10-25T02:01:40+00:00", 500, 50.2),
        ("2026-10-25T02:10:00+00:00", 300, 50.2),
      ],
    },
  ]

  report = expect_report("clocks_go_back", window_rules, "--top 0", visits)
  report.expect_working("clocks", [
    "2026-10-25 01:55:00 BST 900 s 0 s 50.2 50.2 50.2 night of 2026-10-24",
    "2026-10-23 23:00:00 BST 900 s 0 s 40.0 40.0 39.5 night of 2026-10-23",
  ])
}

test "a window may reach across a gap, and rate a sample by its loudest part" with scenarios {
  visits = [
    WrittenVisit { id: "alone", readings: [("23:00:00", 840, 36), ("23:14:00", 60, 56)] },
    WrittenVisit {
      id: "gap",
      readings: [("23:00:00", 840, 36), ("23:14:00", 60, 56), ("23:20:00", 900, 36)],
    },
  ]

  report = expect_report("across_a_gap", window_rules, "--top 0", visits)
  report.expect_working("alone", [
    "2026-06-12 23:00:00 BST 900 s 0 s 44.8 44.8 44.7 night of 2026-06-12",
  ])
  report.expect_working("gap", [
    "2026-06-12 23:05:01 BST 600 s 0 s 46.4 46.4 46.3 night of 2026-06-12",
  ])
}
