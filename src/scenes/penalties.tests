// A visit's penalty is added to its ratings, in a last step.

import server/scenarios
import ../helpers { true_meter }
import ../legacy { Meter }
import ../windows { WindowRule }
import ./command { WrittenRules, WrittenVisit, example_rules, expect_report, window_rules }

fn heat_pump(id: Str, penalty: Str?) -> WrittenVisit {
  WrittenVisit {
    id,
    day_background: none,
    night_background: 33,
    readings: [("23:00:00", 900, 43)],
    penalty,
  }
}

test "a hum that's within its limit exceeds with a penalty" with scenarios {
  visit = WrittenVisit { ..heat_pump("hum", "5"), complaint: "A heat pump" }

  report = expect_report("hum", example_rules, "", [visit])
  report.expect_working("hum", [
    "Ratings include a penalty of 5.0 dB.",
    "allowing for background 42.5 45.0 within",
    "adding the penalty 47.5 45.0 exceeds",
  ])
}

test "a sum that equals the limit is within it, and a penalty of 0 is none" with scenarios {
  visits = [
    heat_pump("equal", "2.5"),
    heat_pump("over", "2.6"),
    heat_pump("zero", "0"),
    heat_pump("none", none),
  ]

  report = expect_report("penalty_at_the_limit", example_rules, "--top 0", visits)
  report.expect_working("equal", ["adding the penalty 45.0 45.0 within"])
  report.expect_working("over", ["adding the penalty 45.1 45.0 exceeds"])
  report.expect_working("zero", ["night of 2026-06-12 900 s 100.0% 43.0 33.0 42.5 45.0 within"])
}

test "a penalty goes on the day and the night, but not on their spells" with scenarios {
  press = WrittenVisit {
    id: "press",
    meter: Meter { ..true_meter, position: :near_facade },
    day_background: 41,
    night_background: 34,
    readings: [
      ("21:30:00", 1800, 52),
      ("22:00:00", 600, 45),
      ("22:10:00", 120, 75),
      ("22:12:00", 600, 45),
    ],
    interruptions: [("22:10:00", "22:12:00", "a train")],
    penalty: "4",
  }

  report = expect_report("press", example_rules, "", [press])
  report.expect_working("press", [
    "day of 2026-06-12 1,800 s 88.3% 49.0 38.0 52.6 55.0 within",
    "night of 2026-06-12 1,200 s 11.7% 42.0 31.0 45.6 45.0 exceeds",
    "2026-06-12 21:30:00 BST 1,800 s 49.0 100.0% day of 2026-06-12",
    "2026-06-12 22:00:00 BST 600 s 42.0 50.0% night of 2026-06-12",
    "2026-06-12 22:12:00 BST 600 s 42.0 50.0% night of 2026-06-12",
  ])
}

test "a penalty goes on the worst window, of its own visit alone" with scenarios {
  plain = WrittenVisit {
    id: "plain",
    day_background: none,
    readings: [("22:00:00", 3600, 36), ("23:00:00", 900, 42), ("23:15:00", 2700, 36)],
  }

  fan = WrittenVisit { ..plain, id: "fan", penalty: "5" }

  report = expect_report("fan", window_rules, "--top 0", [fan, plain])
  report.expect_working("fan", [
    "2026-06-12 23:00:00 BST 900 s 0 s 42.0 42.0 46.7 night of 2026-06-12",
  ])
  report.expect_working("plain", [
    "2026-06-12 23:00:00 BST 900 s 0 s 42.0 42.0 41.7 night of 2026-06-12",
  ])
}

test "the summary and its totals follow the penalty" with scenarios {
  bangs = WrittenVisit {
    id: "bangs",
    day_background: none,
    night_background: 33,
    readings: [("23:00:00", 420, 36), ("23:07:00", 60, 60), ("23:08:00", 420, 36)],
  }

  visits = [
    WrittenVisit {
      id: "stands",
      day_background: none,
      night_background: 42,
      readings: [("23:00:00", 900, 46)],
      penalty: "3",
    },
    WrittenVisit { ..bangs, penalty: "6" },
    WrittenVisit {
      id: "most",
      day_background: 25,
      night_background: none,
      readings: [("10:00:00", 900, 35)],
      penalty: "20",
    },
  ]

  report = expect_report("penalty_summary", example_rules, "--summary", visits)
  report.expect_summary([
    "stands exceeds exceeds no -",
    "bangs within exceeds yes time-weighted energy",
    "most within within no -",
  ])
}

test "a hum that's too short for a window isn't cleared if its penalty puts it over"
    with scenarios {
  visits = [
    WrittenVisit {
      id: "hum",
      readings: [("23:00:00", 900, 36), ("23:50:00", 599, 45)],
      penalty: "6",
    },
    WrittenVisit {
      id: "equal",
      readings: [("23:00:00", 900, 36), ("23:50:00", 599, 39)],
      penalty: "6",
    },
    WrittenVisit {
      id: "over",
      readings: [("23:00:00", 900, 36), ("23:50:00", 599, 39.1)],
      penalty: "6",
    },
  ]

  report = expect_report("short_hum", window_rules, "--top 0", visits)
  report.expect_working("hum", [
    "night of 2026-06-12 1,499 s 100.0% 41.8 30.0 - 45.0 inconclusive (too little was measured)",
  ])
  report.expect_working("equal", ["night of 2026-06-12 1,499 s 100.0% 37.5 30.0 40.7 45.0 within"])
  report.expect_working("over", [
    "night of 2026-06-12 1,499 s 100.0% 37.5 30.0 - 45.0 inconclusive (too little was measured)",
  ])
}

test "a penalty finds an excess among mixed readings, as the clocks go forward" with scenarios {
  rules = WrittenRules {
    time_zone: "America/New_York",
    day_starts: "08:00",
    night_starts: "01:30",
    day_limit: 60,
    night_limit: 50,
    night_window: WindowRule { seconds: 900, min_rated: 600 },
  }

  visit = WrittenVisit {
    id: "club",
    day_background: 40,
    night_background: 38,
    readings: [
      ("2026-03-08T01:20:00-05:00", 900, 56),
      ("2026-03-08T01:35:00-05:00", 1200, 44),
      ("2026-03-08T01:55:00-05:00", 600, 50),
      ("2026-03-08T03:05:00-04:00", 300, 62),
      ("2026-03-08T09:00:00-04:00", 600, 75),
    ],
    interruptions: [
      ("2026-03-08T03:06:00-04:00", "2026-03-08T03:06:20-04:00", "a bus"),
      ("2026-03-08T08:55:00-04:00", "2026-03-08T09:15:00-04:00", "roadworks"),
    ],
    penalty: "3",
  }

  report = expect_report("club", rules.file(), "", [visit])
  report.expect_working("club", [
    "rating the worst window - - inconclusive",
    "adding the penalty 51.4 50.0 exceeds",
    "2026-03-08 01:50:00 EST 900 s 0 s 48.8 48.8 51.4 night of 2026-03-07",
  ])
}
