// A reading that has both a day and a night in it is mixed under the lower of their limits.

import server/scenarios
import ./command { WrittenRules, WrittenVisit, example_rules, expect_report }

test "music that stops at the curfew is inconclusive, and the report says why" with scenarios {
  visit = WrittenVisit {
    id: "curfew",
    readings: [("21:35:00", 900, 54), ("21:50:00", 900, 52.3), ("22:05:00", 900, 38)],
  }

  report = expect_report("curfew", example_rules, "--top 3", [visit])
  report.expect_working("curfew", [
    "separating day and night - - inconclusive",
    "night of 2026-06-12 1,200 s 14.7% 46.7 30.0 - 45.0 inconclusive (the day's sound may be the cause)",
    "night of 2026-06-12 900 s 38.0 37.3",
  ])
}

test "only a reading that runs across the boundary is mixed" with scenarios {
  visits = [
    WrittenVisit { id: "stopped", readings: [("21:45:00", 900, 54), ("22:00:00", 900, 38)] },
    WrittenVisit { id: "on-the-hour", readings: [("21:45:00", 900, 54), ("22:00:00", 900, 52)] },
    WrittenVisit { id: "one-second", readings: [("21:00:00", 3601, 50)] },
    WrittenVisit { id: "played-on", readings: [("21:50:00", 900, 52), ("22:05:00", 900, 52)] },
    WrittenVisit { id: "loud", readings: [("21:00:00", 7200, 70)] },
    WrittenVisit { id: "quiet", readings: [("21:00:00", 7200, 40)] },
    WrittenVisit { id: "dawn", readings: [("06:40:00", 900, 38), ("06:55:00", 900, 53)] },
  ]

  report = expect_report("boundary", example_rules, "--summary", visits)
  report.expect_summary([
    "on-the-hour within exceeds no separating day and night",
    "one-second within inconclusive no separating day and night",
    "played-on within exceeds no separating day and night",
    "dawn exceeds inconclusive no separating day and night",
  ])
}

test "a night exceeds only by its unmixed readings, and is held to its least rating"
    with scenarios {
  visits = [
    WrittenVisit { id: "loud", readings: [("21:00:00", 7200, 70)] },
    WrittenVisit { id: "played-on", readings: [("21:50:00", 900, 54), ("22:05:00", 900, 49)] },
  ]

  report = expect_report("played_on", example_rules, "--top 0", visits)
  report.expect_working("loud", [
    "night of 2026-06-12 3,600 s 50.0% 70.0 30.0 - 45.0 inconclusive (the day's sound may be the cause)",
  ])
  report.expect_working("played-on", [
    "night of 2026-06-12 1,200 s 49.4% 50.9 30.0 47.7 45.0 exceeds",
    "night of 2026-06-12 900 s 49.0 48.9",
  ])
}

test "a day with the lower limit isn't held to the night's sound" with scenarios {
  visit = WrittenVisit {
    id: "night-market",
    readings: [("21:35:00", 900, 38), ("21:50:00", 1800, 53)],
  }

  report = expect_report(
    "night_market",
    WrittenRules { day_limit: 45, night_limit: 55 }.file(),
    "--top 0",
    [visit],
  )
  report.expect_working("night-market", [
    "night of 2026-06-12 1,200 s 65.6% 53.0 30.0 53.0 55.0 within",
    "day of 2026-06-12 1,500 s 34.4% 49.2 30.0 - 45.0 inconclusive (the night's sound may be the cause)",
  ])
}

test "with equal limits, a reading that runs into the night isn't mixed" with scenarios {
  visit = WrittenVisit { id: "same-limit", readings: [("21:50:00", 900, 50)] }
  report = expect_report("equal_limits", WrittenRules { day_limit: 45 }.file(), "--top 0", [visit])
  report.expect_working("same-limit", [
    "day of 2026-06-12 600 s 66.7% 50.0 30.0 50.0 45.0 exceeds",
    "night of 2026-06-12 300 s 33.3% 50.0 30.0 50.0 45.0 exceeds",
  ])
}
