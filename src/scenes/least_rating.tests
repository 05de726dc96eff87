// To exceed, a period or a window has to be over its limit even if the premises were silent in its
// mixed seconds, and again with just the partly interrupted readings left out.

import server/scenarios
import ../decibels { Level }
import ../windows { WindowRule }
import ./command { WrittenRules, WrittenVisit, example_rules, expect_report, window_rules }

test "a mixed reading doesn't make a quiet night exceed by its one loud reading" with scenarios {
  visits = [
    WrittenVisit { id: "clean", readings: [("23:00:00", 2700, 36), ("23:45:00", 900, 48)] },
    WrittenVisit {
      id: "siren",
      readings: [("23:00:00", 2700, 60.7), ("23:45:00", 900, 48)],
      interruptions: [("23:01:40", "23:01:50", "siren")],
    },
    WrittenVisit { id: "curfew", readings: [("21:45:00", 2640, 49.5), ("22:29:00", 60, 50)] },
  ]

  report = expect_report("quiet_night", example_rules, "--top 0", visits)
  report.expect_working("clean", ["night of 2026-06-12 3,600 s 100.0% 42.7 30.0 42.5 45.0 within"])
  report.expect_working("siren", [
    "night of 2026-06-12 3,590 s 100.0% 59.5 30.0 - 45.0 inconclusive (an interruption may be the cause)",
    "night of 2026-06-12 900 s 48.0 47.9",
  ])
  report.expect_working("curfew", [
    "night of 2026-06-12 1,800 s 66.8% 49.5 30.0 - 45.0 inconclusive (the day's sound may be the cause)",
  ])
}

// Half of the rated seconds are mixed, so the least rating is 3 dB below that of the others.
fn half_mixed(id: Str, unmixed_level: Level) -> WrittenVisit {
  WrittenVisit {
    id,
    readings: [("23:00:00", 910, 68), ("23:15:10", 900, unmixed_level)],
    interruptions: [("23:01:40", "23:01:50", "siren")],
  }
}

test "the least rating has to be above the limit, with any penalty" with scenarios {
  visits = [
    half_mixed("equal", 48.1),
    half_mixed("over", 48.2),
    WrittenVisit { ..half_mixed("hum", 48.1), penalty: "0.1" },
  ]

  report = expect_report("at_the_limit", example_rules, "--top 0", visits)
  report.expect_working("equal", [
    "night of 2026-06-12 1,800 s 100.0% 65.0 30.0 - 45.0 inconclusive (an interruption may be the cause)",
  ])
  report.expect_working("over", ["night of 2026-06-12 1,800 s 100.0% 65.0 30.0 45.1 45.0 exceeds"])
  report.expect_working("hum", [
    "allowing for background - - inconclusive",
    "adding the penalty 45.1 45.0 exceeds",
  ])
}

test "a loud minute that's enough by itself exceeds, at the least rating" with scenarios {
  visits = [
    WrittenVisit {
      id: "loud",
      readings: [("23:00:00", 3540, 59.5), ("23:59:00", 60, 70)],
      interruptions: [("23:01:40", "23:01:50", "siren")],
    },
  ]

  report = expect_report("loud_minute", example_rules, "", visits)
  report.expect_working("loud", [
    "night of 2026-06-12 3,590 s 100.0% 60.2 30.0 52.2 45.0 exceeds",
    "night of 2026-06-12 60 s 70.0 70.0",
  ])
}

test "a window exceeds only by readings that aren't mixed" with scenarios {
  visits = [
    WrittenVisit {
      id: "siren",
      readings: [("23:00:00", 900, 68), ("23:15:00", 900, 48)],
      interruptions: [("23:05:00", "23:06:00", "siren")],
    },
    WrittenVisit {
      id: "minute",
      readings: [("23:00:00", 900, 68), ("23:15:00", 60, 48)],
      interruptions: [("23:05:00", "23:06:00", "siren")],
    },
    WrittenVisit {
      id: "paused",
      readings: [("23:00:00", 300, 46), ("23:05:00", 300, 80), ("23:10:00", 300, 46)],
      interruptions: [("23:05:00", "23:10:00", "siren")],
    },
    WrittenVisit {
      id: "curfew",
      readings: [("21:35:00", 900, 54), ("21:50:00", 900, 52.3), ("22:05:00", 900, 38)],
    },
  ]

  report = expect_report("mixed_windows", window_rules, "--top 0", visits)
  report.expect_working("siren", [
    "2026-06-12 23:15:00 BST 900 s 0 s 48.0 48.0 47.9 night of 2026-06-12",
  ])
  report.expect_working("minute", [
    "2026-06-12 23:00:00 BST 840 s 840 s 68.0 - - night of 2026-06-12",
  ])
  report.expect_working("paused", [
    "2026-06-12 23:00:00 BST 600 s 0 s 46.0 46.0 45.9 night of 2026-06-12",
  ])
  report.expect_working("curfew", [
    "2026-06-12 22:00:00 BST 900 s 300 s 47.8 38.0 - night of 2026-06-12",
  ])
}

test "passing cars don't excuse a party" with scenarios {
  minutes = List.filled_by(60, minute => "23:{minute.zero_pad(2)}")
  starts = minutes.map(minute => "{minute}:00")
  cars = minutes.chunks(2).map(pair => ("{pair[0]}:10", "{pair[0]}:12"))
  party = WrittenVisit {
    id: "party",
    readings: starts.map(start => (start[..], 60, Level(70))),
    interruptions: cars.map(car => (car.0[..], car.1[..], "siren")),
  }

  report = expect_report("passing_cars", window_rules, "--top 0", [party])
  report.expect_working("party", [
    "rating the worst window 67.3 45.0 exceeds",
    "2026-06-12 23:01:00 BST 886 s 406 s 70.0 70.0 67.3 night of 2026-06-12",
  ])
}

test "a window with few unmixed seconds exceeds just when its least rating does" with scenarios {
  visits = [
    WrittenVisit {
      id: "enough",
      readings: [("23:00:00", 810, 65), ("23:13:30", 90, 55.1)],
      interruptions: [("23:01:40", "23:01:41", "siren")],
    },
    WrittenVisit {
      id: "short",
      readings: [("23:00:00", 810, 65), ("23:13:30", 90, 55)],
      interruptions: [("23:01:40", "23:01:41", "siren")],
    },
  ]

  report = expect_report("few_unmixed", window_rules, "--top 0", visits)
  report.expect_working("enough", [
    "2026-06-12 23:00:00 BST 899 s 809 s 64.6 55.1 45.1 night of 2026-06-12",
  ])
  report.expect_working("short", [
    "2026-06-12 23:00:00 BST 899 s 809 s 64.6 55.0 - night of 2026-06-12",
  ])
}

// The night's least rating is 47.8, whatever the level of the first reading. Without the siren's
// reading, the night is 10 dB clear of its background if that level is 47, and isn't if it's 41.
fn siren_after(id: Str, first_level: Level) -> WrittenVisit {
  WrittenVisit {
    id,
    night_background: 40,
    readings: [("21:50:00", 3600, first_level), ("22:50:00", 300, 70), ("22:55:00", 600, 56)],
    interruptions: [("22:51:00", "22:52:00", "a siren")],
  }
}

test "a night that only a siren lifts clear of its background doesn't exceed" with scenarios {
  visits = [siren_after("doubt", 41), siren_after("shown", 47)]
  report = expect_report("lifted_clear", WrittenRules { min_margin: 10 }.file(), "--top 0", visits)
  report.expect_working("doubt", [
    "night of 2026-06-12 3,840 s 99.7% 58.4 40.0 - 45.0 inconclusive (an interruption may be the cause)",
  ])

  report.expect_working("shown", ["night of 2026-06-12 3,840 s 98.9% 58.6 40.0 47.8 45.0 exceeds"])
}

test "a window that only a siren lifts clear of its background doesn't exceed" with scenarios {
  rules = WrittenRules {
    min_margin: 10,
    night_window: WindowRule { seconds: 3900, min_rated: 600 },
  }

  visits = [siren_after("doubt", 41), siren_after("shown", 47)]
  report = expect_report("lifted_clear_window", rules.file(), "--top 0", visits)
  report.expect_working("doubt", ["rating the worst window - - inconclusive"])
  report.expect_working("shown", ["rating the worst window 47.8 45.0 exceeds"])
}
