// The report lists the spells that gave each period the most energy.

import server/scenarios
import ./command { WrittenVisit, example_rules, expect_report }

test "barks are one spell across a lull of 59 seconds, but not across one of 60" with scenarios {
  visit = WrittenVisit {
    id: "dog",
    readings: [
      ("23:00:00", 600, 36),
      ("23:10:00", 5, 70),
      ("23:10:05", 59, 36),
      ("23:11:04", 5, 70),
      ("23:11:09", 60, 36),
      ("23:12:09", 5, 70),
      ("23:12:14", 600, 36),
    ],
  }

  report = expect_report("barking", example_rules, "--top 2", [visit])
  report.expect_working("dog", [
    "2026-06-12 23:10:00 BST 69 s 61.6 64.6% night of 2026-06-12",
    "2026-06-12 23:12:09 BST 5 s 70.0 32.2% night of 2026-06-12",
  ])
}

test "equal spells are listed earliest first" with scenarios {
  visit = WrittenVisit {
    id: "tie",
    readings: [
      ("23:00:00", 300, 50.2),
      ("23:10:00", 100, 50.2),
      ("23:11:40", 100, 50.2),
      ("23:13:20", 100, 50.2),
    ],
  }

  report = expect_report("equal_spells", example_rules, "--top 3", [visit])
  report.expect_working("tie", [
    "2026-06-12 23:00:00 BST 300 s 50.2 50.0% night of 2026-06-12",
    "2026-06-12 23:10:00 BST 300 s 50.2 50.0% night of 2026-06-12",
  ])
}
