// A mistake stops the run, with a message and an exit code, before anything is printed.

import server/scenarios { run_command, write_file }
import ../helpers { true_meter }
import ../legacy { Meter }
import ./command {
  WrittenVisit, example_rules, example_visits, refused, visits_file, window_rules, with_examples,
}

fn expect_refusal(visits: [WrittenVisit], message: Str) {
  with_examples(() => {
    write_file("bad", visits_file(visits))
    expect run_command("--rules rules bad") == refused(1, "bad: {message}")
  })
}

fn good_visit() -> WrittenVisit {
  WrittenVisit { id: "good", readings: [("23:00:00", 900, 40)] }
}

test "a meter that drifted stops the run, even after a good visit" with scenarios {
  meter = Meter { ..true_meter, check_after: 96.1 }
  expect_refusal(
    [good_visit(), WrittenVisit { ..good_visit(), id: "drifted", meter }],
    "visit drifted has a check that's more than 2 dB from its calibrator",
  )
}

test "two readings of one second stop the run, even after a good visit" with scenarios {
  doubled = WrittenVisit { id: "doubled", readings: [("23:00:00", 901, 40), ("23:15:00", 900, 40)] }
  expect_refusal([good_visit(), doubled], "visit doubled has two readings for 2026-06-12T22:15:00Z")
}

test "a mistake in either file stops the run before anything is printed" with scenarios {
  with_examples(() => {
    write_file("bad", example_rules.replace("45", "450"))
    expect run_command("--rules bad visits") == refused(1, `bad: "night.limit": must be 0 to 200`)

    write_file("bad", example_visits.replace("V6", "V1"))
    expect run_command("--rules rules bad") == refused(1, "bad: visit V1 is listed twice")

    write_file("bad", example_visits.replace("93.8", "9.4"))
    expect run_command("--rules rules bad")
      == refused(1, "bad: visit V6 has a check that's more than 2 dB from its calibrator")
  })
}

test "a window that needs more seconds than it has is a mistake" with scenarios {
  with_examples(() => {
    write_file("bad", window_rules.replace("600", "901"))
    expect run_command("--rules bad visits")
      == refused(1, `bad: "night.window": min_rated can't be more than seconds`)
  })
}

test "a penalty that's out of range, or has two decimal places, is a mistake" with scenarios {
  expect_refusal(
    [WrittenVisit { ..good_visit(), penalty: each("20.1", "-1", "2.55") }],
    `"[0].penalty": must be 0 to 20, with at most one decimal place`,
  )
}
