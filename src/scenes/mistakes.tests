// A mistake stops the run, with a message and an exit code, before anything is printed.

import server/scenarios { run_command, write_file }
import ../helpers { true_meter }
import ../legacy { Meter }
import ./command { VisitEntry, refused, visits_file, with_examples }

fn expect_refusal(visits: [VisitEntry], message: Str) {
  with_examples(() => {
    write_file("bad", visits_file(visits))
    expect run_command("--rules rules bad") == refused(1, "bad: {message}")
  })
}

fn good_visit() -> VisitEntry { VisitEntry { id: "good", readings: [("23:00:00", 900, 40)] } }

test "a meter that drifted stops the run, even after a good visit" with scenarios {
  meter = Meter { ..true_meter, check_after: 96.1 }
  expect_refusal(
    [good_visit(), VisitEntry { ..good_visit(), id: "drifted", meter }],
    "visit drifted has a check that's more than 2 dB from its calibrator",
  )
}

test "two readings of one second stop the run, even after a good visit" with scenarios {
  doubled = VisitEntry { id: "doubled", readings: [("23:00:00", 901, 40), ("23:15:00", 900, 40)] }
  expect_refusal([good_visit(), doubled], "visit doubled has two readings for 2026-06-12T22:15:00Z")
}
