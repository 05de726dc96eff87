// To exceed, a period or a window has to be over its limit even if the premises were silent in its
// mixed seconds, and again with just the partly interrupted readings left out.

import server/scenarios
import ../decibels { Level }
import ../windows { WindowRule }
import ./command { RulesEntry, VisitEntry, expect_report }

// The night's least rating is 47.8, whatever the level of the first reading. Without the siren's
// reading, the night is 10 dB clear of its background if that level is 47, and isn't if it's 41.
fn siren_after(id: Str, first_level: Level) -> VisitEntry {
  VisitEntry {
    id,
    night_background: 40,
    readings: [("21:50:00", 3600, first_level), ("22:50:00", 300, 70), ("22:55:00", 600, 56)],
    interruptions: [("22:51:00", "22:52:00", "a siren")],
  }
}

test "a night that only a siren lifts clear of its background doesn't exceed" with scenarios {
  visits = [siren_after("doubt", 41), siren_after("shown", 47)]
  report = expect_report("lifted_clear", RulesEntry { min_margin: 10 }.file(), "--top 0", visits)
  report.expect_working("doubt", [
    "night of 2026-06-12 3,840 s 99.7% 58.4 40.0 - 45.0 inconclusive (an interruption may be the cause)",
  ])

  report.expect_working("shown", ["night of 2026-06-12 3,840 s 98.9% 58.6 40.0 47.8 45.0 exceeds"])
}

test "a window that only a siren lifts clear of its background doesn't exceed" with scenarios {
  rules = RulesEntry { min_margin: 10, night_window: WindowRule { seconds: 3900, min_rated: 600 } }
  visits = [siren_after("doubt", 41), siren_after("shown", 47)]
  report = expect_report("lifted_clear_window", rules.file(), "--top 0", visits)
  report.expect_working("doubt", ["rating the worst window - - inconclusive"])
  report.expect_working("shown", ["rating the worst window 47.8 45.0 exceeds"])
}
