// Values that several modules' tests share.

import time
import tzdata
import ./decibels { Level }
import ./legacy { Meter }
import ./periods { Hours, Instant, Schedule }
import ./rules { Rules }
import ./timeline { Interruption, Reading, Span, Timeline }
import ./visits { Background, Visit }
import ./windows { WindowRule }

pub fn instant(text: Str) -> Instant {
  Instant((time.parse(text) else panic("that's a time")).seconds())
}

pub fn schedule_in(zone_name: Str, hours: Hours = usual_hours) -> Schedule {
  Schedule { zone: tzdata.load(zone_name) else panic("that's a zone"), hours }
}

// Day is from 07:00 to 22:00.
pub const usual_hours = Hours { day_starts: 7 * 3600, night_starts: 22 * 3600 }

pub fn usual_rules() -> Rules {
  Rules { schedule: schedule_in("UTC"), day_limit: 55, night_limit: 45, min_margin: 3 }
}

// The night is rated by its worst 15 minutes, of which 10 have to be rated.
pub fn rules_with_night_window() -> Rules {
  Rules { ..usual_rules(), night_window: WindowRule { seconds: 900, min_rated: 600 } }
}

// Returns the span that starts at this time of day on 12 June 2026.
pub fn minutes_from(start: Str, minutes: Int) -> Span {
  at = instant("2026-06-12T{start}:00Z")
  Span { start: at, end: Instant(at + minutes * 60) }
}

pub const true_meter = Meter { calibrator: 94, check_before: 94, check_after: 94 }

// Returns a visit with a meter that needs no correction. A reading is its start, minutes and level,
// and an interruption is its start and minutes.
pub fn visit_with(
  readings: [(Str, Int, Level)],
  interruptions: [(Str, Int)] = [],
  background: Background = Background { day: 10, night: 10 },
) -> Visit {
  Visit {
    id: "V1",
    complaint: "",
    meter: true_meter,
    background,
    timeline: Timeline(
      readings.map(((start, minutes, level)) => Reading {
        span: minutes_from(start, minutes),
        level,
      }),
      interruptions.map(((start, minutes)) => Interruption {
        span: minutes_from(start, minutes),
        reason: "siren",
      }),
    ),
  }
}

// Returns a report's lines, with single spaces between their columns.
pub fn squeezed_lines(report: Str) -> List<Text> {
  report.lines().map(line => line.words().list().join(" "))
}
