// Values that several modules' tests share.

import time
import tzdata
import ./decibels { Level }
import ./legacy { Meter }
import ./periods { Hours, Instant, Schedule }
import ./rules { Rules }
import ./timeline { Interruption, Reading, Span, Timeline }
import ./visits { Background, Visit }
import ./windows { WindowRule }

pub fn instant(text: Str) -> Instant {
  Instant((time.parse(text) else panic("that's a time")).seconds())
}

pub fn schedule_in(zone_name: Str, hours: Hours = usual_hours) -> Schedule {
  Schedule { zone: tzdata.load(zone_name) else panic("that's a zone"), hours }
}

// Day is from 07:00 to 22:00.
pub const usual_hours = Hours { day_starts: 7 * 3600, night_starts: 22 * 3600 }

pub fn usual_rules() -> Rules {
  Rules { schedule: schedule_in("UTC"), day_limit: 55, night_limit: 45, min_margin: 3 }
}

// The night is rated by its worst 15 minutes, of which 10 have to be rated.
pub fn rules_with_night_window() -> Rules {
  Rules { ..usual_rules(), night_window: WindowRule { seconds: 900, min_rated: 600 } }
}

fn span_from(start: Int, seconds: Int) -> Span {
  Span { start: Instant(start), end: Instant(start + seconds) }
}

pub fn reading_from(start: Int, seconds: Int, level: Level) -> Reading {
  Reading { span: span_from(start, seconds), level }
}

pub fn siren_from(start: Int, seconds: Int) -> Interruption {
  Interruption { span: span_from(start, seconds), reason: "siren" }
}

pub const true_meter = Meter { calibrator: 94, check_before: 94, check_after: 94 }

const faint_background = Background { day: 10, night: 10 }

// Returns a visit with a meter that needs no correction.
pub fn visit_of(
  take readings: List<Reading>,
  take interruptions: List<Interruption> = [],
  background: Background = faint_background,
) -> Visit {
  timeline = Timeline(readings, interruptions)
  Visit { id: "V1", complaint: "", meter: true_meter, background, timeline }
}

// The same, in whole minutes on 12 June 2026. A reading is its time of day, minutes and level, and
// an interruption is its time of day and minutes.
pub fn visit_with(
  readings: [(Str, Int, Level)],
  interruptions: [(Str, Int)] = [],
  background: Background = faint_background,
) -> Visit {
  visit_of(
    readings.map(((start, minutes, level)) => reading_from(on_12_june(start), minutes * 60, level)),
    interruptions.map(((start, minutes)) => siren_from(on_12_june(start), minutes * 60)),
    background,
  )
}

// Takes a time of day in UTC, such as "22:30".
pub fn on_12_june(time_of_day: Str) -> Instant { instant("2026-06-12T{time_of_day}:00Z") }

// Returns a report's lines, with single spaces between their columns.
pub fn squeezed_lines(report: Str) -> List<Text> {
  report.lines().map(line => line.words().list().join(" "))
}
