// Runs the real main, and the real C module, on a simulated machine. The other files in this folder
// use it to test one rule each, from the input files to the report.

import server/scenarios { CommandResult, run_command, write_file }
import ../decibels { Level }
import ../helpers { squeezed_lines, true_meter }
import ../legacy { Meter }
import ../main
import ../windows { WindowRule }

pub const example_rules: Str = embed "../../examples/rules.json"
pub const window_rules: Str = embed "../../examples/window-rules.json"
pub const example_visits: Str = embed "../../examples/visits.json"
const reports = embed "reports/"

// The machine starts with the examples, in files called "rules" and "visits".
pub fn with_examples(scene: fn()) {
  files = [("rules", example_rules), ("visits", example_visits)]
  scenarios.run(main.main, autostart: false, files: files.map(x => (x.0, x.1.bytes)), scene)
}

pub fn refused(exit_code: u8, message: Str) -> CommandResult {
  CommandResult { exit_code, stderr: "noise-levels: {message}\n" }
}

// Expects the command to print just what's in reports/NAME.txt, and returns that. A test goes on to
// name the lines that it's about.
pub fn expect_report(name: Str, rules: Str, options: Str, visits: [WrittenVisit]) -> Report {
  (_, saved) = reports.first_where(file => file.0 == "{name}.txt") else panic("that's a report")
  text = saved.utf8() else panic("a report is text")
  with_examples(() => {
    write_file("rules", rules)
    write_file("visits", visits_file(visits))
    expect run_command("--rules rules {options} visits") == CommandResult { stdout: text }
  })

  Report { text }
}

pub data Report { text: Text }

// Expects these lines, in this order, in one visit's working. Their columns have single spaces.
pub fn Report.expect_working(self, id: Str, expected: [Str]) {
  lines = @text.lines()
  heading = lines.find_where(line => line.cut(':').0 == id) else panic("that visit has a working")
  below = lines[heading + 1..]
  end = below.find_where(line => not line.is_empty() and not line.starts_with(" ")) else below.size
  expect_lines(below[..end].join("\n"), expected)
}

// Expects these rows, in this order, in the summary.
pub fn Report.expect_summary(self, expected: [Str]) { expect_lines(@text, expected) }

fn expect_lines(text: Str, expected: [Str]) {
  expect squeezed_lines(text).filter(line => expected.has(line)) == expected.map(line => Text(line))
}

// The defaults are those of the example rules.
pub data WrittenRules {
  time_zone: Str = "Europe/London",
  day_starts: Str = "07:00",
  night_starts: Str = "22:00",
  day_limit: Level = 55,
  night_limit: Level = 45,
  min_margin: Level = 3,
  day_window: WindowRule? = none,
  night_window: WindowRule? = none,
}

pub fn WrittenRules.file(self) -> Text {
  """
    \{ "time_zone": "{@time_zone}", "min_margin": {@min_margin},
      "day": {part_object(@day_starts, @day_limit, @day_window)},
      "night": {part_object(@night_starts, @night_limit, @night_window)} }
    """
}

fn part_object(starts: Str, limit: Level, window: WindowRule?) -> Text {
  rule = window.map(given => "\{ \"seconds\": {given.seconds}, \"min_rated\": {given.min_rated} }")
  object([("starts", "\"{starts}\""), ("limit", "{limit}"), ("window", rule)])
}

// A visit as an inspector would write it. A time with no date is on 12 June 2026, in London.
pub data WrittenVisit {
  id: Str,
  complaint: Str? = none,
  meter: Meter = true_meter,
  day_background: Level? = 30,
  night_background: Level? = 30,
  readings: List<(Str, Int, Level)>,          // each one's start, seconds and level
  interruptions: List<(Str, Str, Str)> = [],  // each one's start, end and reason
  penalty: Str? = none,                       // as it's written, so that it may be wrong
}

pub fn visits_file(visits: [WrittenVisit]) -> Text { array(visits.map(visit => visit.object())) }

fn WrittenVisit.object(self) -> Text {
  readings = @readings.map(((start, seconds, level)) => {
    object([("start", quoted_time(start)), ("seconds", "{seconds}"), ("level", "{level}")])
  })

  interruptions = @interruptions.map(((start, end, reason)) => {
    object([("start", quoted_time(start)), ("end", quoted_time(end)), ("reason", "\"{reason}\"")])
  })

  background = object([
    ("day", @day_background.map(level => "{level}")),
    ("night", @night_background.map(level => "{level}")),
  ])

  object([
    ("id", "\"{@id}\""),
    ("complaint", @complaint.map(words => "\"{words}\"")),
    ("meter", meter_object(@meter)),
    ("background", background),
    ("readings", array(readings)),
    ("interruptions", array(interruptions)),
    ("penalty", @penalty.map(amount => Text(amount))),
  ])
}

fn meter_object(meter: Meter) -> Text {
  object([
    ("calibrator", "{meter.calibrator}"),
    ("check_before", "{meter.check_before}"),
    ("check_after", "{meter.check_after}"),
    ("has_windscreen", "{meter.has_windscreen}"),
    ("position", "\"{meter.position.name}\""),
  ])
}

fn quoted_time(given: Str) -> Text {
  if given.contains("T") { "\"{given}\"" } else { "\"2026-06-12T{given}+01:00\"" }
}

// Leaves out a field that has no value.
fn object(fields: [(Str, Text?)]) -> Text {
  members = fields.filter_map(((name, value)) => "\"{name}\": {try value}")
  "\{ {members.join(", ")} }"
}

fn array(items: [Text]) -> Text { "[{items.join(", ")}]" }
