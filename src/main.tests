// These tests run the real main, and the real C module, on a simulated machine.
import server/scenarios { CommandResult, run_command, start_command, write_file }
import ./decibels { Level }
import ./model { Case, Ranked }

const example_rules: Str = embed "../examples/rules.json"
const window_rules: Str = embed "../examples/window-rules.json"
const example_visits: Str = embed "../examples/visits.json"
const example_report: Str = embed "../examples/report.txt"

fn with_examples(scene: fn()) {
  files = [("rules", example_rules), ("visits", example_visits)]
  scenarios.run(main, autostart: false, files: files.map(x => (x.0, x.1.bytes)), scene)
}

fn refused(exit_code: u8, message: Str) -> CommandResult {
  CommandResult { exit_code, stderr: "noise-levels: {message}\n" }
}

const summary = """
  Visit  Earlier  Now           Relied on averaging  Changed by
  V1     within   exceeds       yes                  time-weighted energy
  V2     exceeds  exceeds       no                   -
  V3     exceeds  within        no                   excluding interruptions
  V4     within   exceeds       no                   separating day and night
  V5     exceeds  inconclusive  no                   allowing for background
  V6     within   within        no                   -

  Of 6 earlier findings, 4 changed, and 1 relied on averaging decibels directly.

  """

test "the example visits are compared" with scenarios {
  with_examples(() => {
    expect run_command("--rules rules --summary visits") == CommandResult { stdout: summary }
    expect run_command("--rules rules visits") == CommandResult { stdout: example_report }
  })
}

test "the user's rules decide the findings" with scenarios {
  with_examples(() => {
    write_file("rules", example_rules.replace(`"min_margin": 3`, `"min_margin": 1.9`))
    expect run_command("--rules rules visits").stdout.contains("V5     exceeds  within")
  })
}

test "--top says how many spells are listed" with scenarios {
  with_examples(() => {
    one_each = run_command("--rules rules --top 1 visits").stdout
    expect one_each.contains("23:04:00 BST") and not one_each.contains("23:16:00 BST")
    expect not run_command("--rules rules --top 0 visits").stdout.contains("Spell")
    expect run_command("--rules rules --top -1 visits").exit_code == 2
  })
}

test "a file with no visits has no findings" with scenarios {
  with_examples(() => {
    write_file("visits", "[]")
    expect run_command("--rules rules visits").stdout.contains("Of 0 earlier findings, 0 changed")
  })
}

test "a mistake in either file stops the run before anything is printed" with scenarios {
  with_examples(() => {
    write_file("bad", example_rules.replace("45", "450"))
    expect run_command("--rules bad visits") == refused(1, `bad: "night.limit": must be 0 to 200`)

    write_file("bad", example_visits.replace("V6", "V1"))
    expect run_command("--rules rules bad") == refused(1, "bad: visit V1 is listed twice")

    write_file("bad", example_visits.replace("93.8", "9.4"))
    expect run_command("--rules rules bad")
      == refused(1, "bad: visit V6 has a check that's more than 2 dB from its calibrator")
  })
}

test "a missing file or option exits with 2" with scenarios {
  with_examples(() => {
    expect run_command("--rules rules gone") == refused(2, "gone: no such file or folder")
    expect run_command("visits").exit_code == 2
  })
}

test "a report that can't be written exits with 3" with scenarios {
  with_examples(() => {
    process = start_command("--rules rules visits")
    process.close_output()
    expect process.wait_for_exit(1m) == 3
  })
}

// Returns the report's lines, with single spaces between their columns.
fn report_for(case: Case) -> List<Text> {
  write_file("rules", case.rules_file())
  write_file("visits", case.visits_file())
  result = run_command("--rules rules --top 1000 visits")
  expect result.exit_code == 0 and result.stderr == ""
  result.stdout.lines().map(line => line.words().list().join(" "))
}

// Returns the rows below a table's titles, or no rows if the report has no such table.
fn rows_under(lines: [Text], titles: Str) -> List<Text> {
  table_lines = lines
      .split_where(line => line.is_empty())
      .first_where(section => section.first()?.starts_with(titles) == true)
    else return []
  copy table_lines[1..]
}

// Expects the lines to be just these rows, from the largest share, and returns them in that order.
// The model adds its floats in another order, so a tie may go either way.
fn expect_ranked(lines: [Text], rows: [Ranked]) -> List<Ranked> {
  texts = lines.map(line => line.words().filter(word => not word.ends_with("%")).join(" "))
  expect texts.sorted() == rows.map(row => copy row.line).sorted()

  ranked = texts.filter_map(text => copy rows.first_where(row => row.line == text))
  for at, row in ranked {
    shown = lines[at].words().filter_map(word => word.strip_suffix("%")?.to_float())
    expect shown is [percent] and (percent - row.percent).abs() <= 0.05 + 1e-9
    expect at == 0 or ranked[at - 1].percent >= row.percent - 1e-9
  }

  ranked
}

// Compares all but the spells, and returns the periods in the report's order.
fn expect_as_modeled(lines: [Text], case: Case) -> List<Ranked> {
  expect lines[..4] == case.summary_lines()
  expect rows_under(lines, "Step Level") == case.step_lines()
  expect rows_under(lines, "V1") == case.account_lines()
  expect rows_under(lines, "Interruption from") == case.interruption_lines()

  periods = expect_ranked(rows_under(lines, "Period Rated"), case.period_rows())
  expect rows_under(lines, "Without mixed")
    == periods.filter_map(row => case.unmixed_line(row.period))
  expect rows_under(lines, "Worst window")
    == periods.filter_map(row => case.window_line(row.period))
  periods
}

test "with windows, the report agrees with a plain model" (drawn: Case) with scenarios {
  case = Case { ..drawn, penalty: each(none, drawn.penalty) }
  with_examples(() => { _ = expect_as_modeled(report_for(case), case) })
}

test "the report agrees with a plain model, as the clocks change" (drawn: Case) with scenarios {
  case = Case { ..drawn, windows: [none, none], penalty: each(none, drawn.penalty) }
  with_examples(() => {
    lines = report_for(case)
    periods = expect_as_modeled(lines, case)

    // Each period's spells are together, and the periods are in the same order in each table.
    var spell_lines = rows_under(lines, "Spell from")
    for period in periods {
      spells = case.spell_rows(period.period)
      _ = expect_ranked(spell_lines.first_items(spells.size), spells)
      spell_lines.remove_range(0, spells.size)
    }

    expect spell_lines.is_empty()
  })
}

// Returns a visit in London. A reading is its start, seconds and level, and a siren is its start
// and end.
fn london_visit(
  id: Str,
  readings: [(Str, Int, Level)],
  sirens: [(Str, Str)] = [],
  background: Str = `"day": 30, "night": 30`,
  position: Str = "free_field",
) -> Text {
  reading_entries = readings.map(((start, seconds, level)) => {
    "\{ \"start\": {london_time(start)}, \"seconds\": {seconds}, \"level\": {level} }"
  })

  siren_entries = sirens.map(((start, end)) => {
    "\{ \"start\": {london_time(start)}, \"end\": {london_time(end)}, \"reason\": \"siren\" }"
  })

  """
    \{ "id": "{id}", "background": \{ {background} },
      "meter": \{ "calibrator": 94, "check_before": 94, "check_after": 94, "position": "{position}" },
      "readings": [{reading_entries.join(", ")}], "interruptions": [{siren_entries.join(", ")}] }
    """
}

// A time with no date is on 12 June 2026.
fn london_time(clock: Str) -> Text {
  if clock.contains("T") { "\"{clock}\"" } else { "\"2026-06-12T{clock}+01:00\"" }
}

fn expect_output_under(rules_file: Str, options: Str, entries: [Text], stdout: Str) {
  with_examples(() => {
    write_file("rules", rules_file)
    write_file("visits", "[{entries.join(", ")}]")
    expect run_command("--rules rules {options} visits") == CommandResult { stdout }
  })
}

// Expects this output under the example rules, but with these limits by day and by night.
fn expect_output(options: Str, limits: (Int, Int), entries: [Text], stdout: Str) {
  rules_file = """
    \{ "time_zone": "Europe/London", "min_margin": 3,
      "day": \{ "starts": "07:00", "limit": {limits.0} }, "night": \{ "starts": "22:00", "limit": {limits.1} } }
    """
  expect_output_under(rules_file, options, entries, stdout)
}

test "a window that needs more seconds than it has is a mistake" with scenarios {
  with_examples(() => {
    write_file("bad", window_rules.replace("600", "901"))
    expect run_command("--rules bad visits")
      == refused(1, `bad: "night.window": min_rated can't be more than seconds`)
  })
}

fn with_penalty(penalty: Str, entry: Str) -> Text {
  entry.replace(`"id"`, "\"penalty\": {penalty}, \"id\"")
}

fn heat_pump(id: Str) -> Text {
  london_visit(id, [("23:00:00", 900, 43)], background: `"night": 33`)
}

test "a hum that's within its limit exceeds with a penalty" with scenarios {
  entry = heat_pump("hum").replace(`"meter"`, `"complaint": "A heat pump", "meter"`)
  expect_output("", (55, 45), [with_penalty("5", entry)], """
    Visit  Earlier  Now      Relied on averaging  Changed by
    hum    within   exceeds  no                   adding the penalty

    Of 1 earlier finding, 1 changed, and 0 relied on averaging decibels directly.

    hum: A heat pump
      Measured 900 s: 900 s rated and 0 s excluded. Unmeasured gaps: 0 s.
      Levels are in dB, after a meter correction of 0.0.
      Ratings include a penalty of 5.0 dB.

      Step                      Level  Limit  Finding
      average of decibels        43.0   45.0  within
      time-weighted energy       43.0   45.0  within
      excluding interruptions    43.0   45.0  within
      separating day and night   43.0   45.0  within
      allowing for background    42.5   45.0  within
      adding the penalty         47.5   45.0  exceeds

      Period               Rated  Energy  Measured  Background  Rating  Limit  Finding
      night of 2026-06-12  900 s  100.0%      43.0        33.0    47.5   45.0  exceeds

      Spell from               Lasted  Level  Energy  Of the
      2026-06-12 23:00:00 BST   900 s   43.0  100.0%  night of 2026-06-12

    """)
}

test "a sum that equals the limit is within it, and a penalty of 0 is none" with scenarios {
  entries = [
    with_penalty("2.5", heat_pump("equal")),
    with_penalty("2.6", heat_pump("over")),
    with_penalty("0", heat_pump("zero")),
    heat_pump("none"),
  ]

  expect_output("--top 0", (55, 45), entries, """
    Visit  Earlier  Now      Relied on averaging  Changed by
    equal  within   within   no                   -
    over   within   exceeds  no                   adding the penalty
    zero   within   within   no                   -
    none   within   within   no                   -

    Of 4 earlier findings, 1 changed, and 0 relied on averaging decibels directly.

    equal
      Measured 900 s: 900 s rated and 0 s excluded. Unmeasured gaps: 0 s.
      Levels are in dB, after a meter correction of 0.0.
      Ratings include a penalty of 2.5 dB.

      Step                      Level  Limit  Finding
      average of decibels        43.0   45.0  within
      time-weighted energy       43.0   45.0  within
      excluding interruptions    43.0   45.0  within
      separating day and night   43.0   45.0  within
      allowing for background    42.5   45.0  within
      adding the penalty         45.0   45.0  within

      Period               Rated  Energy  Measured  Background  Rating  Limit  Finding
      night of 2026-06-12  900 s  100.0%      43.0        33.0    45.0   45.0  within

    over
      Measured 900 s: 900 s rated and 0 s excluded. Unmeasured gaps: 0 s.
      Levels are in dB, after a meter correction of 0.0.
      Ratings include a penalty of 2.6 dB.

      Step                      Level  Limit  Finding
      average of decibels        43.0   45.0  within
      time-weighted energy       43.0   45.0  within
      excluding interruptions    43.0   45.0  within
      separating day and night   43.0   45.0  within
      allowing for background    42.5   45.0  within
      adding the penalty         45.1   45.0  exceeds

      Period               Rated  Energy  Measured  Background  Rating  Limit  Finding
      night of 2026-06-12  900 s  100.0%      43.0        33.0    45.1   45.0  exceeds

    zero
      Measured 900 s: 900 s rated and 0 s excluded. Unmeasured gaps: 0 s.
      Levels are in dB, after a meter correction of 0.0.

      Step                      Level  Limit  Finding
      average of decibels        43.0   45.0  within
      time-weighted energy       43.0   45.0  within
      excluding interruptions    43.0   45.0  within
      separating day and night   43.0   45.0  within
      allowing for background    42.5   45.0  within

      Period               Rated  Energy  Measured  Background  Rating  Limit  Finding
      night of 2026-06-12  900 s  100.0%      43.0        33.0    42.5   45.0  within

    none
      Measured 900 s: 900 s rated and 0 s excluded. Unmeasured gaps: 0 s.
      Levels are in dB, after a meter correction of 0.0.

      Step                      Level  Limit  Finding
      average of decibels        43.0   45.0  within
      time-weighted energy       43.0   45.0  within
      excluding interruptions    43.0   45.0  within
      separating day and night   43.0   45.0  within
      allowing for background    42.5   45.0  within

      Period               Rated  Energy  Measured  Background  Rating  Limit  Finding
      night of 2026-06-12  900 s  100.0%      43.0        33.0    42.5   45.0  within

    """)
}

test "a penalty goes on the day and the night, but not on their spells" with scenarios {
  press = london_visit(
    "press",
    [("21:30:00", 1800, 52), ("22:00:00", 600, 45), ("22:10:00", 120, 75), ("22:12:00", 600, 45)],
    [("22:10:00", "22:12:00")],
    background: `"day": 41, "night": 34`,
    position: "near_facade",
  )

  expect_output("", (55, 45), [with_penalty("4", press.replace("siren", "a train"))], """
    Visit  Earlier  Now      Relied on averaging  Changed by
    press  within   exceeds  yes                  adding the penalty

    Of 1 earlier finding, 1 changed, and 1 relied on averaging decibels directly.

    press
      Measured 3,120 s: 3,000 s rated and 120 s excluded. Unmeasured gaps: 0 s.
      Levels are in dB, after a meter correction of -3.0.
      Ratings include a penalty of 4.0 dB.

      Step                      Level  Limit  Finding
      average of decibels        51.3   55.0  within
      time-weighted energy       58.2   55.0  exceeds
      excluding interruptions    47.3   55.0  within
      separating day and night   42.0   45.0  within
      allowing for background    41.6   45.0  within
      adding the penalty         45.6   45.0  exceeds

      Period                 Rated  Energy  Measured  Background  Rating  Limit  Finding
      day of 2026-06-12    1,800 s   88.3%      49.0        38.0    52.6   55.0  within
      night of 2026-06-12  1,200 s   11.7%      42.0        31.0    45.6   45.0  exceeds

      Spell from                Lasted  Level  Energy  Of the
      2026-06-12 21:30:00 BST  1,800 s   49.0  100.0%  day of 2026-06-12
      2026-06-12 22:00:00 BST    600 s   42.0   50.0%  night of 2026-06-12
      2026-06-12 22:12:00 BST    600 s   42.0   50.0%  night of 2026-06-12

      Interruption from        Excluded  Reason
      2026-06-12 22:10:00 BST     120 s  a train

    """)
}

test "a penalty goes on the worst window, of its own visit alone" with scenarios {
  readings: List<(Str, Int, Level)> = [
    ("22:00:00", 3600, 36),
    ("23:00:00", 900, 42),
    ("23:15:00", 2700, 36),
  ]
  [fan, plain] = ["fan", "plain"].map(id => london_visit(id, readings, background: `"night": 30`))
    else panic("there are two")
  expect_output_under(window_rules, "--top 0", [with_penalty("5", fan), plain], """
    Visit  Earlier  Now      Relied on averaging  Changed by
    fan    within   exceeds  no                   adding the penalty
    plain  within   within   no                   -

    Of 2 earlier findings, 1 changed, and 0 relied on averaging decibels directly.

    fan
      Measured 7,200 s: 7,200 s rated and 0 s excluded. Unmeasured gaps: 0 s.
      Levels are in dB, after a meter correction of 0.0.
      Ratings include a penalty of 5.0 dB.

      Step                      Level  Limit  Finding
      average of decibels        38.0   45.0  within
      time-weighted energy       37.4   45.0  within
      excluding interruptions    37.4   45.0  within
      separating day and night   37.4   45.0  within
      allowing for background    36.5   45.0  within
      rating the worst window    41.7   45.0  within
      adding the penalty         46.7   45.0  exceeds

      Period                 Rated  Energy  Measured  Background  Rating  Limit  Finding
      night of 2026-06-12  7,200 s  100.0%      37.4        30.0    46.7   45.0  exceeds

      Worst window from        Rated  Mixed  Measured  Unmixed  Rating  Of the
      2026-06-12 23:00:00 BST  900 s    0 s      42.0     42.0    46.7  night of 2026-06-12

    plain
      Measured 7,200 s: 7,200 s rated and 0 s excluded. Unmeasured gaps: 0 s.
      Levels are in dB, after a meter correction of 0.0.

      Step                      Level  Limit  Finding
      average of decibels        38.0   45.0  within
      time-weighted energy       37.4   45.0  within
      excluding interruptions    37.4   45.0  within
      separating day and night   37.4   45.0  within
      allowing for background    36.5   45.0  within
      rating the worst window    41.7   45.0  within

      Period                 Rated  Energy  Measured  Background  Rating  Limit  Finding
      night of 2026-06-12  7,200 s  100.0%      37.4        30.0    41.7   45.0  within

      Worst window from        Rated  Mixed  Measured  Unmixed  Rating  Of the
      2026-06-12 23:00:00 BST  900 s    0 s      42.0     42.0    41.7  night of 2026-06-12

    """)
}

test "the summary and its totals follow the penalty" with scenarios {
  bangs = london_visit(
    "bangs",
    [("23:00:00", 420, 36), ("23:07:00", 60, 60), ("23:08:00", 420, 36)],
    background: `"night": 33`,
  )

  entries = [
    with_penalty("3", london_visit("stands", [("23:00:00", 900, 46)], background: `"night": 42`)),
    with_penalty("6", bangs),
    with_penalty("20", london_visit("most", [("10:00:00", 900, 35)], background: `"day": 25`)),
  ]

  expect_output("--summary", (55, 45), entries, """
    Visit   Earlier  Now      Relied on averaging  Changed by
    stands  exceeds  exceeds  no                   -
    bangs   within   exceeds  yes                  time-weighted energy
    most    within   within   no                   -

    Of 3 earlier findings, 1 changed, and 1 relied on averaging decibels directly.

    """)
}

test "a penalty that's out of range, or has two decimal places, is a mistake" with scenarios {
  penalty = each("20.1", "-1", "2.55")
  with_examples(() => {
    write_file("bad", "[{with_penalty(penalty, heat_pump("hum"))}]")
    expect run_command("--rules rules bad")
      == refused(1, `bad: "[0].penalty": must be 0 to 20, with at most one decimal place`)
  })
}

test "a hum that's too short for a window isn't cleared if its penalty puts it over"
    with scenarios {
  entries = [
    with_penalty("6", london_visit("hum", [("23:00:00", 900, 36), ("23:50:00", 599, 45)])),
    with_penalty("6", london_visit("equal", [("23:00:00", 900, 36), ("23:50:00", 599, 39)])),
    with_penalty("6", london_visit("over", [("23:00:00", 900, 36), ("23:50:00", 599, 39.1)])),
  ]

  expect_output_under(window_rules, "--top 0", entries, """
    Visit  Earlier  Now           Relied on averaging  Changed by
    hum    within   inconclusive  no                   adding the penalty
    equal  within   within        no                   -
    over   within   inconclusive  no                   adding the penalty

    Of 3 earlier findings, 2 changed, and 0 relied on averaging decibels directly.

    hum
      Measured 1,499 s: 1,499 s rated and 0 s excluded. Unmeasured gaps: 2,100 s.
      Levels are in dB, after a meter correction of 0.0.
      Ratings include a penalty of 6.0 dB.

      Step                      Level  Limit  Finding
      average of decibels        40.5   45.0  within
      time-weighted energy       41.8   45.0  within
      excluding interruptions    41.8   45.0  within
      separating day and night   41.8   45.0  within
      allowing for background    41.5   45.0  within
      rating the worst window    34.7   45.0  within
      adding the penalty            -      -  inconclusive

      Period                 Rated  Energy  Measured  Background  Rating  Limit  Finding
      night of 2026-06-12  1,499 s  100.0%      41.8        30.0       -   45.0  inconclusive (too little was measured)

      Worst window from        Rated  Mixed  Measured  Unmixed  Rating  Of the
      2026-06-12 23:00:00 BST  900 s    0 s      36.0     36.0    40.7  night of 2026-06-12

    equal
      Measured 1,499 s: 1,499 s rated and 0 s excluded. Unmeasured gaps: 2,100 s.
      Levels are in dB, after a meter correction of 0.0.
      Ratings include a penalty of 6.0 dB.

      Step                      Level  Limit  Finding
      average of decibels        37.5   45.0  within
      time-weighted energy       37.5   45.0  within
      excluding interruptions    37.5   45.0  within
      separating day and night   37.5   45.0  within
      allowing for background    36.6   45.0  within
      rating the worst window    34.7   45.0  within
      adding the penalty         40.7   45.0  within

      Period                 Rated  Energy  Measured  Background  Rating  Limit  Finding
      night of 2026-06-12  1,499 s  100.0%      37.5        30.0    40.7   45.0  within

      Worst window from        Rated  Mixed  Measured  Unmixed  Rating  Of the
      2026-06-12 23:00:00 BST  900 s    0 s      36.0     36.0    40.7  night of 2026-06-12

    over
      Measured 1,499 s: 1,499 s rated and 0 s excluded. Unmeasured gaps: 2,100 s.
      Levels are in dB, after a meter correction of 0.0.
      Ratings include a penalty of 6.0 dB.

      Step                      Level  Limit  Finding
      average of decibels        37.6   45.0  within
      time-weighted energy       37.5   45.0  within
      excluding interruptions    37.5   45.0  within
      separating day and night   37.5   45.0  within
      allowing for background    36.6   45.0  within
      rating the worst window    34.7   45.0  within
      adding the penalty            -      -  inconclusive

      Period                 Rated  Energy  Measured  Background  Rating  Limit  Finding
      night of 2026-06-12  1,499 s  100.0%      37.5        30.0       -   45.0  inconclusive (too little was measured)

      Worst window from        Rated  Mixed  Measured  Unmixed  Rating  Of the
      2026-06-12 23:00:00 BST  900 s    0 s      36.0     36.0    40.7  night of 2026-06-12

    """)
}
