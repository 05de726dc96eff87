// These tests run the real main, and the real C module, on a simulated machine.
import server/scenarios { CommandResult, run_command, start_command, write_file }
import ./decibels { Level }
import ./model { Case, Ranked }

const example_rules: Str = embed "../examples/rules.json"
const example_visits: Str = embed "../examples/visits.json"
const example_report: Str = embed "../examples/report.txt"

fn with_examples(scene: fn()) {
  files = [("rules", example_rules), ("visits", example_visits)]
  scenarios.run(main, autostart: false, files: files.map(x => (x.0, x.1.bytes)), scene)
}

fn refused(exit_code: u8, message: Str) -> CommandResult {
  CommandResult { exit_code, stderr: "noise-levels: {message}\n" }
}

const summary = """
  Visit  Earlier  Now           Relied on averaging  Changed by
  V1     within   exceeds       yes                  time-weighted energy
  V2     exceeds  exceeds       no                   -
  V3     exceeds  within        no                   excluding interruptions
  V4     within   exceeds       no                   separating day and night
  V5     exceeds  inconclusive  no                   allowing for background
  V6     within   within        no                   -

  Of 6 earlier findings, 4 changed, and 1 relied on averaging decibels directly.

  """

test "the example visits are compared" with scenarios {
  with_examples(() => {
    expect run_command("--rules rules --summary visits") == CommandResult { stdout: summary }
    expect run_command("--rules rules visits") == CommandResult { stdout: example_report }
  })
}

test "the user's rules decide the findings" with scenarios {
  with_examples(() => {
    write_file("rules", example_rules.replace(`"min_margin": 3`, `"min_margin": 1.9`))
    expect run_command("--rules rules visits").stdout.contains("V5     exceeds  within")
  })
}

test "--top says how many spells are listed" with scenarios {
  with_examples(() => {
    one_each = run_command("--rules rules --top 1 visits").stdout
    expect one_each.contains("23:04:00 BST") and not one_each.contains("23:16:00 BST")
    expect not run_command("--rules rules --top 0 visits").stdout.contains("Spell")
    expect run_command("--rules rules --top -1 visits").exit_code == 2
  })
}

test "a file with no visits has no findings" with scenarios {
  with_examples(() => {
    write_file("visits", "[]")
    expect run_command("--rules rules visits").stdout.contains("Of 0 earlier findings, 0 changed")
  })
}

test "a mistake in either file stops the run before anything is printed" with scenarios {
  with_examples(() => {
    write_file("bad", example_rules.replace("45", "450"))
    expect run_command("--rules bad visits") == refused(1, `bad: "night.limit": must be 0 to 200`)

    write_file("bad", example_visits.replace("V6", "V1"))
    expect run_command("--rules rules bad") == refused(1, "bad: visit V1 is listed twice")

    write_file("bad", example_visits.replace("93.8", "9.4"))
    expect run_command("--rules rules bad")
      == refused(1, "bad: visit V6 has a check that's more than 2 dB from its calibrator")
  })
}

test "a missing file or option exits with 2" with scenarios {
  with_examples(() => {
    expect run_command("--rules rules gone") == refused(2, "gone: no such file or folder")
    expect run_command("visits").exit_code == 2
  })
}

test "a report that can't be written exits with 3" with scenarios {
  with_examples(() => {
    process = start_command("--rules rules visits")
    process.close_output()
    expect process.wait_for_exit(1m) == 3
  })
}

// Returns the report's lines, with single spaces between their columns.
fn report_for(case: Case) -> List<Text> {
  write_file("rules", case.rules_file())
  write_file("visits", case.visits_file())
  result = run_command("--rules rules --top 1000 visits")
  expect result.exit_code == 0 and result.stderr == ""
  result.stdout.lines().map(line => line.words().list().join(" "))
}

// Returns the rows below a table's titles, or no rows if the report has no such table.
fn rows_under(lines: [Text], titles: Str) -> List<Text> {
  table_lines = lines
      .split_where(line => line.is_empty())
      .first_where(section => section.first()?.starts_with(titles) == true)
    else return []
  copy table_lines[1..]
}

// Expects the lines to be just these rows, from the largest share, and returns them in that order.
// The model adds its floats in another order, so a tie may go either way.
fn expect_ranked(lines: [Text], rows: [Ranked]) -> List<Ranked> {
  texts = lines.map(line => line.words().filter(word => not word.ends_with("%")).join(" "))
  expect texts.sorted() == rows.map(row => copy row.line).sorted()

  ranked = texts.filter_map(text => copy rows.first_where(row => row.line == text))
  for at, row in ranked {
    shown = lines[at].words().filter_map(word => word.strip_suffix("%")?.to_float())
    expect shown is [percent] and (percent - row.percent).abs() <= 0.05 + 1e-9
    expect at == 0 or ranked[at - 1].percent >= row.percent - 1e-9
  }

  ranked
}

test "the report agrees with a plain model, as the clocks change" (case: Case) with scenarios {
  with_examples(() => {
    lines = report_for(case)
    expect lines[..4] == case.summary_lines()
    expect rows_under(lines, "Step Level") == case.step_lines()
    expect rows_under(lines, "V1") == case.account_lines()
    expect rows_under(lines, "Interruption from") == case.interruption_lines()

    periods = expect_ranked(rows_under(lines, "Period Rated"), case.period_rows())
    expect rows_under(lines, "Without mixed")
      == periods.filter_map(row => case.unmixed_line(row.period))

    // Each period's spells are together, and the periods are in the same order in each table.
    var spell_lines = rows_under(lines, "Spell from")
    for period in periods {
      spells = case.spell_rows(period.period)
      _ = expect_ranked(spell_lines.first_items(spells.size), spells)
      spell_lines.remove_range(0, spells.size)
    }

    expect spell_lines.is_empty()
  })
}

// Returns a visit on 12 June 2026 in London, with a background of 30 and no correction. A reading
// is its start, seconds and level, and a siren is its start and end.
fn london_visit(id: Str, readings: [(Str, Int, Level)], sirens: [(Str, Str)] = []) -> Text {
  reading_entries = readings.map(((start, seconds, level)) => {
    "\{ \"start\": {london_time(start)}, \"seconds\": {seconds}, \"level\": {level} }"
  })

  siren_entries = sirens.map(((start, end)) => {
    "\{ \"start\": {london_time(start)}, \"end\": {london_time(end)}, \"reason\": \"siren\" }"
  })

  """
    \{ "id": "{id}", "background": \{ "day": 30, "night": 30 },
      "meter": \{ "calibrator": 94, "check_before": 94, "check_after": 94 },
      "readings": [{reading_entries.join(", ")}], "interruptions": [{siren_entries.join(", ")}] }
    """
}

fn london_time(clock: Str) -> Text { "\"2026-06-12T{clock}+01:00\"" }

// Expects this output under the example rules, but with these limits by day and by night.
fn expect_output(options: Str, limits: (Int, Int), entries: [Text], stdout: Str) {
  with_examples(() => {
    write_file(
      "rules",
      """
        \{ "time_zone": "Europe/London", "min_margin": 3,
          "day": \{ "starts": "07:00", "limit": {limits.0} }, "night": \{ "starts": "22:00", "limit": {limits.1} } }
        """,
    )
    write_file("visits", "[{entries.join(", ")}]")
    expect run_command("--rules rules {options} visits") == CommandResult { stdout }
  })
}

test "music that stops at the curfew is inconclusive, and the report says why" with scenarios {
  visit =
    london_visit("curfew", [("21:35:00", 900, 54), ("21:50:00", 900, 52.3), ("22:05:00", 900, 38)])
  expect_output("--top 3", (55, 45), [visit], """
    Visit   Earlier  Now           Relied on averaging  Changed by
    curfew  within   inconclusive  no                   separating day and night

    Of 1 earlier finding, 1 changed, and 0 relied on averaging decibels directly.

    curfew
      Measured 2,700 s: 2,700 s rated and 0 s excluded. Unmeasured gaps: 0 s.
      Levels are in dB, after a meter correction of 0.0.

      Step                      Level  Limit  Finding
      average of decibels        48.1   55.0  within
      time-weighted energy       51.5   55.0  within
      excluding interruptions    51.5   55.0  within
      separating day and night      -      -  inconclusive
      allowing for background       -      -  inconclusive

      Period                 Rated  Energy  Measured  Background  Rating  Limit  Finding
      day of 2026-06-12    1,500 s   85.3%      53.4        30.0    53.4   55.0  within
      night of 2026-06-12  1,200 s   14.7%      46.7        30.0       -   45.0  inconclusive (the day's sound may be the cause)

      Without mixed readings  Rated  Measured  Rating
      night of 2026-06-12     900 s      38.0    37.3

      Spell from               Lasted  Level  Energy  Of the
      2026-06-12 21:35:00 BST   900 s   54.0   68.9%  day of 2026-06-12
      2026-06-12 21:50:00 BST   600 s   52.3   31.1%  day of 2026-06-12
      2026-06-12 22:00:00 BST   300 s   52.3   90.0%  night of 2026-06-12
      2026-06-12 22:05:00 BST   900 s   38.0   10.0%  night of 2026-06-12

    """)
}

test "only a reading that runs across the boundary is mixed" with scenarios {
  entries = [
    london_visit("stopped", [("21:45:00", 900, 54), ("22:00:00", 900, 38)]),
    london_visit("on-the-hour", [("21:45:00", 900, 54), ("22:00:00", 900, 52)]),
    london_visit("one-second", [("21:00:00", 3601, 50)]),
    london_visit("played-on", [("21:50:00", 900, 52), ("22:05:00", 900, 52)]),
    london_visit("loud", [("21:00:00", 7200, 70)]),
    london_visit("quiet", [("21:00:00", 7200, 40)]),
    london_visit("dawn", [("06:40:00", 900, 38), ("06:55:00", 900, 53)]),
  ]

  expect_output("--summary", (55, 45), entries, """
    Visit        Earlier  Now           Relied on averaging  Changed by
    stopped      within   within        no                   -
    on-the-hour  within   exceeds       no                   separating day and night
    one-second   within   inconclusive  no                   separating day and night
    played-on    within   exceeds       no                   separating day and night
    loud         exceeds  exceeds       no                   -
    quiet        within   within        no                   -
    dawn         exceeds  inconclusive  no                   separating day and night

    Of 7 earlier findings, 4 changed, and 0 relied on averaging decibels directly.

    """)
}

test "a night exceeds only by its own readings, and has their rating" with scenarios {
  entries = [
    london_visit("loud", [("21:00:00", 7200, 70)]),
    london_visit("played-on", [("21:50:00", 900, 54), ("22:05:00", 900, 49)]),
  ]

  expect_output("--top 0", (55, 45), entries, """
    Visit      Earlier  Now      Relied on averaging  Changed by
    loud       exceeds  exceeds  no                   -
    played-on  within   exceeds  no                   separating day and night

    Of 2 earlier findings, 1 changed, and 0 relied on averaging decibels directly.

    loud
      Measured 7,200 s: 7,200 s rated and 0 s excluded. Unmeasured gaps: 0 s.
      Levels are in dB, after a meter correction of 0.0.

      Step                      Level  Limit  Finding
      average of decibels        70.0   55.0  exceeds
      time-weighted energy       70.0   55.0  exceeds
      excluding interruptions    70.0   55.0  exceeds
      separating day and night   70.0   55.0  exceeds
      allowing for background    70.0   55.0  exceeds

      Period                 Rated  Energy  Measured  Background  Rating  Limit  Finding
      day of 2026-06-12    3,600 s   50.0%      70.0        30.0    70.0   55.0  exceeds
      night of 2026-06-12  3,600 s   50.0%      70.0        30.0       -   45.0  inconclusive (the day's sound may be the cause)

      Without mixed readings  Rated  Measured  Rating
      night of 2026-06-12       0 s         -       -

    played-on
      Measured 1,800 s: 1,800 s rated and 0 s excluded. Unmeasured gaps: 0 s.
      Levels are in dB, after a meter correction of 0.0.

      Step                      Level  Limit  Finding
      average of decibels        51.5   55.0  within
      time-weighted energy       52.2   55.0  within
      excluding interruptions    52.2   55.0  within
      separating day and night   49.0   45.0  exceeds
      allowing for background    48.9   45.0  exceeds

      Period                 Rated  Energy  Measured  Background  Rating  Limit  Finding
      day of 2026-06-12      600 s   50.6%      54.0        30.0    54.0   55.0  within
      night of 2026-06-12  1,200 s   49.4%      50.9        30.0    48.9   45.0  exceeds

      Without mixed readings  Rated  Measured  Rating
      night of 2026-06-12     900 s      49.0    48.9

    """)
}

test "the report has the premises' rating, and still shows the siren's energy" with scenarios {
  visit = london_visit(
    "siren",
    [("23:00:00", 900, 68), ("23:15:00", 900, 48)],
    [("23:05:00", "23:06:00")],
  )
  expect_output("--top 3", (55, 45), [visit], """
    Visit  Earlier  Now      Relied on averaging  Changed by
    siren  exceeds  exceeds  no                   -

    Of 1 earlier finding, 0 changed, and 0 relied on averaging decibels directly.

    siren
      Measured 1,800 s: 1,740 s rated and 60 s excluded. Unmeasured gaps: 0 s.
      Levels are in dB, after a meter correction of 0.0.
      For 840 s of those rated, the level is from a reading that includes an interruption.

      Step                      Level  Limit  Finding
      average of decibels        58.0   45.0  exceeds
      time-weighted energy       65.0   45.0  exceeds
      excluding interruptions    48.0   45.0  exceeds
      separating day and night   48.0   45.0  exceeds
      allowing for background    47.9   45.0  exceeds

      Period                 Rated  Energy  Measured  Background  Rating  Limit  Finding
      night of 2026-06-12  1,740 s  100.0%      64.9        30.0    47.9   45.0  exceeds

      Without mixed readings  Rated  Measured  Rating
      night of 2026-06-12     900 s      48.0    47.9

      Spell from               Lasted  Level  Energy  Of the
      2026-06-12 23:06:00 BST   540 s   68.0   63.6%  night of 2026-06-12
      2026-06-12 23:00:00 BST   300 s   68.0   35.3%  night of 2026-06-12
      2026-06-12 23:15:00 BST   900 s   48.0    1.1%  night of 2026-06-12

      Interruption from        Excluded  Reason
      2026-06-12 23:05:00 BST      60 s  siren

    """)
}

test "with mixed readings of both kinds, the reason is the interruption" with scenarios {
  visit = london_visit(
    "both",
    [("21:50:00", 900, 53), ("22:05:00", 300, 66), ("22:10:00", 600, 32)],
    [("22:06:00", "22:07:00")],
  )
  expect_output("--top 0", (55, 45), [visit], """
    Visit  Earlier  Now           Relied on averaging  Changed by
    both   within   inconclusive  yes                  excluding interruptions

    Of 1 earlier finding, 1 changed, and 1 relied on averaging decibels directly.

    both
      Measured 1,800 s: 1,740 s rated and 60 s excluded. Unmeasured gaps: 0 s.
      Levels are in dB, after a meter correction of 0.0.
      For 240 s of those rated, the level is from a reading that includes an interruption.

      Step                      Level  Limit  Finding
      average of decibels        50.3   55.0  within
      time-weighted energy       58.8   55.0  exceeds
      excluding interruptions       -      -  inconclusive
      separating day and night      -      -  inconclusive
      allowing for background       -      -  inconclusive

      Period                 Rated  Energy  Measured  Background  Rating  Limit  Finding
      night of 2026-06-12  1,140 s   89.5%      59.5        30.0       -   45.0  inconclusive (an interruption may be the cause)
      day of 2026-06-12      600 s   10.5%      53.0        30.0    53.0   55.0  within

      Without mixed readings  Rated  Measured  Rating
      night of 2026-06-12     600 s      32.0       -

      Interruption from        Excluded  Reason
      2026-06-12 22:06:00 BST      60 s  siren

    """)
}

test "a day with the lower limit isn't held to the night's sound" with scenarios {
  visit = london_visit("night-market", [("21:35:00", 900, 38), ("21:50:00", 1800, 53)])
  expect_output("--top 0", (45, 55), [visit], """
    Visit         Earlier  Now           Relied on averaging  Changed by
    night-market  exceeds  inconclusive  no                   separating day and night

    Of 1 earlier finding, 1 changed, and 0 relied on averaging decibels directly.

    night-market
      Measured 2,700 s: 2,700 s rated and 0 s excluded. Unmeasured gaps: 0 s.
      Levels are in dB, after a meter correction of 0.0.

      Step                      Level  Limit  Finding
      average of decibels        45.5   45.0  exceeds
      time-weighted energy       51.3   45.0  exceeds
      excluding interruptions    51.3   45.0  exceeds
      separating day and night      -      -  inconclusive
      allowing for background       -      -  inconclusive

      Period                 Rated  Energy  Measured  Background  Rating  Limit  Finding
      night of 2026-06-12  1,200 s   65.6%      53.0        30.0    53.0   55.0  within
      day of 2026-06-12    1,500 s   34.4%      49.2        30.0       -   45.0  inconclusive (the night's sound may be the cause)

      Without mixed readings  Rated  Measured  Rating
      day of 2026-06-12       900 s      38.0    37.3

    """)
}

test "with equal limits, a reading that runs into the night isn't mixed" with scenarios {
  visit = london_visit("same-limit", [("21:50:00", 900, 50)])
  expect_output("--top 0", (45, 45), [visit], """
    Visit       Earlier  Now      Relied on averaging  Changed by
    same-limit  exceeds  exceeds  no                   -

    Of 1 earlier finding, 0 changed, and 0 relied on averaging decibels directly.

    same-limit
      Measured 900 s: 900 s rated and 0 s excluded. Unmeasured gaps: 0 s.
      Levels are in dB, after a meter correction of 0.0.

      Step                      Level  Limit  Finding
      average of decibels        50.0   45.0  exceeds
      time-weighted energy       50.0   45.0  exceeds
      excluding interruptions    50.0   45.0  exceeds
      separating day and night   50.0   45.0  exceeds
      allowing for background    50.0   45.0  exceeds

      Period               Rated  Energy  Measured  Background  Rating  Limit  Finding
      day of 2026-06-12    600 s   66.7%      50.0        30.0    50.0   45.0  exceeds
      night of 2026-06-12  300 s   33.3%      50.0        30.0    50.0   45.0  exceeds

    """)
}

test "equal spells are listed earliest first" with scenarios {
  visit = london_visit("tie", [
    ("23:00:00", 300, 50.2),
    ("23:10:00", 100, 50.2),
    ("23:11:40", 100, 50.2),
    ("23:13:20", 100, 50.2),
  ])
  expect_output("--top 3", (55, 45), [visit], """
    Visit  Earlier  Now      Relied on averaging  Changed by
    tie    exceeds  exceeds  no                   -

    Of 1 earlier finding, 0 changed, and 0 relied on averaging decibels directly.

    tie
      Measured 600 s: 600 s rated and 0 s excluded. Unmeasured gaps: 300 s.
      Levels are in dB, after a meter correction of 0.0.

      Step                      Level  Limit  Finding
      average of decibels        50.2   45.0  exceeds
      time-weighted energy       50.2   45.0  exceeds
      excluding interruptions    50.2   45.0  exceeds
      separating day and night   50.2   45.0  exceeds
      allowing for background    50.2   45.0  exceeds

      Period               Rated  Energy  Measured  Background  Rating  Limit  Finding
      night of 2026-06-12  600 s  100.0%      50.2        30.0    50.2   45.0  exceeds

      Spell from               Lasted  Level  Energy  Of the
      2026-06-12 23:00:00 BST   300 s   50.2   50.0%  night of 2026-06-12
      2026-06-12 23:10:00 BST   300 s   50.2   50.0%  night of 2026-06-12

    """)
}

test "a night that only a siren puts over its limit is inconclusive from the third step on"
    with scenarios {
  visit = london_visit(
    "question",
    [("21:50:00", 3600, 38), ("22:50:00", 300, 70), ("22:55:00", 300, 49)],
    [("22:51:00", "22:52:00")],
  )
  expect_output("--top 0", (55, 45), [visit], """
    Visit     Earlier  Now           Relied on averaging  Changed by
    question  within   inconclusive  yes                  excluding interruptions

    Of 1 earlier finding, 1 changed, and 1 relied on averaging decibels directly.

    question
      Measured 4,200 s: 4,140 s rated and 60 s excluded. Unmeasured gaps: 0 s.
      Levels are in dB, after a meter correction of 0.0.
      For 240 s of those rated, the level is from a reading that includes an interruption.

      Step                      Level  Limit  Finding
      average of decibels        52.3   55.0  within
      time-weighted energy       58.6   55.0  exceeds
      excluding interruptions       -      -  inconclusive
      separating day and night      -      -  inconclusive
      allowing for background       -      -  inconclusive

      Period                 Rated  Energy  Measured  Background  Rating  Limit  Finding
      night of 2026-06-12  3,540 s   99.8%      58.4        30.0       -   45.0  inconclusive (an interruption may be the cause)
      day of 2026-06-12      600 s    0.2%      38.0        30.0    37.3   55.0  within

      Without mixed readings  Rated  Measured  Rating
      night of 2026-06-12     300 s      49.0    48.9

      Interruption from        Excluded  Reason
      2026-06-12 22:51:00 BST      60 s  siren

    """)
}
