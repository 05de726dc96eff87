// On generated visits, the whole report agrees with the plain version in src/model.tests.

import server/scenarios { run_command, write_file }
import ../decibels { Level }
import ../helpers { squeezed_lines }
import ../model { Case, Ranked }
import ./command { visits_file, with_examples }

// Returns the report's lines, with single spaces between their columns.
fn report_for(case: Case) -> List<Text> {
  write_file("rules", case.rules_file())
  write_file("visits", case.visits_file())
  result = run_command("--rules rules --top 1000 visits")
  expect result.exit_code == 0 and result.stderr == ""
  squeezed_lines(result.stdout)
}

// Returns the rows below a table's titles, or no rows if the report has no such table.
fn rows_under(lines: [Text], titles: Str) -> List<Text> {
  table_lines = lines
      .split_where(line => line.is_empty())
      .first_where(section => section.first()?.starts_with(titles) == true)
    else return []
  copy table_lines[1..]
}

// Expects the lines to be just these rows, from the largest share, and returns them in that order.
// The model adds its floats in another order, so a tie may go either way.
fn expect_ranked(lines: [Text], rows: [Ranked]) -> List<Ranked> {
  texts = lines.map(line => line.words().filter(word => not word.ends_with("%")).join(" "))
  expect texts.sorted() == rows.map(row => copy row.line).sorted()

  ranked = texts.filter_map(text => copy rows.first_where(row => row.line == text))
  for at, row in ranked {
    shown = lines[at].words().filter_map(word => word.strip_suffix("%")?.to_float())
    expect shown is [percent] and (percent - row.percent).abs() <= 0.05 + 1e-9
    expect at == 0 or ranked[at - 1].percent >= row.percent - 1e-9
  }

  ranked
}

// Compares all but the spells, and returns the periods in the report's order.
fn expect_as_modeled(lines: [Text], case: Case) -> List<Ranked> {
  expect lines[..4] == case.summary_lines()
  expect rows_under(lines, "Step Level") == case.step_lines()
  expect rows_under(lines, "V1") == case.account_lines()
  expect rows_under(lines, "Interruption from") == case.interruption_lines()

  periods = expect_ranked(rows_under(lines, "Period Rated"), case.period_rows())
  expect rows_under(lines, "Without mixed")
    == periods.filter_map(row => case.unmixed_line(row.period))
  expect rows_under(lines, "Worst window")
    == periods.filter_map(row => case.window_line(row.period))
  periods
}

test "with windows, the report agrees with a plain model" (drawn: Case) with scenarios {
  case = Case { ..drawn, penalty: each(none, drawn.penalty) }
  with_examples(() => { _ = expect_as_modeled(report_for(case), case) })
}

test "the report agrees with a plain model, as the clocks change" (drawn: Case) with scenarios {
  case = Case { ..drawn, windows: [none, none], penalty: each(none, drawn.penalty) }
  with_examples(() => {
    lines = report_for(case)
    periods = expect_as_modeled(lines, case)

    // Each period's spells are together, and the periods are in the same order in each table.
    var spell_lines = rows_under(lines, "Spell from")
    for period in periods {
      spells = case.spell_rows(period.period)
      _ = expect_ranked(spell_lines.first_items(spells.size), spells)
      spell_lines.remove_range(0, spells.size)
    }

    expect spell_lines.is_empty()
  })
}
