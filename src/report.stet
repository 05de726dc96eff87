// Writes comparisons as text for a person to read.

import printf
import unicode { Align }
import ./assessment { Assessment, RatedPeriod }
import ./comparison { Comparison }
import ./decibels { Decibels }
import ./periods { Schedule }
import ./spells
import ./tally { Tally }
import ./timeline
import ./visits { Visit }

pub data ComparedVisit { visit: Visit, comparison: Comparison }

// Returns a line for each visit, and the totals.
pub fn summary(compared: [ComparedVisit]) -> Text {
  // Below the titles, the table has a row for each visit, with that visit's own findings.
  claim before unicode.format_table(cells, _) {
    cells.size == compared.size + 1 and every at, one in compared { shows(cells[at + 1], one) }
  }

  var rows: List<List<Text>> = [["Visit", "Earlier", "Now", "Relied on averaging", "Changed by"]]
  for one in compared {
    result = one.comparison
    rows.push([
      one.visit.id,
      result.earlier().name,
      result.now().name,
      if result.relied_on_averaging() { "yes" } else { "no" },
      if result.changed_by() is some(step) { step.title } else { "-" },
    ])
  }

  changed = compared.count(one => one.comparison.changed_by() is not none).with_commas()
  relied = compared.count(one => one.comparison.relied_on_averaging()).with_commas()
  findings = compared.size.with_noun("earlier finding", "earlier findings")
  totals = "Of {findings}, {changed} changed, and {relied} relied on averaging decibels directly."
  "{unicode.format_table(rows, [])}\n{totals}\n"
}

spec fn shows(cells: [Text], one: ComparedVisit) -> Bool {
  cells is [id, earlier, now, relied, _]
    and id == one.visit.id
    and earlier == one.comparison.earlier().name
    and now == one.comparison.now().name
    and (relied == "yes") == one.comparison.relied_on_averaging()
}

// Returns the working behind one visit's findings, with up to `top` spells for each period.
pub fn details(compared: ComparedVisit, schedule: Schedule, top: Size) -> Text {
  ComparedVisit { visit, comparison: result } = compared
  heading = if visit.complaint.is_blank() { visit.id } else { "{visit.id}: {visit.complaint}" }
  tallied = result.tally
  order = most_energy_first(tallied)
  periods = order.map(at => result.assessment.periods[at])
  sections = [
    accounts(visit, result)
      + penalty_note(visit)
      + partly_interrupted_note(tallied)
      + excluded_period_notes(tallied),
    steps_table(result),
    periods_table(result.assessment, periods),
    unmixed_table(periods),
    windows_table(periods, schedule),
    spells_table(tallied, order, schedule, top),
    interruptions_table(visit, tallied, schedule),
  ]

  body = sections.filter(section => not section.is_empty()).map(section => indent(section))
  "{printf.replace_control_chars(heading)}\n{body.join("\n")}"
}

fn accounts(visit: Visit, result: Comparison) -> Text {
  measured = seconds(visit.timeline.measured_seconds())
  rated = seconds(result.tally.periods.sum(one => one.heard.all.seconds))
  excluded = seconds(result.tally.excluded_seconds.sum())
  gaps = seconds(visit.timeline.gap_seconds())
  """
    Measured {measured}: {rated} rated and {excluded} excluded. Unmeasured gaps: {gaps}.
    Levels are in dB, after a meter correction of {result.correction}.

    """
}

fn penalty_note(visit: Visit) -> Text {
  if visit.penalty == 0 { "" } else { "Ratings include a penalty of {visit.penalty} dB.\n" }
}

fn partly_interrupted_note(tallied: Tally) -> Text {
  partly_interrupted = tallied.periods.sum(one => one.heard.partly_interrupted_seconds())
  if partly_interrupted == 0 { return "" }
  lasted = seconds(partly_interrupted)
  "For {lasted} of those rated, the level is from a reading that includes an interruption.\n"
}

fn excluded_period_notes(tallied: Tally) -> Text {
  lines =
    tallied.excluded_periods.map(period => "In the {period}, every measured second was excluded.\n")
  lines.join("")
}

fn steps_table(result: Comparison) -> Text {
  rows = result.outcomes.map(outcome => row([
    outcome.step.title,
    level_or_dash(outcome.deciding?.level),
    level_or_dash(outcome.deciding?.limit),
    outcome.finding.name,
  ]))

  titled(["Step", "Level", "Limit", "Finding"], [:left, :right, :right], rows)
}

// Returns the positions of the periods. Those that tie are in time order.
fn most_energy_first(tallied: Tally) -> List<Size> {
  energies = tallied.periods.map(one => timeline.ranking_energy(one.pieces))
  List.filled_by(energies.size, at => Size(at)).sorted_by(at => -energies[at])
}

fn periods_table(assessed: Assessment, periods: [RatedPeriod]) -> Text {
  all_energy = assessed.periods.sum(rated => rated.heard.all.energy)
  rows = periods.map(rated => row([
    "{rated.period}",
    seconds(rated.heard.all.seconds),
    percent(rated.heard.all.energy / all_energy),
    "{rated.heard.all.level()}",
    level_or_dash(rated.criteria.background),
    level_or_dash(rated.rating().known_level()),
    "{rated.criteria.limit}",
    finding_with_reason(rated),
  ]))

  titled(
    ["Period", "Rated", "Energy", "Measured", "Background", "Rating", "Limit", "Finding"],
    [:left, :right, :right, :right, :right, :right, :right],
    rows,
  )
}

fn finding_with_reason(rated: RatedPeriod) -> Text {
  reason = match rated.rating() {
    :level(_) => ""
    :too_close => " (too close to the background)"
    :no_background => " (no background was measured)"
    :too_little => " (too little was measured)"
    :mixed if rated.evidence().partly_interrupted_seconds() > 0 =>
      " (an interruption may be the cause)"
    :mixed => " (the {rated.period.part.other().name}'s sound may be the cause)"
  }

  "{rated.finding().name}{reason}"
}

// Has a row for each period in which a rated second is mixed.
fn unmixed_table(periods: [RatedPeriod]) -> Text {
  rows = periods.filter_map(rated => {
    if rated.heard.mixed_seconds() == 0 { return none }
    row([
      "{rated.period}",
      seconds(rated.heard.unmixed_seconds()),
      level_or_dash(rated.heard.unmixed?.level()),
      level_or_dash(rated.whole_unmixed_rating()),
    ])
  })

  titled(
    ["Without mixed readings", "Rated", "Measured", "Rating"],
    [:left, :right, :right, :right],
    rows,
  )
}

fn windows_table(periods: [RatedPeriod], schedule: Schedule) -> Text {
  rows = periods.filter_map(rated => {
    worst = try rated.worst_window()
    heard = worst.heard()
    row([
      schedule.local_time(worst.start),
      seconds(heard.all.seconds),
      seconds(heard.mixed_seconds()),
      "{heard.all.level()}",
      level_or_dash(heard.unmixed?.level()),
      level_or_dash(worst.rating.known_level()),
      "{rated.period}",
    ])
  })

  titled(
    ["Worst window from", "Rated", "Mixed", "Measured", "Unmixed", "Rating", "Of the"],
    [:left, :right, :right, :right, :right, :right],
    rows,
  )
}

fn spells_table(tallied: Tally, order: [Size], schedule: Schedule, top: Size) -> Text {
  var rows = List<List<Text>>()
  for at in order {
    one = tallied.periods[at]
    for spell in spells.ranked(one).first_items(top) {
      rows.push([
        schedule.local_time(spell.start),
        seconds(spell.exposure.seconds),
        "{spell.exposure.level()}",
        percent(spell.exposure.energy / one.heard.all.energy),
        "{one.period}",
      ])
    }
  }

  titled(
    ["Spell from", "Lasted", "Level", "Energy", "Of the"],
    [:left, :right, :right, :right],
    rows,
  )
}

// Lists every interruption, so that one with a wrong time shows up as having excluded nothing.
fn interruptions_table(visit: Visit, tallied: Tally, schedule: Schedule) -> Text {
  var rows = List<List<Text>>()
  for at, interruption in visit.timeline.interruptions {
    start = schedule.local_time(interruption.span.start)
    rows.push([start, seconds(tallied.excluded_seconds[at]), interruption.reason])
  }

  titled(["Interruption from", "Excluded", "Reason"], [:left, :right], rows)
}

// Returns a table, or nothing if it has no rows.
fn titled(titles: [Str], alignments: [Align], rows: [List<Text>]) -> Text {
  if rows.is_empty() { "" } else { unicode.format_table([row(titles)] + rows, alignments) }
}

fn row(cells: [Str]) -> List<Text> { cells.map(cell => Text(cell)) }

fn indent(text: Str) -> Text { text.lines().map(line => "  {line}\n").join("") }

fn seconds(count: Int) -> Text { "{count.with_commas()} s" }

fn percent(share: F64) -> Text { "{(share * 100.0).to_fixed(1)}%" }

fn level_or_dash(level: Decibels?) -> Text { level.map(known => "{known}") else "-" }
