// Writes comparisons as text for a person to read.

import unicode
import ./comparison { Comparison }
import ./visits { Visit }

pub data ComparedVisit { visit: Visit, comparison: Comparison }

// Returns a line for each visit, and the totals.
pub fn summary(compared: [ComparedVisit]) -> Text {
  var rows: List<List<Text>> = [["Visit", "Earlier", "Now", "Relied on averaging", "Changed by"]]
  for one in compared {
    result = one.comparison
    rows.push([
      one.visit.id,
      result.earlier().name,
      result.now().name,
      if result.relied_on_averaging() { "yes" } else { "no" },
      if result.changed_by() is some(step) { step.title } else { "-" },
    ])
  }

  changed = compared.count(one => one.comparison.changed_by() is not none)
  relied = compared.count(one => one.comparison.relied_on_averaging())
  findings = compared.size.with_noun("earlier finding", "earlier findings")
  totals = "Of {findings}, {changed} changed, and {relied} relied on averaging decibels directly."
  "{unicode.format_table(rows, [])}\n{totals}\n"
}
