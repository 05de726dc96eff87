// Proves that a visit which exceeds still does with a larger penalty.

part of assessment

pub proof fn visit_still_exceeds(
  tallied: Tally,
  visit: Visit,
  larger: Penalty,
  correction: Correction,
  rules: Rules,
) {
  require visit.penalty <= larger

  spec terms = Terms(visit, correction, rules)
  spec stricter = Terms(Visit { ..visit, penalty: larger }, correction, rules)
  claim if assess(tallied, terms) returns before
      and assess(tallied, stricter) returns after
      and before.finding == :exceeds {
    after.finding == :exceeds
  }

  if assess(tallied, terms) returns before
      and assess(tallied, stricter) returns after
      and before.periods.find_where(rated => rated.finding() == :exceeds) is some(at) {
    one = tallied.periods[at]
    period_still_exceeds(
      before.periods[at],
      after.periods[at],
      one,
      terms.during(one.period),
      stricter.during(one.period),
    )
  }
}

// `before` and `after` are one period, with the smaller penalty and with the larger.
proof fn period_still_exceeds(
  before: RatedPeriod,
  after: RatedPeriod,
  one: HeardPeriod,
  terms: PartTerms,
  stricter: PartTerms,
) {
  require terms.criteria.penalty <= stricter.criteria.penalty, stricter.window == terms.window
  require stricter.criteria == Criteria { ..terms.criteria, penalty: stricter.criteria.penalty }
  require before.is_rated_from(one, terms), after.is_rated_from(one, stricter)

  claim if before.finding() == :exceeds { after.finding() == :exceeds }

  if terms.window is some(rule) {
    windows.still_exceeds(windows.seconds_of(one.pieces), rule, terms.criteria, stricter.criteria)
  }
}
