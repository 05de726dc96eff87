// All of the proofs that a penalty never helps the premises. They go from a visit down to one of
// its periods, and then to that period's windows or its whole sound.

part of assessment

import ./findings { Penalty }
import ./legacy { Correction }
import ./rules { Rules }
import ./visits { Visit }
import ./windows { Second, WindowRule }

pub proof fn visit_still_exceeds(
  tallied: Tally,
  visit: Visit,
  larger: Penalty,
  correction: Correction,
  rules: Rules,
) {
  require visit.penalty <= larger

  spec terms = Terms(visit, correction, rules)
  spec stricter = Terms(Visit { ..visit, penalty: larger }, correction, rules)
  claim if assess(tallied, terms) returns before
      and assess(tallied, stricter) returns after
      and before.finding == :exceeds {
    after.finding == :exceeds
  }

  if assess(tallied, terms) returns before
      and assess(tallied, stricter) returns after
      and before.periods.find_where(rated => rated.finding() == :exceeds) is some(at) {
    one = tallied.periods[at]
    period_still_exceeds(
      before.periods[at],
      after.periods[at],
      one,
      terms.during(one.period),
      stricter.during(one.period),
    )
  }
}

// `before` and `after` are one period, with the smaller penalty and with the larger.
proof fn period_still_exceeds(
  before: RatedPeriod,
  after: RatedPeriod,
  one: HeardPeriod,
  terms: PartTerms,
  stricter: PartTerms,
) {
  require terms.criteria.penalty <= stricter.criteria.penalty, stricter.window == terms.window
  require stricter.criteria == Criteria { ..terms.criteria, penalty: stricter.criteria.penalty }
  require before.is_rated_from(one, terms), after.is_rated_from(one, stricter)

  claim if before.finding() == :exceeds { after.finding() == :exceeds }

  if terms.window is some(rule) {
    a_window_still_exceeds(windows.seconds_of(one.pieces), rule, terms.criteria, stricter.criteria)
  }
}

proof fn a_window_still_exceeds(
  seconds: [Second],
  rule: WindowRule,
  criteria: Criteria,
  stricter: Criteria,
) {
  require criteria.penalty <= stricter.penalty
  require stricter == Criteria { ..criteria, penalty: stricter.penalty }

  claim if windows.any_exceeds(seconds, rule, criteria) {
    windows.any_exceeds(seconds, rule, stricter)
  }
}

// A larger penalty neither takes an excess away, nor clears what was in doubt.
pub proof fn whole_rating_is_never_helped(criteria: Criteria, larger: Penalty, heard: Heard) {
  require criteria.penalty <= larger

  spec raised = Criteria { ..criteria, penalty: larger }
  spec limit = criteria.limit
  claim if criteria.rating(heard) returns before and raised.rating(heard) returns after {
    (if before.finding(limit) == :exceeds { after.finding(limit) == :exceeds })
      and (if after.finding(limit) == :within { before.finding(limit) == :within })
  }
}
