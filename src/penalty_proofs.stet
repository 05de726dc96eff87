// Proves that a visit which exceeds still does with a larger penalty.

part of assessment

pub proof fn still_exceeds(visit: Visit, larger: Penalty, correction: Correction, rules: Rules) {
  require visit.penalty <= larger

  spec raised = Visit { ..visit, penalty: larger }
  claim if in_full(visit, correction, rules) returns before
      and in_full(raised, correction, rules) returns after
      and before.finding == :exceeds {
    after.finding == :exceeds
  }

  if assess(visit, correction, rules) returns low
      and assess(raised, correction, rules) returns high
      and in_full(visit, correction, rules) returns before
      and before.periods.find_where(rated => rated.finding() == :exceeds) is some(at) {
    whole_still_exceeds(at, visit, larger, correction, rules)
    windows_still_exceed(low, high, at, visit, larger, correction, rules)
  }
}

// They're the same period, and if the first exceeds, so does the second.
spec fn keeps_excess(low: RatedPeriod, high: RatedPeriod) -> Bool {
  high.period == low.period and if low.finding() == :exceeds { high.finding() == :exceeds }
}

// The period at `at` is rated from the same sound with either penalty.
proof fn whole_still_exceeds(
  at: Size,
  visit: Visit,
  larger: Penalty,
  correction: Correction,
  rules: Rules,
) {
  require visit.penalty <= larger

  spec raised = Visit { ..visit, penalty: larger }
  claim if assess(visit, correction, rules) returns before
      and assess(raised, correction, rules) returns after
      and at < before.periods.size {
    at < after.periods.size and keeps_excess(before.periods[at], after.periods[at])
  }
}

// `low` and `high` have the whole periods with each penalty. One of them is at `at`.
proof fn windows_still_exceed(
  low: Assessment,
  high: Assessment,
  at: Size,
  visit: Visit,
  larger: Penalty,
  correction: Correction,
  rules: Rules,
) {
  require visit.penalty <= larger, identical(high.tally, low.tally)
  require low.periods.size == low.tally.periods.size, high.periods.size == low.periods.size
  require at < low.periods.size, at < high.periods.size
  require keeps_excess(low.periods[at], high.periods[at])
  require every rated in low.periods { rated.limit == limit_in(rated.period, rules) }
  require every rated in high.periods { rated.limit == limit_in(rated.period, rules) }

  spec raised = Visit { ..visit, penalty: larger }
  claim if with_windows(low, visit, correction, rules) returns before
      and with_windows(high, raised, correction, rules) returns after {
    keeps_excess(before.periods[at], after.periods[at])
  }

  if with_windows(low, visit, correction, rules) returns before
      and with_windows(high, raised, correction, rules) returns after {
    own = low.tally.periods[at].pieces
    prove identical(
      before.periods[at],
      rate_by_windows(low.periods[at], own, visit, correction, rules),
    )
    prove identical(
      after.periods[at],
      rate_by_windows(high.periods[at], own, raised, correction, rules),
    )
    period_still_exceeds(low.periods[at], high.periods[at], own, visit, larger, correction, rules)
  }
}

// `low` and `high` are one whole period with each penalty, and `pieces` are its own.
proof fn period_still_exceeds(
  low: RatedPeriod,
  high: RatedPeriod,
  pieces: [RatedPiece],
  visit: Visit,
  larger: Penalty,
  correction: Correction,
  rules: Rules,
) {
  require visit.penalty <= larger, timeline.are_in_order(pieces), keeps_excess(low, high)
  require low.limit == limit_in(low.period, rules), high.limit == low.limit

  spec raised = Visit { ..visit, penalty: larger }
  claim if rate_by_windows(low, pieces, visit, correction, rules) returns before
      and rate_by_windows(high, pieces, raised, correction, rules) returns after {
    keeps_excess(before, after)
  }

  if rate_by_windows(low, pieces, visit, correction, rules) returns before
      and rate_by_windows(high, pieces, raised, correction, rules) returns after
      and window_in(low.period, rules) is some(rule) {
    seconds = windows.seconds_of(pieces)
    criteria = criteria_in(low.period, visit, correction, rules)
    stricter = criteria_in(high.period, raised, correction, rules)
    prove (before.finding() == :exceeds) == windows.any_exceeds(seconds, rule, criteria)
    prove (after.finding() == :exceeds) == windows.any_exceeds(seconds, rule, stricter)
    windows.still_exceeds(seconds, rule, criteria, stricter)
  }
}
