// The new rating of a visit: time-weighted energy for each period, less the background, and with
// the visit's penalty.

part penalty_proofs

import ./decibels { Decibels, Exposure, Level }
import ./findings { Criteria, Finding, Penalty, Rating }
import ./legacy { Correction }
import ./mixed { Heard }
import ./periods { Period }
import ./rules { Rules, limit_in, window_in }
import ./tally { Tally }
import ./timeline { RatedPiece }
import ./visits { Visit }
import ./windows { RatedWindow, Verdict }

// `heard` and `background` have been corrected.
pub data RatedPeriod {
  period: Period,
  heard: Heard,
  background: Decibels?,
  rating: Rating,
  // what `heard.unmixed` gives by itself, if it's clear of the background
  unmixed_rating: Decibels?,
  limit: Level,
  worst_window: RatedWindow? = none,
}

pub fn RatedPeriod.finding(self) -> Finding { @rating.finding(@limit) }

// Returns the sound that its finding rests on, which is its worst window's if it has one.
pub fn RatedPeriod.evidence(self) -> Heard { @worst_window?.heard() else @heard }

// `periods` has the tally's, in the same order.
pub data Assessment { tally: Tally, periods: List<RatedPeriod>, finding: Finding }

// Rates each period by its windows if the rules give it any, and otherwise whole.
pub fn in_full(visit: Visit, correction: Correction, rules: Rules) -> Assessment {
  whole = assess(visit, correction, rules)
  if rules.has_window() { with_windows(whole, visit, correction, rules) } else { whole }
}

// Rates each period whole, whether or not the rules give it a window.
pub fn assess(visit: Visit, correction: Correction, rules: Rules) -> Assessment {
  claim identical(result.tally, Tally(visit.timeline, correction, rules))
  claim result.periods.size == result.tally.periods.size
  claim every at, one in result.tally.periods {
    result.periods[at].period == one.period and identical(result.periods[at].heard, one.heard)
  }

  claim every rated in result.periods { rated.limit == limit_in(rated.period, rules) }

  claim every rated in result.periods {
    criteria_in(rated.period, visit, correction, rules).gives(rated.rating, rated.heard)
  }

  claim (result.finding == :exceeds) == any rated in result.periods { rated.finding() == :exceeds }
  claim (result.finding == :within)
    == (result.periods.size > 0
      and result.tally.excluded_periods.is_empty()
      and every rated in result.periods { rated.finding() == :within })

  // A visit is only found to exceed on the evidence of a period that's clear of its background,
  // and is only cleared if every period is.
  claim if result.finding == :exceeds {
    any rated in result.periods {
      rated.finding() == :exceeds
        and criteria_in(rated.period, visit, correction, rules).is_clear(rated.heard.all)
    }
  }

  claim if result.finding == :within {
    every rated in result.periods {
      criteria_in(rated.period, visit, correction, rules).is_clear(rated.heard.all)
    }
  }

  tallied = Tally(visit.timeline, correction, rules)
  periods = tallied.periods.map(one => {
    rate_period(one.period, one.heard, criteria_in(one.period, visit, correction, rules))
  })

  finding = overall_finding(periods, tallied.excluded_periods)
  Assessment { tally: tallied, periods, finding }
}

fn overall_finding(periods: [RatedPeriod], excluded_periods: [Period]) -> Finding {
  claim (result == :exceeds) == any rated in periods { rated.finding() == :exceeds }
  claim (result == :within)
    == (periods.size > 0
      and excluded_periods.is_empty()
      and every rated in periods { rated.finding() == :within })

  findings.overall(
    periods.map(rated => rated.finding()) + excluded_periods.map(_ => Finding.inconclusive)
  )
}

// The level that a period's finding rests on is clear of its background.
pub spec fn is_evidence_clear(
  rated: RatedPeriod,
  visit: Visit,
  correction: Correction,
  rules: Rules,
) -> Bool {
  if window_in(rated.period, rules) is none {
    criteria_in(rated.period, visit, correction, rules).is_clear(rated.heard.all)
  } else {
    rated.worst_window is some(worst)
      and criteria_in(rated.period, visit, correction, rules).is_clear(worst.heard().all)
  }
}

spec fn background_in(period: Period, visit: Visit) -> Level? {
  if period.part == :day { visit.background.day } else { visit.background.night }
}

fn rate_period(period: Period, heard: Heard, criteria: Criteria) -> RatedPeriod {
  claim result.period == period and identical(result.heard, heard)
  claim result.limit == criteria.limit and criteria.gives(result.rating, heard)

  RatedPeriod {
    period,
    heard,
    background: criteria.background,
    rating: criteria.rating(heard),
    unmixed_rating: heard.unmixed.map(sound => criteria.at_face_value(sound))?.known_level(),
    limit: criteria.limit,
  }
}

pub fn criteria_in(period: Period, visit: Visit, correction: Correction, rules: Rules) -> Criteria {
  claim result.limit == limit_in(period, rules) and result.min_margin == rules.min_margin
  claim result.background == background_in(period, visit).map(level => level + correction)
  claim result.penalty == visit.penalty

  Criteria {
    limit: rules.limit(period.part),
    background: visit.background.during(period.part).map(level => level + correction),
    min_margin: rules.min_margin,
    penalty: visit.penalty,
  }
}

// Gives each period that has a window the rating of its worst one, and the visit a new finding.
pub fn with_windows(
  take assessed: Assessment,
  visit: Visit,
  correction: Correction,
  rules: Rules,
) -> Assessment {
  proved require assessed.periods.size == assessed.tally.periods.size
  proved require every rated in assessed.periods { rated.limit == limit_in(rated.period, rules) }

  // Each period is rated from its own pieces, and no second is moved.
  spec before = old assessed
  claim identical(result.tally, before.tally)
  claim result.periods.size == before.periods.size
  claim every at, whole in before.periods { result.periods[at].period == whole.period }
  claim every at, rated in result.periods {
    if window_in(rated.period, rules) is none {
      identical(rated, before.periods[at])
    } else {
      rated.finding() == :inconclusive or is_evidence_clear(rated, visit, correction, rules)
    }
  }

  claim every at, whole in before.periods {
    own = before.tally.periods[at].pieces
    rate_by_windows(whole, own, visit, correction, rules) returns _
  }

  claim every at, whole in before.periods {
    identical(
      result.periods[at],
      rate_by_windows(whole, before.tally.periods[at].pieces, visit, correction, rules),
    )
  }

  claim (result.finding == :exceeds) == any rated in result.periods { rated.finding() == :exceeds }
  claim (result.finding == :within)
    == (result.periods.size > 0
      and result.tally.excluded_periods.is_empty()
      and every rated in result.periods { rated.finding() == :within })

  for at, edit rated in assessed.periods {
    own = assessed.tally.periods[at].pieces
    rated = rate_by_windows(rated, own, visit, correction, rules)
  }

  assessed.finding = overall_finding(assessed.periods, assessed.tally.excluded_periods)
  assessed
}

// `pieces` are the period's own.
fn rate_by_windows(
  whole: RatedPeriod,
  pieces: [RatedPiece],
  visit: Visit,
  correction: Correction,
  rules: Rules,
) -> RatedPeriod {
  proved require timeline.are_in_order(pieces)
  proved require whole.limit == limit_in(whole.period, rules)

  // Only the rating changes, and only if the rules give the period a window.
  claim identical(result, RatedPeriod {
    ..whole,
    rating: result.rating,
    worst_window: result.worst_window,
  })

  claim if window_in(whole.period, rules) is some(given) {
    Verdict { rating: result.rating, worst: result.worst_window } == windows.rate(
      windows.seconds_of(pieces),
      given,
      criteria_in(whole.period, visit, correction, rules),
    )
  } else {
    identical(result, whole)
  }

  claim if window_in(whole.period, rules) is not none and result.finding() != :inconclusive {
    is_evidence_clear(result, visit, correction, rules)
  }

  rule = rules.window(whole.period.part) else return whole
  criteria = criteria_in(whole.period, visit, correction, rules)
  verdict = windows.rate(windows.seconds_of(pieces), rule, criteria)
  RatedPeriod { ..whole, rating: verdict.rating, worst_window: verdict.worst }
}
