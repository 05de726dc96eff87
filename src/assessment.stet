// The new rating of a visit: time-weighted energy for each period, less the background, and with
// the visit's penalty.

part penalty_proofs

import ./decibels { Decibels, Exposure, Level }
import ./findings { Criteria, Finding, Penalty, Rating }
import ./legacy { Correction }
import ./mixed { Heard }
import ./periods { Instant, Period, Schedule }
import ./rules { Rules }
import ./timeline { Piece }
import ./visits { Visit }
import ./windows { RatedWindow, Second, Verdict, WindowRule }

// `heard` and `background` have been corrected.
pub data RatedPeriod {
  period: Period,
  heard: Heard,
  background: Decibels?,
  rating: Rating,
  // what `heard.unmixed` gives by itself, if it's clear of the background
  unmixed_rating: Decibels?,
  limit: Level,
  worst_window: RatedWindow? = none,
}

pub fn RatedPeriod.finding(self) -> Finding { @rating.finding(@limit) }

// Returns the sound that its finding rests on, which is its worst window's if it has one.
pub fn RatedPeriod.evidence(self) -> Heard { @worst_window?.heard() else @heard }

// `periods` has those in which a second was rated, and `excluded_periods` the others in which one
// was measured. Both go from the earliest.
pub data Assessment {
  pieces: List<Piece>,
  periods: List<RatedPeriod>,
  excluded_periods: List<Period>,
  excluded_seconds: Int,
  finding: Finding,
}

// Rates each period by its windows if the rules give it any, and otherwise whole.
pub fn in_full(visit: Visit, correction: Correction, rules: Rules) -> Assessment {
  whole = assess(visit, correction, rules)
  if rules.has_window() { with_windows(whole, visit, correction, rules) } else { whole }
}

// Rates each period whole, whether or not the rules give it a window.
pub fn assess(visit: Visit, correction: Correction, rules: Rules) -> Assessment {
  claim result.excluded_seconds + result.periods.sum(rated => rated.heard.all.seconds)
    == timeline.seconds_read(visit.timeline.readings)

  // Each period is listed once, and has the seconds that were assigned to it and no others.
  claim result.pieces == visit.timeline.pieces(rules.schedule)
  claim result.periods.all_distinct(rated => rated.period)
  claim every piece in result.pieces {
    if piece.use is :rated(period) {
      any rated in result.periods { rated.period == period }
    }
  }

  claim every rated in result.periods {
    rated.heard.all.seconds == seconds_assigned(result.pieces, rated.period)
  }

  // A period that was measured is left unrated just when all of its pieces are excluded.
  claim every period: Period {
    result.excluded_periods.has(period) == is_all_excluded(period, result.pieces, rules.schedule)
  }

  claim result.has_every_measured_period(visit, rules)

  // A loud spell counts for all of its energy, in the period when it happened.
  claim every rated in result.periods {
    identical(
      energy_assigned(result.pieces, rated.period, correction),
      some(rated.heard.all.energy),
    )
  }

  spec uninterrupted_pieces = result.pieces.filter(piece => not piece.has_interruption)
  claim every rated in result.periods {
    is_total(rated.heard.uninterrupted, uninterrupted_pieces, rated.period, correction)
  }

  spec unmixed_pieces = result.pieces.filter(piece => not is_mixed(piece, rules))
  claim every rated in result.periods {
    is_total(rated.heard.unmixed, unmixed_pieces, rated.period, correction)
  }

  claim every rated in result.periods { rated.limit == limit_in(rated.period, rules) }

  claim every rated in result.periods {
    criteria_in(rated.period, visit, correction, rules).gives(rated.rating, rated.heard)
  }

  claim (result.finding == :exceeds) == any rated in result.periods { rated.finding() == :exceeds }
  claim (result.finding == :within)
    == (result.periods.size > 0
      and result.excluded_periods.is_empty()
      and every rated in result.periods { rated.finding() == :within })

  // A visit is only found to exceed on the evidence of a period that's clear of its background,
  // and is only cleared if every period is.
  claim if result.finding == :exceeds {
    any rated in result.periods {
      rated.finding() == :exceeds
        and criteria_in(rated.period, visit, correction, rules).is_clear(rated.heard.all)
    }
  }

  claim if result.finding == :within {
    every rated in result.periods {
      criteria_in(rated.period, visit, correction, rules).is_clear(rated.heard.all)
    }
  }

  pieces = visit.timeline.pieces(rules.schedule)
  totals = tally(pieces, correction)
  uninterrupted = tally(pieces.filter(piece => not piece.has_interruption), correction).by_period
  unmixed = tally(pieces.filter(piece => not is_mixed(piece, rules)), correction).by_period
  periods = totals.by_period.map((period, all) => {
    heard = Heard { all, uninterrupted: uninterrupted.get(period), unmixed: unmixed.get(period) }
    rate_period(period, heard, criteria_in(period, visit, correction, rules))
  })

  excluded_periods = all_excluded(pieces, totals.by_period, rules.schedule)
  finding = overall_finding(periods, excluded_periods)
  Assessment {
    pieces,
    periods,
    excluded_periods,
    excluded_seconds: totals.excluded_seconds,
    finding,
  }
}

// Returns the periods that have pieces but no rated one, from the earliest.
fn all_excluded(pieces: [Piece], rated: Map<Period, Exposure>, schedule: Schedule) -> List<Period> {
  proved require every period: Period {
    rated.has(period) == any piece in pieces { piece.use == :rated(period) }
  }

  claim every period: Period {
    result.has(period) == is_all_excluded(period, pieces, schedule)
  }

  var periods = Set<Period>()
  for at, piece in pieces {
    invariant every period: Period {
      periods.has(period)
        == (not rated.has(period) and has_excluded(pieces[..at], period, schedule))
    }

    if piece.use is :rated(_) { continue }
    period = schedule.period_at(piece.span.start)
    if not rated.has(period) { periods.add(period) }
  }

  periods.keys()
}

spec fn is_all_excluded(period: Period, pieces: [Piece], schedule: Schedule) -> Bool {
  has_excluded(pieces, period, schedule) and every piece in pieces { piece.use != :rated(period) }
}

spec fn has_excluded(pieces: [Piece], period: Period, schedule: Schedule) -> Bool {
  any piece in pieces {
    piece.use is :excluded(_) and schedule.period_at(piece.span.start) == period
  }
}

spec fn Assessment.has_every_measured_period(self, visit: Visit, rules: Rules) -> Bool {
  every second: Instant {
    if visit.timeline.has_measured(second) {
      @excluded_periods.has(rules.schedule.period_at(second))
        or any rated in @periods { rated.period == rules.schedule.period_at(second) }
    }
  }
}

fn overall_finding(periods: [RatedPeriod], excluded_periods: [Period]) -> Finding {
  claim (result == :exceeds) == any rated in periods { rated.finding() == :exceeds }
  claim (result == :within)
    == (periods.size > 0
      and excluded_periods.is_empty()
      and every rated in periods { rated.finding() == :within })

  findings.overall(
    periods.map(rated => rated.finding()) + excluded_periods.map(_ => Finding.inconclusive)
  )
}

// A reading that has both a day and a night in it is only mixed under the lower of their limits.
fn is_mixed(piece: Piece, rules: Rules) -> Bool {
  claim result
    == (piece.has_interruption
      or (piece.has_day_and_night
        and piece.use is :rated(period)
        and limit_in(period, rules) < max(rules.day_limit, rules.night_limit)))

  if piece.has_interruption { return true }
  :rated(Period { part, .. }) = piece.use else return false
  piece.has_day_and_night and rules.limit(part) < rules.limit(part.other())
}

// The level that a period's finding rests on is clear of its background.
pub spec fn is_evidence_clear(
  rated: RatedPeriod,
  visit: Visit,
  correction: Correction,
  rules: Rules,
) -> Bool {
  if window_in(rated.period, rules) is none {
    criteria_in(rated.period, visit, correction, rules).is_clear(rated.heard.all)
  } else {
    rated.worst_window is some(worst)
      and criteria_in(rated.period, visit, correction, rules).is_clear(worst.heard().all)
  }
}

spec fn background_in(period: Period, visit: Visit) -> Level? {
  if period.part == :day { visit.background.day } else { visit.background.night }
}

pub spec fn limit_in(period: Period, rules: Rules) -> Level {
  if period.part == :day { rules.day_limit } else { rules.night_limit }
}

pub spec fn window_in(period: Period, rules: Rules) -> WindowRule? {
  if period.part == :day { rules.day_window } else { rules.night_window }
}

fn rate_period(period: Period, heard: Heard, criteria: Criteria) -> RatedPeriod {
  claim result.period == period and identical(result.heard, heard)
  claim result.limit == criteria.limit and criteria.gives(result.rating, heard)

  RatedPeriod {
    period,
    heard,
    background: criteria.background,
    rating: criteria.rating(heard),
    unmixed_rating: heard.unmixed.map(sound => criteria.at_face_value(sound))?.known_level(),
    limit: criteria.limit,
  }
}

pub fn criteria_in(period: Period, visit: Visit, correction: Correction, rules: Rules) -> Criteria {
  claim result.limit == limit_in(period, rules) and result.min_margin == rules.min_margin
  claim result.background == background_in(period, visit).map(level => level + correction)
  claim result.penalty == visit.penalty

  Criteria {
    limit: rules.limit(period.part),
    background: visit.background.during(period.part).map(level => level + correction),
    min_margin: rules.min_margin,
    penalty: visit.penalty,
  }
}

// Gives each period that has a window the rating of its worst one, and the visit a new finding.
pub fn with_windows(
  take assessed: Assessment,
  visit: Visit,
  correction: Correction,
  rules: Rules,
) -> Assessment {
  proved require timeline.are_apart(assessed.pieces)
  proved require every rated in assessed.periods { rated.limit == limit_in(rated.period, rules) }

  // Each period is rated from its own pieces, and no second is moved.
  spec before = old assessed
  claim result.pieces == before.pieces and result.excluded_seconds == before.excluded_seconds
  claim result.excluded_periods == before.excluded_periods
  claim result.periods.size == before.periods.size
  claim every at, whole in before.periods { result.periods[at].period == whole.period }
  claim every at, rated in result.periods {
    if window_in(rated.period, rules) is none {
      identical(rated, before.periods[at])
    } else {
      rated.finding() == :inconclusive or is_evidence_clear(rated, visit, correction, rules)
    }
  }

  claim every whole in before.periods {
    own = pieces_in(before.pieces, whole.period)
    rate_by_windows(whole, own, visit, correction, rules) returns _
  }

  claim every at, whole in before.periods {
    identical(
      result.periods[at],
      rate_by_windows(whole, pieces_in(before.pieces, whole.period), visit, correction, rules),
    )
  }

  claim (result.finding == :exceeds) == any rated in result.periods { rated.finding() == :exceeds }
  claim (result.finding == :within)
    == (result.periods.size > 0
      and result.excluded_periods.is_empty()
      and every rated in result.periods { rated.finding() == :within })

  by_use = assessed.pieces.group_by(piece => piece.use)
  for edit rated in assessed.periods {
    own = by_use.get(:rated(rated.period)) else panic("a rated period has a piece")
    prove own == pieces_in(assessed.pieces, rated.period)
    rated = rate_by_windows(rated, own, visit, correction, rules)
  }

  assessed.finding = overall_finding(assessed.periods, assessed.excluded_periods)
  assessed
}

// `pieces` are the period's own.
fn rate_by_windows(
  whole: RatedPeriod,
  pieces: [Piece],
  visit: Visit,
  correction: Correction,
  rules: Rules,
) -> RatedPeriod {
  proved require timeline.are_apart(pieces)
  proved require whole.limit == limit_in(whole.period, rules)

  // Only the rating changes, and only if the rules give the period a window.
  claim identical(result, RatedPeriod {
    ..whole,
    rating: result.rating,
    worst_window: result.worst_window,
  })

  claim if window_in(whole.period, rules) is some(given) {
    Verdict { rating: result.rating, worst: result.worst_window } == windows.rate(
      seconds_of(pieces, correction, rules),
      given,
      criteria_in(whole.period, visit, correction, rules),
    )
  } else {
    identical(result, whole)
  }

  claim if window_in(whole.period, rules) is not none and result.finding() != :inconclusive {
    is_evidence_clear(result, visit, correction, rules)
  }

  rule = rules.window(whole.period.part) else return whole
  criteria = criteria_in(whole.period, visit, correction, rules)
  verdict = windows.rate(seconds_of(pieces, correction, rules), rule, criteria)
  RatedPeriod { ..whole, rating: verdict.rating, worst_window: verdict.worst }
}

fn seconds_of(pieces: [Piece], correction: Correction, rules: Rules) -> List<Second> {
  proved require timeline.are_apart(pieces)

  // Each second of the pieces is there once, and nothing is made up for the time between them.
  claim windows.are_in_order(result)
  claim result.size == timeline.seconds_in(pieces)
  claim every second in result {
    any piece in pieces { is_second_of(second, piece, correction, rules) }
  }

  var seconds = List<Second>()
  for done, piece in pieces {
    invariant done == pieces.size or every second in seconds { second.at < pieces[done].span.start }

    for at in piece.span.start..piece.span.end {
      seconds.push(Second {
        at,
        level: piece.level + correction,
        has_interruption: piece.has_interruption,
        is_mixed: is_mixed(piece, rules),
      })
    }
  }

  seconds
}

spec fn is_second_of(second: Second, piece: Piece, correction: Correction, rules: Rules) -> Bool {
  piece.span.start <= second.at < piece.span.end
    and second.level == piece.level + correction
    and second.has_interruption == piece.has_interruption
    and second.is_mixed == is_mixed(piece, rules)
}

spec fn pieces_in(pieces: [Piece], period: Period) -> [Piece] {
  claim if timeline.are_apart(pieces) { timeline.are_apart(result) }

  pieces.filter(piece => piece.use == :rated(period))
}

data Tally { by_period: Map<Period, Exposure>, excluded_seconds: Int }

fn tally(pieces: [Piece], correction: Correction) -> Tally {
  claim result.excluded_seconds + result.by_period.values().sum(exposure => exposure.seconds)
    == timeline.seconds_in(pieces)
  claim every period: Period {
    seconds_tallied(result.by_period, period) == seconds_assigned(pieces, period)
  }

  claim every period: Period {
    identical(energy_tallied(result.by_period, period), energy_assigned(pieces, period, correction))
  }

  var by_period = Map<Period, Exposure>(), excluded_seconds = 0
  for at, piece in pieces {
    invariant excluded_seconds + by_period.values().sum(exposure => exposure.seconds)
      == timeline.seconds_in(pieces[..at])

    match piece.use {
      :excluded(_) => excluded_seconds += piece.span.seconds()
      :rated(period) => {
        heard = piece.exposure(correction)
        by_period[period] = if by_period.get(period) is some(before) {
          before.plus(heard)
        } else {
          heard
        }
      }
    }
  }

  Tally { by_period, excluded_seconds }
}

// `heard` has the seconds and the energy of just those pieces that are in the period.
spec fn is_total(
  heard: Exposure?,
  pieces: [Piece],
  period: Period,
  correction: Correction,
) -> Bool {
  (heard?.seconds else 0) == seconds_assigned(pieces, period)
    and identical(heard?.energy, energy_assigned(pieces, period, correction))
}

spec fn seconds_tallied(by_period: Map<Period, Exposure>, period: Period) -> Int {
  if by_period.get(period) is some(exposure) { exposure.seconds } else { 0 }
}

spec fn seconds_assigned(pieces: [Piece], period: Period) -> Int {
  pieces.sum(piece => if piece.use == :rated(period) {
    piece.span.end - piece.span.start
  } else {
    0
  })
}

spec fn energy_tallied(by_period: Map<Period, Exposure>, period: Period) -> F64? {
  (try by_period.get(period)).energy
}

// Adds up the energy of a period's pieces from the earliest, since a sum of floats depends on its
// order. It's none if the period has no piece.
spec fn energy_assigned(pieces: [Piece], period: Period, correction: Correction) -> F64? {
  last = try pieces.last()
  earlier = energy_assigned(pieces[..pieces.size - 1], period, correction)
  if last.use != :rated(period) { return earlier }
  energy = decibels.energy_of(last.level + correction, last.span.end - last.span.start)
  if earlier is some(before) { before + energy } else { energy }
}
