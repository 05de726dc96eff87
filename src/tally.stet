// Sorts a visit's measured seconds into its periods, and adds up what was heard in each. Nothing
// here depends on the background, the windows or the penalty.

import ./decibels { Exposure }
import ./legacy { Correction }
import ./mixed { Heard }
import ./periods { Instant, Period, Schedule }
import ./rules { Rules, limit_in }
import ./timeline { Piece, RatedPiece, Timeline }

// A period in which a second was rated.
pub type HeardPeriod {
  pub readonly period: Period,
  pub readonly pieces: List<RatedPiece>,
  pub readonly heard: Heard,
}
  claim timeline.are_in_order(@pieces)

// `excluded_periods` has the other periods in which a second was measured. Both lists of periods go
// from the earliest.
pub data Tally {
  periods: List<HeardPeriod>,
  excluded_periods: List<Period>,
  excluded_seconds: List<Int>,  // for each of the timeline's interruptions
}

pub fn Tally.new(measured: Timeline, correction: Correction, rules: Rules) -> Tally {
  claim result.excluded_seconds.sum() + result.periods.sum(one => one.heard.all.seconds)
    == timeline.seconds_read(measured.readings)

  // Each period is listed once, and has the seconds that were assigned to it and no others.
  spec cut = measured.pieces(rules.schedule)
  claim result.periods.all_distinct(one => one.period)
  claim every piece in cut {
    if piece.use is :rated(period) {
      any one in result.periods { one.period == period }
    }
  }

  claim every one in result.periods { one.pieces == assigned(cut, one.period, correction, rules) }

  // A loud spell counts for all of its energy, in the period when it happened.
  claim every one in result.periods { is_sound_of(one.heard, one.pieces) }

  // A period that was measured is left unrated just when all of its pieces are excluded.
  claim every period: Period {
    result.excluded_periods.has(period) == is_all_excluded(period, cut, rules.schedule)
  }

  claim result.has_every_period_of(measured, rules.schedule)

  pieces = measured.pieces(rules.schedule)
  by_period = rated_by_period(pieces, correction, rules)
  periods = by_period.map((period, own) => HeardPeriod(period, own))
  prove periods.map(one => one.heard.all.seconds)
    == by_period.values().map(own => timeline.seconds_rated(own))
  Tally {
    periods,
    excluded_periods: all_excluded(pieces, by_period, rules.schedule),
    excluded_seconds: excluded_by_each(pieces, measured.interruptions.size),
  }
}

fn rated_by_period(
  pieces: [Piece],
  correction: Correction,
  rules: Rules,
) -> Map<Period, List<RatedPiece>> {
  proved require timeline.are_apart(pieces)

  claim every period: Period {
    result.has(period) == any piece in pieces { piece.use == :rated(period) }
  }

  claim every period, own in result { own == assigned(pieces, period, correction, rules) }
  claim every _, own in result { timeline.are_in_order(own) }
  claim result.values().sum(own => timeline.seconds_rated(own)) + seconds_excluded(pieces)
    == timeline.seconds_in(pieces)

  var by_period = Map<Period, List<RatedPiece>>()
  for at, piece in pieces {
    invariant every period: Period {
      by_period.has(period) == any done in pieces[..at] { done.use == :rated(period) }
    }

    invariant every period, own in by_period {
      own == assigned(pieces[..at], period, correction, rules)
    }

    invariant every _, own in by_period { timeline.are_in_order(own) }
    invariant at == pieces.size or every _, own in by_period {
      every done in own { done.span.end <= pieces[at].span.start }
    }

    invariant by_period.values().sum(own => timeline.seconds_rated(own))
        + seconds_excluded(pieces[..at])
      == timeline.seconds_in(pieces[..at])

    :rated(period) = piece.use else continue
    by_period.get_or_insert(period, []).push(as_rated(piece, period, correction, rules))
  }

  by_period
}

// A reading that has both a day and a night in it is only mixed under the lower of their limits.
fn as_rated(piece: Piece, period: Period, correction: Correction, rules: Rules) -> RatedPiece {
  claim result.span == piece.span and result.level == piece.level + correction
  claim result.has_interruption == piece.has_interruption
  claim result.is_mixed
    == (piece.has_interruption
      or (piece.has_day_and_night
        and limit_in(period, rules) < max(rules.day_limit, rules.night_limit)))

  has_lower_limit = rules.limit(period.part) < rules.limit(period.part.other())
  RatedPiece {
    span: piece.span,
    level: piece.level + correction,
    has_interruption: piece.has_interruption,
    is_mixed: piece.has_interruption or (piece.has_day_and_night and has_lower_limit),
  }
}

fn HeardPeriod.new(period: Period, pieces: [RatedPiece]) -> HeardPeriod {
  proved require timeline.are_in_order(pieces)

  claim result.period == period and result.pieces == pieces
  claim is_sound_of(result.heard, pieces)

  var all: Exposure? = none, uninterrupted: Exposure? = none, unmixed: Exposure? = none
  for at, piece in pieces {
    invariant is_total(all, pieces[..at])
    invariant is_total(uninterrupted, pieces[..at].filter(done => not done.has_interruption))
    invariant is_total(unmixed, pieces[..at].filter(done => not done.is_mixed))

    sound = piece.exposure()
    add(edit all, sound)
    if not piece.has_interruption { add(edit uninterrupted, sound) }
    if not piece.is_mixed { add(edit unmixed, sound) }
  }

  heard = Heard { all: all else panic("a rated period has a piece"), uninterrupted, unmixed }
  HeardPeriod { period, pieces, heard }
}

fn add(edit total: Exposure?, sound: Exposure) {
  total = if total is some(so_far) { so_far.plus(sound) } else { sound }
}

// Returns the periods that have pieces but no rated one, from the earliest.
fn all_excluded(
  pieces: [Piece],
  rated: Map<Period, List<RatedPiece>>,
  schedule: Schedule,
) -> List<Period> {
  proved require every period: Period {
    rated.has(period) == any piece in pieces { piece.use == :rated(period) }
  }

  claim every period: Period {
    result.has(period) == is_all_excluded(period, pieces, schedule)
  }

  var periods = Set<Period>()
  for at, piece in pieces {
    invariant every period: Period {
      periods.has(period)
        == (not rated.has(period) and has_excluded(pieces[..at], period, schedule))
    }

    if piece.use is :rated(_) { continue }
    period = schedule.period_at(piece.span.start)
    if not rated.has(period) { periods.add(period) }
  }

  periods.keys()
}

// Returns how many seconds each interruption excluded.
fn excluded_by_each(pieces: [Piece], interruptions: Size) -> List<Int> {
  claim result.sum() == seconds_excluded(pieces)

  var seconds = List.filled(interruptions, 0)
  for piece in pieces {
    if piece.use is :excluded(at) { seconds[at] += piece.span.seconds() }
  }

  seconds
}

// The rest of this file is only for the claims.

spec fn assigned(
  pieces: [Piece],
  period: Period,
  correction: Correction,
  rules: Rules,
) -> [RatedPiece] {
  pieces
    .filter(piece => piece.use == :rated(period))
    .map(piece => as_rated(piece, period, correction, rules))
}

spec fn seconds_excluded(pieces: [Piece]) -> Int {
  pieces.sum(piece => if piece.use is :excluded(_) { piece.span.end - piece.span.start } else { 0 })
}

spec fn is_sound_of(heard: Heard, pieces: [RatedPiece]) -> Bool {
  is_total(heard.all, pieces)
    and is_total(heard.uninterrupted, pieces.filter(piece => not piece.has_interruption))
    and is_total(heard.unmixed, pieces.filter(piece => not piece.is_mixed))
}

// `sound` has the seconds and the energy of these pieces, and is none if there are none.
spec fn is_total(sound: Exposure?, pieces: [RatedPiece]) -> Bool {
  energies = pieces.map(piece => decibels.energy_of(piece.level, piece.span.end - piece.span.start))
  (sound?.seconds else 0) == timeline.seconds_rated(pieces)
    and identical(sound?.energy, decibels.sum_in_order(energies))
}

spec fn is_all_excluded(period: Period, pieces: [Piece], schedule: Schedule) -> Bool {
  has_excluded(pieces, period, schedule) and every piece in pieces { piece.use != :rated(period) }
}

spec fn has_excluded(pieces: [Piece], period: Period, schedule: Schedule) -> Bool {
  any piece in pieces {
    piece.use is :excluded(_) and schedule.period_at(piece.span.start) == period
  }
}

spec fn Tally.has_every_period_of(self, measured: Timeline, schedule: Schedule) -> Bool {
  every second: Instant {
    if measured.has_measured(second) {
      @excluded_periods.has(schedule.period_at(second))
        or any one in @periods { one.period == schedule.period_at(second) }
    }
  }
}
