// Decides what each measured second counts toward.

import math
import ./decibels { Corrected, Exposure, Level }
import ./periods { Instant, Period, Schedule }

// The seconds from `start` up to, but not including, `end`.
pub data Span { start: Instant, end: Instant } where @start < @end

pub fn Span.seconds(self) -> Int { @end - @start }

// The meter's average level over a span, before it's corrected.
pub data Reading { span: Span, level: Level }

// A span in which the meter heard something other than the premises.
pub data Interruption { span: Span, reason: Text }

// A visit's readings and interruptions, in order. Interruptions may overlap, but readings may not.
pub type Timeline {
  pub readonly readings: List<Reading>,
  pub readonly interruptions: List<Interruption>,
}
  claim not @readings.is_empty()
  claim every j in 0..@readings.size {
    every i in 0..j { @readings[i].span.end <= @readings[j].span.start }
  }
  claim every j in 0..@interruptions.size {
    every i in 0..j { @interruptions[i].span.start <= @interruptions[j].span.start }
  }

pub type InvalidReadings = no_readings | overlap(Instant)

pub fn Timeline.new(
  take readings: List<Reading>,
  take interruptions: List<Interruption>,
) -> Timeline {
  // A visit is only refused if it has no readings, or two that share a second.
  claim succeeds == (not (old readings).is_empty() and share_no_second(old readings))
  claim if succeeds { is_permutation(result.readings, old readings) }
  claim if succeeds { is_permutation(result.interruptions, old interruptions) }

  if readings.is_empty() { fail InvalidReadings.no_readings }
  readings.sort_by(reading => reading.span.start)
  for i in 1..readings.size {
    start = readings[i].span.start
    if start < readings[i - 1].span.end { fail InvalidReadings.overlap(start) }
  }

  interruptions.sort_by(interruption => interruption.span.start)
  Timeline { readings, interruptions }
}

pub fn Timeline.measured_seconds(self) -> Int { @readings.sum(reading => reading.span.seconds()) }

// Returns how long the meter wasn't running, between the first reading and the last.
pub fn Timeline.gap_seconds(self) -> Int {
  @readings[@readings.size - 1].span.end - @readings[0].span.start - @measured_seconds()
}

// An excluded piece has the position of its interruption in the timeline.
pub type Use = rated(Period) | excluded(Size)

// A part of one reading whose seconds all count toward the same thing. Its level is the whole
// reading's, so it has the sound of the reading's other pieces in it too.
pub data Piece {
  span: Span,
  level: Level,
  has_interruption: Bool,   // some of the reading was interrupted
  has_day_and_night: Bool,  // the reading has seconds in both
  use: Use,
}

// A piece that counts toward a period, once its level has been corrected.
pub data RatedPiece { span: Span, level: Corrected, has_interruption: Bool, is_mixed: Bool }

pub fn RatedPiece.exposure(self) -> Exposure { Exposure(@level, @span.seconds()) }

// Returns the energy to rank by. An Exposure's is rounded at each addition, but this is rounded
// once, so the same levels for the same seconds tie however they were ordered or split into
// readings.
pub fn ranking_energy(pieces: [RatedPiece]) -> F64 {
  var sum = math.ExactSum.new()
  for piece in pieces {
    sum.add_product(decibels.power(piece.level), F64(piece.span.seconds()))
  }

  sum.value()
}

// Cuts the readings wherever an interruption or a period starts or ends.
pub fn Timeline.pieces(self, schedule: Schedule) -> List<Piece> {
  // No second is counted twice.
  claim are_apart(result)

  // No measured second is lost.
  claim seconds_in(result) == seconds_read(@readings)
  claim every second: Instant {
    if @has_measured(second) {
      any piece in result { piece.span.holds(second) }
    }
  }

  // Nothing is made up for a gap, and a piece says truly what else its reading has in it.
  claim every piece in result {
    any reading in @readings { piece.is_part_of(reading, @interruptions, schedule) }
  }

  claim every piece in result { piece.is_used_rightly(@interruptions, schedule) }

  var pieces = List<Piece>()
  var ended = 0  // The interruptions before this position are over.
  for at, reading in @readings {
    // The pieces so far are those of the earlier readings.
    invariant seconds_in(pieces) == seconds_read(@readings[..at])
    invariant at == @readings.size
      or every piece in pieces { piece.span.end <= @readings[at].span.start }
    invariant at == 0 or @is_covered_until(@readings[at - 1].span.end, pieces)
    invariant every piece in pieces {
      any source in @readings { piece.is_part_of(source, @interruptions, schedule) }
    }

    invariant at == @readings.size
      or every i in 0..ended { @interruptions[i].span.end <= @readings[at].span.start }

    var start = reading.span.start
    ended = first_unfinished(@interruptions, ended, start)
    has_interruption =
      @interruptions.get(ended) is some(next) and next.span.start < reading.span.end
    prove has_interruption == not reading.span.is_clear_of_all(@interruptions)
    has_day_and_night = schedule.has_day_and_night(reading.span.start, reading.span.end)

    while start < reading.span.end {
      invariant every piece in pieces {
        any source in @readings { piece.is_part_of(source, @interruptions, schedule) }
      }

      invariant every piece in pieces { piece.is_used_rightly(@interruptions, schedule) }
      invariant seconds_in(pieces) == seconds_read(@readings[..at]) + start - reading.span.start
      invariant every piece in pieces { piece.span.end <= start }
      invariant are_apart(pieces)
      invariant @is_covered_until(start, pieces)
      invariant every i in 0..ended { @interruptions[i].span.end <= start }

      ended = first_unfinished(@interruptions, ended, start)
      (use, until) = use_from(start, @interruptions, ended, schedule)
      end = Instant(min(until, reading.span.end))
      span = Span { start, end }
      pieces.push(Piece { span, level: reading.level, has_interruption, has_day_and_night, use })
      start = end
    }
  }

  pieces
}

// Returns the position of the first interruption, at `from` or later, that isn't over by `now`.
fn first_unfinished(interruptions: [Interruption], from: Size, now: Instant) -> Size {
  var at = from
  while at < interruptions.size and interruptions[at].span.end <= now { at += 1 }
  at
}

// Returns what the second at `start` counts toward, and until when that holds. `next` is the
// position of the first interruption that isn't over by then.
fn use_from(
  start: Instant,
  interruptions: [Interruption],
  next: Size,
  schedule: Schedule,
) -> (Use, Int) {
  rated = Use.rated(schedule.period_at(start))
  boundary = schedule.next_boundary(start)
  interruption = interruptions.get(next) else return (rated, boundary)
  if interruption.span.start <= start {
    return (:excluded(next), min(boundary, interruption.span.end))
  }

  (rated, min(boundary, interruption.span.start))
}

pub spec fn Timeline.has_measured(self, second: Instant) -> Bool {
  any reading in @readings { reading.span.holds(second) }
}

// Each second that was measured before `end` is in a piece.
spec fn Timeline.is_covered_until(self, end: Instant, pieces: [Piece]) -> Bool {
  every second: Instant {
    if @has_measured(second) and second < end {
      any piece in pieces { piece.span.holds(second) }
    }
  }
}

pub spec fn seconds_read(readings: [Reading]) -> Int {
  readings.sum(reading => reading.span.end - reading.span.start)
}

pub spec fn seconds_in(pieces: [Piece]) -> Int {
  pieces.sum(piece => piece.span.end - piece.span.start)
}

pub spec fn seconds_rated(pieces: [RatedPiece]) -> Int {
  pieces.sum(piece => piece.span.end - piece.span.start)
}

spec fn share_no_second(readings: [Reading]) -> Bool {
  every j in 0..readings.size {
    every i in 0..j { readings[i].span.is_clear_of(readings[j].span) }
  }
}

pub spec fn are_apart(pieces: [Piece]) -> Bool {
  every j in 0..pieces.size {
    every i in 0..j { pieces[i].span.end <= pieces[j].span.start }
  }
}

pub spec fn are_in_order(pieces: [RatedPiece]) -> Bool {
  every j in 0..pieces.size {
    every i in 0..j { pieces[i].span.end <= pieces[j].span.start }
  }
}

pub spec fn Span.holds(self, second: Instant) -> Bool { @start <= second < @end }

spec fn Span.is_inside(self, other: Span) -> Bool { other.start <= @start and @end <= other.end }

spec fn Span.is_clear_of(self, other: Span) -> Bool { @end <= other.start or other.end <= @start }

spec fn Span.is_clear_of_all(self, interruptions: [Interruption]) -> Bool {
  every interruption in interruptions { @is_clear_of(interruption.span) }
}

spec fn Span.is_during(self, period: Period, schedule: Schedule) -> Bool {
  every second: Instant {
    if @start <= second < @end { schedule.period_at(second) == period }
  }
}

spec fn Piece.is_part_of(
  self,
  reading: Reading,
  interruptions: [Interruption],
  schedule: Schedule,
) -> Bool {
  @span.is_inside(reading.span)
    and @level == reading.level
    and @has_interruption == not reading.span.is_clear_of_all(interruptions)
    and @has_day_and_night == not schedule.is_one_part(reading.span.start, reading.span.end)
}

// All of a piece's seconds are in one period. An excluded piece is wholly interrupted, and a rated
// one isn't interrupted at all.
spec fn Piece.is_used_rightly(self, interruptions: [Interruption], schedule: Schedule) -> Bool {
  match @use {
    :excluded(at) => at < interruptions.size
      and @span.is_inside(interruptions[at].span)
      and @span.is_during(schedule.period_at(@span.start), schedule)
    :rated(period) => @span.is_during(period, schedule) and @span.is_clear_of_all(interruptions)
  }
}
