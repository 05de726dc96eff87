// Rates a period by the worst of its windows.

import ./decibels { Corrected, Decibels, Exposure, UnitExposure }
import ./findings { Criteria, Rating }
import ./mixed { Heard }
import ./periods { Instant }
import ./timeline { RatedPiece }

pub type Length = Int where 1 <= it <= 86_400

// How long a window lasts, and how many rated seconds it needs.
pub data WindowRule { seconds: Length, min_rated: Length }
  where @min_rated <= @seconds, "min_rated can't be more than seconds"

// A rated second. Here and below, `seconds` is all of one period's, from the earliest.
pub data Second { at: Instant, level: Corrected, has_interruption: Bool, is_mixed: Bool }

// A window holds `seconds[first..end]`.
pub data Window { first: Size, end: Size }

// Adds up a Heard in whole units, so that a window's is just the difference of two running totals.
data Totals {
  all: UnitExposure = UnitExposure {},
  uninterrupted: UnitExposure = UnitExposure {},
  unmixed: UnitExposure = UnitExposure {},
}

// `start` is its first rated second.
pub type RatedWindow { pub readonly start: Instant, totals: Totals, pub readonly rating: Rating }

pub fn RatedWindow.heard(self) -> Heard { @totals.heard() }

// A period's rating, and its worst window if any counts.
pub data Verdict { rating: Rating, worst: RatedWindow? }

// `pieces` are all of one period's.
pub fn seconds_of(pieces: [RatedPiece]) -> List<Second> {
  proved require timeline.are_in_order(pieces)

  // Each second of the pieces is there once, and nothing is made up for the time between them.
  claim are_in_order(result)
  claim result.size == timeline.seconds_rated(pieces)
  claim every second in result {
    any piece in pieces { second.is_of(piece) }
  }

  var seconds = List<Second>()
  for done, piece in pieces {
    invariant done == pieces.size or every second in seconds { second.at < pieces[done].span.start }

    RatedPiece { span, level, has_interruption, is_mixed } = piece
    for at in span.start..span.end {
      seconds.push(Second { at, level, has_interruption, is_mixed })
    }
  }

  seconds
}

pub fn rate(seconds: [Second], rule: WindowRule, criteria: Criteria) -> Verdict {
  proved require are_in_order(seconds)

  // The period exceeds just when a window that counts does, whatever was measured outside it.
  claim (result.rating.finding(criteria.limit) == :exceeds) == any_exceeds(seconds, rule, criteria)

  // The worst window is one that counts, and is rated by its own seconds.
  claim (result.worst is none) == every window: Window { not window.counts(seconds, rule) }
  claim if result.worst is some(worst) {
    criteria.gives(worst.rating, worst.heard()) and any window: Window {
      window.counts(seconds, rule) and worst.is_of(window, seconds)
    }
  }

  claim result.rating == :too_little or result.rating == result.worst?.rating

  // Nobody is cleared while a second is above the limit, with the penalty, and in no window that
  // counts.
  claim (result.rating.finding(criteria.limit) == :within)
    == (result.worst is some(worst)
      and criteria.are_met_by(worst.heard())
      and every at, second in seconds {
        if second.level + criteria.penalty > criteria.limit { is_covered(at, seconds, rule) }
      })

  counting = that_count(seconds, rule)
  rated = rate_each(counting, seconds, criteria)
  worst = rated.max_by(window => window.severity(criteria))
    else return Verdict { rating: :too_little, worst: none }
  prove every one in rated {
    if one.rating.finding(criteria.limit) == :exceeds {
      worst.rating.finding(criteria.limit) == :exceeds
    }
  }

  proof no_excess_is_missed(rated, counting, seconds, rule, criteria)
  prove (worst.rating.finding(criteria.limit) == :exceeds) == any_exceeds(seconds, rule, criteria)
  prove every at in 0..seconds.size {
    is_covered(at, seconds, rule) == any window in counting { window.holds(at) }
  }

  is_unsupported = worst.rating.finding(criteria.limit) == :within
    and misses_a_loud_second(counting, seconds, criteria)
  Verdict { rating: if is_unsupported { :too_little } else { worst.rating }, worst }
}

// Returns the windows that count, from the earliest.
fn that_count(seconds: [Second], rule: WindowRule) -> List<Window> {
  proved require are_in_order(seconds)

  claim every window in result { window.counts(seconds, rule) }
  claim every window: Window {
    if window.counts(seconds, rule) { result.has(window) }
  }

  claim start_in_order(result)

  var found = List<Window>(), end = 0
  for first, second in seconds {
    invariant if first == 0 {
      end == 0
    } else {
      fit(seconds, first - 1, end, rule) and not fit(seconds, first - 1, end + 1, rule)
    }

    invariant every window: Window {
      if window.first < first and window.counts(seconds, rule) { found.has(window) }
    }

    earlier_end = end
    while end < seconds.size and seconds[end].at < second.at + rule.seconds { end += 1 }

    // If it reaches no further than the window before it, that one holds all of its seconds.
    if end > earlier_end and end - first >= rule.min_rated { found.push(Window { first, end }) }
  }

  found
}

// Leaves out a window that has the same sound as the one before it, since that one wins the tie.
fn rate_each(windows: [Window], seconds: [Second], criteria: Criteria) -> List<RatedWindow> {
  proved require every window in windows { window.first < window.end <= seconds.size }

  claim every one in result { criteria.gives(one.rating, one.heard()) }
  claim every one in result {
    any window in windows { one.is_of(window, seconds) }
  }

  claim every window in windows {
    any one in result { one.totals.are_of(seconds[window.first..window.end]) }
  }

  running = running_totals(seconds)
  var rated = List<RatedWindow>()
  for at, window in windows {
    invariant every done in windows[..at] {
      any one in rated { one.totals.are_of(seconds[done.first..done.end]) }
    }

    totals = running[window.end].minus(running[window.first])
    prove totals.are_of(seconds[window.first..window.end])
    if rated.last() is some(before) and before.totals == totals { continue }
    start = seconds[window.first].at
    rated.push(RatedWindow { start, totals, rating: totals.rating(criteria) })
  }

  rated
}

// Returns the sound of the seconds before each position, and then that of them all.
fn running_totals(seconds: [Second]) -> List<Totals> {
  claim result.size == seconds.size + 1
  claim every at, totals in result { totals.are_of(seconds[..at]) }

  var so_far = Totals {}
  var totals: List<Totals> = [so_far]
  for second in seconds {
    sound = UnitExposure.second(second.level)
    so_far.all = so_far.all.plus(sound)
    if not second.has_interruption { so_far.uninterrupted = so_far.uninterrupted.plus(sound) }
    if not second.is_mixed { so_far.unmixed = so_far.unmixed.plus(sound) }
    totals.push(so_far)
  }

  totals
}

fn Totals.minus(self, other: Totals) -> Totals {
  Totals {
    all: @all.minus(other.all),
    uninterrupted: @uninterrupted.minus(other.uninterrupted),
    unmixed: @unmixed.minus(other.unmixed),
  }
}

fn Totals.measured(self) -> Exposure { @all.exposure() else panic("a window has a rated second") }

fn Totals.heard(self) -> Heard {
  // The claims about windows rely on this too, so they wouldn't notice a swap.
  claim identical(some(result.all), @all.exposure())
  claim identical(result.uninterrupted, @uninterrupted.exposure())
  claim identical(result.unmixed, @unmixed.exposure())

  Heard { all: @measured(), uninterrupted: @uninterrupted.exposure(), unmixed: @unmixed.exposure() }
}

fn Totals.rating(self, criteria: Criteria) -> Rating {
  proved require @all.seconds >= 1

  claim criteria.gives(result, @heard())

  // Most windows have no mixed second, and it saves time to work out only one level for them.
  if @uninterrupted == @all and @unmixed == @all { return criteria.at_face_value(@measured()) }
  criteria.rating(@heard())
}

// The worst window is the earliest of those for which this is greatest.
fn RatedWindow.severity(self, criteria: Criteria) -> (Bool, Decibels, i128) {
  if @rating is :level(level) and level > criteria.limit {
    (true, level, @totals.unmixed.energy)
  } else {
    (false, @totals.measured().level(), @totals.all.energy)
  }
}

// Returns whether a second that's above the limit, with the penalty, is in none of the windows.
fn misses_a_loud_second(windows: [Window], seconds: [Second], criteria: Criteria) -> Bool {
  proved require start_in_order(windows)

  claim result == any at, second in seconds {
    second.level + criteria.penalty > criteria.limit
      and every window in windows { not window.holds(at) }
  }

  var next = 0  // The windows before this position are over.
  for at, second in seconds {
    invariant next <= windows.size and every i in 0..next { windows[i].end <= at }

    while next < windows.size and windows[next].end <= at { next += 1 }

    is_held = next < windows.size and windows[next].first <= at
    if second.level + criteria.penalty > criteria.limit and not is_held { return true }
  }

  false
}

spec fn Second.is_of(self, piece: RatedPiece) -> Bool {
  piece.span.start <= @at < piece.span.end
    and @level == piece.level
    and @has_interruption == piece.has_interruption
    and @is_mixed == piece.is_mixed
}

pub spec fn are_in_order(seconds: [Second]) -> Bool {
  every j in 0..seconds.size {
    every i in 0..j { seconds[i].at < seconds[j].at }
  }
}

spec fn start_in_order(windows: [Window]) -> Bool {
  every j in 0..windows.size {
    every i in 0..j { windows[i].first < windows[j].first }
  }
}

// The seconds from `first` up to `end` exist, and one window can hold them all.
spec fn fit(seconds: [Second], first: Int, end: Int, rule: WindowRule) -> Bool {
  0 <= first < end <= seconds.size and seconds[end - 1].at < seconds[first].at + rule.seconds
}

// It holds enough seconds, and no window holds them all and one more, before or after.
spec fn Window.counts(self, seconds: [Second], rule: WindowRule) -> Bool {
  fit(seconds, @first, @end, rule)
    and @end - @first >= rule.min_rated
    and not fit(seconds, @first - 1, @end, rule)
    and not fit(seconds, @first, @end + 1, rule)
}

spec fn Window.holds(self, at: Int) -> Bool { @first <= at < @end }

spec fn is_covered(at: Int, seconds: [Second], rule: WindowRule) -> Bool {
  any window: Window { window.counts(seconds, rule) and window.holds(at) }
}

// `sum` has the number and the energy of the seconds that are chosen, and nothing else.
spec fn is_total(sum: UnitExposure, seconds: [Second], is_chosen: fn(Second) -> Bool) -> Bool {
  sum.seconds == seconds.count(second => is_chosen(second))
    and sum.energy == seconds.sum(second => if is_chosen(second) {
      UnitExposure.second(second.level).energy
    } else {
      0
    })
}

spec fn Totals.are_of(self, seconds: [Second]) -> Bool {
  is_total(@all, seconds, _ => true)
    and is_total(@uninterrupted, seconds, second => not second.has_interruption)
    and is_total(@unmixed, seconds, second => not second.is_mixed)
}

spec fn RatedWindow.is_of(self, window: Window, seconds: [Second]) -> Bool {
  window.first < window.end <= seconds.size
    and @start == seconds[window.first].at
    and @totals.are_of(seconds[window.first..window.end])
}

pub spec fn any_exceeds(seconds: [Second], rule: WindowRule, criteria: Criteria) -> Bool {
  any window: Window {
    window.counts(seconds, rule) and any totals: Totals {
      totals.are_of(seconds[window.first..window.end]) and criteria.are_exceeded_by(totals.heard())
    }
  }
}

proof fn no_excess_is_missed(
  rated: [RatedWindow],
  counting: [Window],
  seconds: [Second],
  rule: WindowRule,
  criteria: Criteria,
) {
  require every window: Window {
    if window.counts(seconds, rule) { counting.has(window) }
  }

  require every window in counting {
    window.counts(seconds, rule)
      and any one in rated { one.totals.are_of(seconds[window.first..window.end]) }
  }

  claim if any_exceeds(seconds, rule, criteria) {
    any one in rated { criteria.are_exceeded_by(one.heard()) }
  }

  prove every window: Window {
    every totals: Totals {
      if window.counts(seconds, rule) and totals.are_of(seconds[window.first..window.end]) {
        any one in rated { one.totals == totals }
      }
    }
  }
}
