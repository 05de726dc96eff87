// Rates a period by the worst of its windows.

import ./decibels { Corrected, Decibels, ExactExposure }
import ./findings { Criteria, Rating }
import ./periods { Instant }

pub type Length = Int where 1 <= it <= 86_400

// How long a window lasts, and how many rated seconds it needs.
pub data WindowRule { seconds: Length, min_rated: Length }
  where @min_rated <= @seconds, "min_rated can't be more than seconds"

// A rated second. Here and below, `seconds` is all of one period's, from the earliest.
pub data Second { at: Instant, level: Corrected, has_interruption: Bool, is_mixed: Bool }

// A window holds `seconds[first..end]`.
pub data Window { first: Size, end: Size }

// Some seconds' sound: all of it, that from readings which weren't interrupted at all, and that
// from readings which aren't mixed in either way.
pub data Heard {
  all: ExactExposure = ExactExposure {},
  uninterrupted: ExactExposure = ExactExposure {},
  unmixed: ExactExposure = ExactExposure {},
}

// `start` is its first rated second.
pub data RatedWindow { start: Instant, heard: Heard, rating: Rating }

// A period's rating, and its worst window if any counts.
pub data Verdict { rating: Rating, worst: RatedWindow? }

pub fn rate(seconds: [Second], rule: WindowRule, criteria: Criteria) -> Verdict {
  counting = that_count(seconds, rule)
  rated = rate_each(counting, seconds, rule, criteria)
  worst = rated.max_by(window => window.severity(criteria))
    else return Verdict { rating: :too_little, worst: none }
  is_unsupported = worst.rating.finding(criteria.limit) == :within
    and misses_a_loud_second(counting, seconds, criteria.limit)
  Verdict { rating: if is_unsupported { :too_little } else { worst.rating }, worst }
}

// Returns the windows that count, from the earliest.
fn that_count(seconds: [Second], rule: WindowRule) -> List<Window> {
  var found = List<Window>(), end = 0
  for first, second in seconds {
    earlier_end = end
    while end < seconds.size and seconds[end].at < second.at + rule.seconds { end += 1 }

    // If it reaches no further than the window before it, that one holds all of its seconds.
    if end > earlier_end and end - first >= rule.min_rated { found.push(Window { first, end }) }
  }

  found
}

// Leaves out a window that has the same sound as the one before it, since that one wins the tie.
fn rate_each(
  windows: [Window],
  seconds: [Second],
  rule: WindowRule,
  criteria: Criteria,
) -> List<RatedWindow> {
  totals = running_totals(seconds)
  var rated = List<RatedWindow>()
  for window in windows {
    heard = totals[window.end].minus(totals[window.first])
    if rated.last() is some(before) and before.heard == heard { continue }
    start = seconds[window.first].at
    rated.push(RatedWindow { start, heard, rating: heard.rating(rule, criteria) })
  }

  rated
}

// Returns the sound of the seconds before each position, and then that of them all.
fn running_totals(seconds: [Second]) -> List<Heard> {
  var so_far = Heard {}
  var totals: List<Heard> = [so_far]
  for second in seconds {
    sound = ExactExposure.second(second.level)
    so_far.all = so_far.all.plus(sound)
    if not second.has_interruption { so_far.uninterrupted = so_far.uninterrupted.plus(sound) }
    if not second.is_mixed { so_far.unmixed = so_far.unmixed.plus(sound) }
    totals.push(so_far)
  }

  totals
}

fn Heard.minus(self, other: Heard) -> Heard {
  Heard {
    all: @all.minus(other.all),
    uninterrupted: @uninterrupted.minus(other.uninterrupted),
    unmixed: @unmixed.minus(other.unmixed),
  }
}

pub fn Heard.measured(self) -> Decibels { @all.level() else panic("a window has a rated second") }

fn Heard.rating(self, rule: WindowRule, criteria: Criteria) -> Rating {
  // Most windows have no mixed second, and it saves time to work out only one level for them.
  if @uninterrupted == @all and @unmixed == @all {
    return findings.rate(@measured(), criteria.background, criteria.min_margin)
  }

  rating = criteria.rating(@measured(), @uninterrupted.level(), @unmixed.level())
  exceeds = rating.finding(criteria.limit) == :exceeds
  if exceeds and @unmixed.seconds < rule.min_rated { :mixed } else { rating }
}

// The worst window is the earliest of those for which this is greatest.
fn RatedWindow.severity(self, criteria: Criteria) -> (Bool, Decibels, i128) {
  if @rating is :level(level) and level > criteria.limit {
    (true, level, @heard.unmixed.energy)
  } else {
    (false, @heard.measured(), @heard.all.energy)
  }
}

// Returns whether a second that's above the limit is in none of the windows, which are in order.
fn misses_a_loud_second(windows: [Window], seconds: [Second], limit: Decibels) -> Bool {
  var next = 0  // The windows before this position are over.
  for at, second in seconds {
    while next < windows.size and windows[next].end <= at { next += 1 }
    is_held = next < windows.size and windows[next].first <= at
    if second.level > limit and not is_held { return true }
  }

  false
}
