// Rates a period by the worst of its windows.

import ./decibels { Corrected }
import ./periods { Instant }

pub type Length = Int where 1 <= it <= 86_400

// How long a window lasts, and how many rated seconds it needs.
pub data WindowRule { seconds: Length, min_rated: Length }
  where @min_rated <= @seconds, "min_rated can't be more than seconds"

// A rated second. Here and below, `seconds` is all of one period's, from the earliest.
pub data Second { at: Instant, level: Corrected }

// A window holds `seconds[first..end]`.
pub data Window { first: Size, end: Size }

// Returns the windows that count, from the earliest.
fn that_count(seconds: [Second], rule: WindowRule) -> List<Window> {
  var found = List<Window>(), end = 0
  for first, second in seconds {
    earlier_end = end
    while end < seconds.size and seconds[end].at < second.at + rule.seconds { end += 1 }

    // If it reaches no further than the window before it, that one holds all of its seconds.
    if end > earlier_end and end - first >= rule.min_rated { found.push(Window { first, end }) }
  }

  found
}
