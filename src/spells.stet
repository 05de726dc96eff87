// Finds the stretches of time that gave a period most of its energy.

import ./assessment { Assessment }
import ./decibels { Exposure }
import ./legacy { Correction }
import ./periods { Instant, Period }

// An unbroken run of rated seconds in one period, which are all louder than the period's measured
// level, or else all no louder. So a loud event is one spell, however often the meter logged it.
pub data Spell { start: Instant, exposure: Exposure, is_loud: Bool }

fn Spell.end(self) -> Int { @start + @exposure.seconds }

// Returns each period's spells, from the one with the most energy. Those that tie are in time
// order, unless they were logged in different readings and their sums round differently.
pub fn ranked(assessed: Assessment, correction: Correction) -> Map<Period, List<Spell>> {
  measured = Map.of(assessed.periods, rated => (rated.period, rated.exposure.level()))
  var by_period = Map<Period, List<Spell>>()
  for piece in assessed.pieces {
    :rated(period) = piece.use else continue
    average = measured.get(period) else panic("a period with a rated piece was assessed")
    spell = Spell {
      start: piece.span.start,
      exposure: piece.exposure(correction),
      is_loud: piece.level + correction > average,
    }

    join_or_push(edit by_period.get_or_insert(period, []), spell)
  }

  for _, edit spells in by_period { spells.sort_by(spell => -spell.exposure.energy) }

  by_period
}

fn join_or_push(edit spells: List<Spell>, next: Spell) {
  if edit spells.last() is some(last)
      and last.end() == next.start
      and last.is_loud == next.is_loud {
    last.exposure = last.exposure.plus(next.exposure)
  } else {
    spells.push(next)
  }
}
