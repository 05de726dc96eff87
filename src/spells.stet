// Finds the stretches of time that gave a period most of its energy.

import ./assessment { Assessment }
import ./decibels { Decibels, Exposure }
import ./legacy { Correction }
import ./periods { Instant, Period }
import ./timeline

// An unbroken run of rated seconds in one period, which are all louder than the period's measured
// level, or else all no louder. But a loud spell may have short lulls in it, so that barking or a
// beat is one spell even if the meter logged every second.
pub data Spell {
  start: Instant,
  exposure: Exposure,
  is_loud: Bool,
  first_piece: Size,  // its position in the assessment's pieces
  last_piece: Size,
}

// Loud spells that are this far apart are separate events, however loud they are.
const long_lull_seconds = 60

fn Spell.end(self) -> Int { @start + @exposure.seconds }

fn Spell.followed_by(self, next: Spell) -> Spell {
  Spell { ..self, exposure: @exposure.plus(next.exposure), last_piece: next.last_piece }
}

// Returns each period's spells, from the one with the most energy. Those that tie are in time
// order.
pub fn ranked(assessed: Assessment, correction: Correction) -> Map<Period, List<Spell>> {
  measured = Map.of(assessed.periods, rated => (rated.period, rated.heard.all.level()))
  var by_period = Map<Period, List<Spell>>()
  for at, piece in assessed.pieces {
    :rated(period) = piece.use else continue
    average = measured.get(period) else panic("a period with a rated piece was assessed")
    spell = Spell {
      start: piece.span.start,
      exposure: piece.exposure(correction),
      is_loud: piece.level + correction > average,
      first_piece: at,
      last_piece: at,
    }

    edit so_far = by_period.get_or_insert(period, [])
    join_or_push(edit so_far, spell)
    join_across_lulls(edit so_far, average)
  }

  for _, edit spells in by_period {
    spells.sort_by(spell => {
      pieces = assessed.pieces[spell.first_piece..=spell.last_piece]
      -timeline.exact_energy(pieces, correction)
    })
  }

  by_period
}

fn join_or_push(edit spells: List<Spell>, next: Spell) {
  if edit spells.last() is some(last)
      and last.end() == next.start
      and last.is_loud == next.is_loud {
    last = last.followed_by(next)
  } else {
    spells.push(next)
  }
}

// A spell that grows may outweigh an earlier lull too, so this works back from the latest.
fn join_across_lulls(edit spells: List<Spell>, average: Decibels) {
  while spells.last_items(3) is [before, lull, after]
      and is_one_event(before, lull, after, average) {
    joined = before.followed_by(lull).followed_by(after)
    spells.truncate(spells.size - 3)
    spells.push(joined)
  }
}

// Each side has to outweigh the lull, or a bang would be lost in the jitter of a steady noise.
fn is_one_event(before: Spell, lull: Spell, after: Spell, average: Decibels) -> Bool {
  not lull.is_loud
    and lull.exposure.seconds < long_lull_seconds
    and before.end() == lull.start
    and lull.end() == after.start
    and [before, after].all(side => side.exposure.plus(lull.exposure).level() > average)
}
