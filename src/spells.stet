// Finds the stretches of time that gave a period most of its energy.

import ./decibels { Decibels, Exposure }
import ./periods { Instant }
import ./tally { HeardPeriod }
import ./timeline

// An unbroken run of rated seconds in one period, which are all louder than the period's measured
// level, or else all no louder. But a loud spell may have short lulls in it, so that barking or a
// beat is one spell even if the meter logged every second.
pub data Spell {
  start: Instant,
  exposure: Exposure,
  is_loud: Bool,
  first_piece: Size,  // its position in the period's pieces
  last_piece: Size,
}

// Loud spells that are this far apart are separate events, however loud they are.
const long_lull_seconds = 60

fn Spell.end(self) -> Int { @start + @exposure.seconds }

fn Spell.followed_by(self, next: Spell) -> Spell {
  Spell { ..self, exposure: @exposure.plus(next.exposure), last_piece: next.last_piece }
}

// Returns a period's spells, from the one with the most energy. Those that tie are in time order.
pub fn ranked(period: HeardPeriod) -> List<Spell> {
  average = period.heard.all.level()
  var spells = List<Spell>()
  for at, piece in period.pieces {
    spell = Spell {
      start: piece.span.start,
      exposure: piece.exposure(),
      is_loud: piece.level > average,
      first_piece: at,
      last_piece: at,
    }

    join_or_push(edit spells, spell)
    join_across_lulls(edit spells, average)
  }

  spells.sort_by(
    spell => -timeline.ranking_energy(period.pieces[spell.first_piece..=spell.last_piece])
  )
  spells
}

fn join_or_push(edit spells: List<Spell>, next: Spell) {
  if edit spells.last() is some(last)
      and last.end() == next.start
      and last.is_loud == next.is_loud {
    last = last.followed_by(next)
  } else {
    spells.push(next)
  }
}

// A spell that grows may outweigh an earlier lull too, so this works back from the latest.
fn join_across_lulls(edit spells: List<Spell>, average: Decibels) {
  while spells.last_items(3) is [before, lull, after]
      and is_one_event(before, lull, after, average) {
    joined = before.followed_by(lull).followed_by(after)
    spells.truncate(spells.size - 3)
    spells.push(joined)
  }
}

// Each side has to outweigh the lull, or a bang would be lost in the jitter of a steady noise.
fn is_one_event(before: Spell, lull: Spell, after: Spell, average: Decibels) -> Bool {
  not lull.is_loud
    and lull.exposure.seconds < long_lull_seconds
    and before.end() == lull.start
    and lull.end() == after.start
    and [before, after].all(side => side.exposure.plus(lull.exposure).level() > average)
}
