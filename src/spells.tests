import ./decibels { Decibels, Level }
import ./helpers { on_12_june, reading_from, siren_from, usual_rules, visit_of, visit_with }
import ./legacy { Correction }
import ./tally { Tally }
import ./visits { Visit }

fn periods_of(visit: Visit, correction: Correction = 0) -> List<HeardPeriod> {
  Tally(visit.timeline, correction, usual_rules()).periods
}

// Returns each spell's start, minutes and level, a period at a time.
fn spells_of(visit: Visit, correction: Correction = 0) -> List<Text> {
  periods_of(visit, correction).flat_map(period => ranked(period).map(spell => {
    start = usual_rules().schedule.local_time(spell.start)
    "{start[11..16]} {spell.exposure.seconds / 60} {spell.exposure.level()}"
  }))
}

test "loud readings in a row are one spell, which outranks a longer quiet one" {
  visit = visit_with([("12:00", 50, 40), ("12:50", 1, 70), ("12:51", 1, 72), ("12:52", 8, 40)])
  expect spells_of(visit) == ["12:50 2 71.1", "12:00 50 40.0", "12:52 8 40.0"]
  expect spells_of(visit, -8) == ["12:50 2 63.1", "12:00 50 32.0", "12:52 8 32.0"]
}

test "a long spell can outrank a louder one" {
  expect spells_of(visit_with([("12:00", 1, 60), ("12:01", 50, 55)]))
    == ["12:01 50 55.0", "12:00 1 60.0"]
}

test "equal spells are listed earliest first, though the later was three readings" {
  parts = [(0, 300), (600, 100), (700, 100), (800, 100)]
  night = on_12_june("23:00")
  visit = visit_of(parts.map(((from, seconds)) => reading_from(night + from, seconds, 50.2)))
  expect spells_of(visit) == ["23:00 5 50.2", "23:10 5 50.2"]
}

test "a gap, an interruption or the end of a period ends a spell" {
  visit = visit_with([("21:00", 10, 50), ("21:20", 50, 50)], [("21:30", 20)])
  expect spells_of(visit) == ["21:00 10 50.0", "21:20 10 50.0", "21:50 10 50.0", "22:00 10 50.0"]
}

test "a gap of one second ends a spell" {
  noon = on_12_june("12:00")
  visit = visit_of([reading_from(noon, 60, 50), reading_from(noon + 61, 60, 50)])
  expect spells_of(visit) == ["12:00 1 50.0", "12:01 1 50.0"]
}

// Returns a visit from noon, with a reading for each second.
fn logged_each_second(levels: [Level]) -> Visit {
  noon = on_12_june("12:00")
  visit_of(List.filled_by(levels.size, at => reading_from(noon + at, 1, levels[at])))
}

test "twenty minutes of barking outrank the quiet before and after" {
  levels =
    List.filled_by(3600, at => Level(if 600 <= at <= 1800 and at % 2 == 0 { 70 } else { 45 }))
  expect spells_of(logged_each_second(levels)).first_items(3)
    == ["12:10 20 67.0", "12:30 29 45.0", "12:00 10 45.0"]
}

type Quiet = Level where 30 <= it <= 50
type Rise = Level where 20 <= it <= 40
type Burst = Int where 1 <= it <= 5
type Lull = Int where 1 <= it < 60
type Offset = Int where 0 <= it <= 1200

test "a noise that keeps coming back is reported as one spell, from its first burst to its last" (
  quiet: Quiet,
  rise: Rise,
  burst: Burst,
  lull: Lull,
  from: Offset,
  about: Offset,
) {
  cycle = burst + lull
  lasts = about / cycle * cycle + burst
  visit = logged_each_second(List.filled_by(3600, at => {
    is_noisy = from <= at < from + lasts and (at - from) % cycle < burst
    Level(if is_noisy { quiet + rise } else { quiet })
  }))

  spells = ranked(periods_of(visit)[0])
  start = visit.timeline.readings[from].span.start
  expect spells.first_items(3)
    .any(spell => spell.start == start and spell.exposure.seconds == lasts)
}

// Returns the seconds of the spell with the most energy.
fn top_seconds(visit: Visit) -> Int { ranked(periods_of(visit)[0])[0].exposure.seconds }

// Returns an hour at 45 dB, but for these seconds and their levels.
fn with_bangs(bangs: [(Int, Level)]) -> Visit {
  var levels = List.filled(3600, Level(45))
  for (at, level) in bangs { levels[at] = level }
  logged_each_second(levels)
}

test "bangs with a minute between them are separate spells" {
  expect top_seconds(with_bangs([(100, 100), (160, 100)])) == 61
  expect top_seconds(with_bangs([(100, 100), (161, 100)])) == 1
}

test "a bang isn't joined to a sound that's too weak to outweigh the lull" {
  expect top_seconds(with_bangs([(100, 100), (each(70, 130), 70)])) == 1
}

test "sounds that outweigh a lull only together are joined across it" {
  expect top_seconds(with_bangs([(100, 100), (130, 77), (132, 77)])) == 33
}

test "a lull that's partly interrupted still ends a spell" {
  readings = with_bangs([(100, 100), (110, 100)]).timeline.readings
  siren = siren_from(readings[each(101, 105, 109)].span.start, 1)
  expect top_seconds(visit_of(readings, [siren])) == 1
}

test "spells cover each second once, however they're joined" (first: Level, rest: List<Level>) {
  visit = logged_each_second(rest + [first])
  period = periods_of(visit)[0]
  spells = ranked(period).sorted_by(spell => spell.start)
  var next: Int = visit.timeline.readings[0].span.start
  for spell in spells {
    expect spell.start == next
    next = spell.end()
  }

  whole = period.heard.all
  expect spells.sum(spell => spell.exposure.seconds) == whole.seconds
  expect (spells.sum(spell => spell.exposure.energy) / whole.energy - 1.0).abs() < 1e-12
}

test "a period's spells add up to the period" (levels: [Level; 4]) {
  visit = visit_with(
    [
      ("21:40", 15, levels[0]),
      ("21:55", 10, levels[1]),
      ("22:05", 5, levels[2]),
      ("22:20", 5, levels[3]),
    ],
    [("21:45", 2)],
  )

  for period in periods_of(visit) {
    spells = ranked(period)
    expect spells.sum(spell => spell.exposure.seconds) == period.heard.all.seconds
    expect (spells.sum(spell => spell.exposure.energy) / period.heard.all.energy - 1.0).abs()
      < 1e-12
  }
}
