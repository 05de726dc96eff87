// These tests call the real C module.
import ./findings { Penalty }
import ./helpers { rules_with_night_window, schedule_in, usual_hours, usual_rules, visit_with }
import ./legacy { Meter, Position }
import ./periods { Hours }
import ./visits { Background }
import ./windows { WindowRule }

fn Comparison.levels(self) -> List<Decibels?> { @outcomes.map(outcome => outcome.deciding?.level) }

test "a loud spell that the average hid" {
  visit = visit_with([("12:00", 10, 45), ("12:10", 10, 45), ("12:20", 10, 70)])
  result = compare(visit, usual_rules())
  expect result.levels() == [53.3, 65.3, 65.3, 65.3, 65.3]
  expect result.earlier() == :within and result.now() == :exceeds
  expect result.relied_on_averaging() and result.changed_by() == :energy
}

test "a brief reading that the average gave too much weight" {
  result = compare(visit_with([("12:00", 59, 52), ("12:59", 1, 60)]), usual_rules())
  expect result.earlier() == :exceeds and result.now() == :within
  expect result.relied_on_averaging() and result.changed_by() == :energy
}

test "a finding that relied on the average can stand, if the loud spell was an interruption" {
  visit = visit_with([("12:00", 10, 45), ("12:10", 10, 45), ("12:20", 10, 70)], [("12:20", 10)])
  result = compare(visit, usual_rules())
  expect result.levels() == [53.3, 65.3, 45, 45, 45]
  expect result.relied_on_averaging() and result.changed_by() is none
}

test "a change that an interruption caused isn't blamed on the average" {
  result =
    compare(visit_with([("12:00", 10, 50), ("12:10", 10, 80)], [("12:10", 10)]), usual_rules())
  expect result.now() == :within
  expect not result.relied_on_averaging() and result.changed_by() == :interruptions
}

test "a visit that runs into the night had the day's limit" {
  result = compare(visit_with([("21:30", 30, 54), ("22:00", 30, 48)]), usual_rules())
  expect result.outcomes[0].deciding == LevelAndLimit { level: 51, limit: 55 }
  expect result.outcomes[4].deciding == LevelAndLimit { level: 48, limit: 45 }
  expect not result.relied_on_averaging() and result.changed_by() == :periods
}

test "the earlier limit is the one in force at the first second of the earliest reading" {
  (start, limit) = each(("21:59", 55), ("22:00", 45), ("06:59", 45), ("07:00", 55))
  result = compare(visit_with([("23:30", 10, 50), (start, 10, 50)]), usual_rules())
  for outcome in result.outcomes[..3] { expect outcome.deciding?.limit == Level(limit) }
  expect result.earlier() == if limit == 55 { :within } else { :exceeds }
}

test "an interruption at the start doesn't move the earlier limit" {
  result = compare(visit_with([("21:50", 20, 50)], [("21:50", 10)]), usual_rules())
  expect result.earlier() == :within and result.changed_by() == :periods
}

test "a level that's close to the background has no deciding level" {
  visit = visit_with([("22:30", 60, 47)], background: Background { night: 45 })
  result = compare(visit, usual_rules())
  expect result.levels() == [47, 47, 47, 47, none]
  expect result.now() == :inconclusive and result.changed_by() == :background
}

test "a period that's within doesn't clear a visit whose other period is inconclusive" {
  background = Background { day: 10, night: each(39, none) }
  result = compare(visit_with([("21:30", 60, 40)], background: background), usual_rules())
  expect result.now() == :inconclusive and result.outcomes[4].deciding is none
}

test "a period that exceeds isn't hidden by another that's inconclusive" {
  background = Background { day: each(49, none), night: 10 }
  visit = visit_with([("21:30", 30, 50), ("22:00", 30, 50)], background: background)
  result = compare(visit, usual_rules())
  expect result.now() == :exceeds
  expect result.outcomes[4].deciding == LevelAndLimit { level: 50, limit: 45 }
}

test "a visit that was all interrupted is inconclusive from that step on" {
  result = compare(visit_with([("12:00", 10, 60)], [("12:00", 10)]), usual_rules())
  expect result.levels() == [60, 60, none, none, none] and result.changed_by() == :interruptions
}

// The premises are at 50 dB throughout, and a minute's siren at 82 dB lifts one reading to 75.
test "a siren in a part of a reading doesn't make the premises exceed" {
  visit = visit_with([("12:00", 5, 50), ("12:05", 5, 75)], [("12:07", 1)])
  result = compare(visit, usual_rules())
  expect result.earlier() == :exceeds
  expect result.now() == :inconclusive and result.changed_by() == :interruptions
}

// The bar plays at 54 dB until 22:00, and then it's 38.
test "music that stops at the curfew doesn't exceed the night's limit" {
  visit = visit_with([("21:35", 15, 54), ("21:50", 15, 52.3), ("22:05", 15, 38)])
  result = compare(visit, usual_rules())
  expect result.now() == :inconclusive and result.changed_by() == :periods
  expect result.levels() == [48.1, 51.5, 51.5, none, none]
}

test "the rating of a night that exceeds isn't the siren's" {
  visit =
    visit_with([("23:00", 15, 68), ("23:15", 15, 49)], [("23:05", 1)], Background { night: 30 })
  result = compare(visit, usual_rules())
  expect result.now() == :exceeds and result.assessment.periods[0].rating() == :level(46)
  expect result.levels() == [58.5, 65, 46.1, 46.1, 46]
}

test "a step shows the period that's highest against its limit once the siren is left out" {
  visit = visit_with([("21:45", 15, 62), ("22:00", 15, 68), ("22:15", 15, 48)], [("22:05", 1)])
  for outcome in compare(visit, usual_rules()).outcomes[Int(Step.periods)..] {
    expect outcome.deciding == LevelAndLimit { level: 62, limit: 55 }
  }
}

type Check = Level where 92 <= it <= 96

test "the old and the new agree on a steady noise, whatever the meter's corrections" (
  level: Level,
  check_before: Check,
  check_after: Check,
  has_windscreen: Bool,
  position: Position,
) {
  meter = Meter { calibrator: 94, check_before, check_after, has_windscreen, position }
  visit = Visit { ..visit_with([("12:00", 1, level), ("13:00", 7, level)]), meter }
  result = compare(visit, usual_rules())
  expect result.levels()[..4].all(one => one == level + result.correction)
  expect not result.relied_on_averaging()
}

test "with readings of one length, energy never clears a visit that the average didn't" (
  levels: [Level; 3],
) {
  visit = visit_with([("12:00", 5, levels[0]), ("12:05", 5, levels[1]), ("12:10", 5, levels[2])])
  result = compare(visit, usual_rules())
  if result.relied_on_averaging() { expect result.earlier() == :within }
}

type Minute = Int where 0 <= it < 60
type Minutes = Int where 1 <= it <= 12
type Own = Level where 30 <= it <= 45
type Other = Level where 30 <= it <= 110

// Returns what a meter would log from 21:30, given the premises' level in each minute and the
// sirens, which are marked as interruptions.
fn as_metered(
  premises: [Level],
  sirens: [(Minute, Minutes, Other)],
  logged_every: Minutes,
) -> Visit {
  var readings = List<(Text, Int, Level)>()
  for from in 0..premises.size by logged_every {
    minutes = min(logged_every, premises.size - from)
    var heard = List<Exposure>()
    for minute in from..from + minutes {
      heard.push(Exposure(premises[minute], 1))
      for (start, length, level) in sirens {
        if start <= minute < start + length { heard.push(Exposure(level, 1)) }
      }
    }

    level = 10.0 * (heard.sum(sound => sound.energy) / F64(minutes)).log10()
    shown = Decibels.from_float(level, :half_up) else panic("that's finite")
    readings.push((time_after_2130(from), minutes, Level(shown)))
  }

  marked = sirens.map(((start, length, _)) => (time_after_2130(start), Int(length)))
  visit_with(
    readings.map(reading => (reading.0[..], reading.1, reading.2)),
    marked.map(siren => (siren.0[..], siren.1)),
  )
}

fn time_after_2130(minute: Int) -> Text {
  "{21 + (30 + minute) / 60}:{((30 + minute) % 60).zero_pad(2)}"
}

// The premises are never above either limit, and anything louder is marked as an interruption.
test "interruptions never make quiet premises exceed, however the meter's readings fall" (
  premises: [Own; 60],
  sirens: List<(Minute, Minutes, Other)>,
  logged_every: Minutes,
) {
  result = compare(as_metered(premises.map(own => Level(own)), sirens, logged_every), usual_rules())
  for step in [Step.interruptions, :periods, :background] { expect result.after(step) != :exceeds }
}

type Limit = Level where 35 <= it <= 70
type Leeway = Level where it <= 5

// Either limit may be the lower, and the hour has either the start of the night or of the day.
test "premises that keep to the limit of each minute never exceed, however the readings fall" (
  day_limit: Limit,
  night_limit: Limit,
  is_dawn: Bool,
  leeway: [Leeway; 60],
  sirens: List<(Minute, Minutes, Other)>,
  logged_every: Minutes,
) {
  hours = if is_dawn {
    Hours { day_starts: 22 * 3600, night_starts: 7 * 3600 }
  } else {
    usual_hours
  }

  rules = Rules { ..usual_rules(), schedule: schedule_in("UTC", hours), day_limit, night_limit }
  premises = List.filled_by(60, minute => {
    is_day = (minute < 30) != is_dawn
    Level((if is_day { day_limit } else { night_limit }) - leeway[minute])
  })

  result = compare(as_metered(premises, sirens, logged_every), rules)
  for step in [Step.periods, :background] { expect result.after(step) != :exceeds }
}

type Loud = Level where 46 <= it <= 70

// The premises are steady by day and by night. The night has the lower limit, and they're over it.
test "a level that exceeds is never above the premises' own, whatever else the meter heard" (
  by_day: Loud,
  by_night: Loud,
  sirens: List<(Minute, Minutes, Other)>,
  logged_every: Minutes,
) {
  premises = List.filled_by(60, minute => Level(if minute < 30 { by_day } else { by_night }))
  result = compare(as_metered(premises, sirens, logged_every), usual_rules())
  for rated in result.assessment.periods {
    if rated.period.part == :night and rated.rating() is :level(level) { expect level <= by_night }
  }

  // A day takes a reading that runs into the night as steady, so it may have the night's sound.
  for outcome in result.outcomes[Int(Step.interruptions)..] {
    if outcome.finding == :exceeds and outcome.deciding is some(shown) {
      expect shown.level <= if shown.limit == 45 { by_night } else { max(by_day, by_night) }
    }
  }
}

test "an hour's party isn't diluted by a quiet night that has a window" {
  visit = visit_with([("00:00", 60, 52), ("01:00", 360, 36)])
  result = compare(visit, rules_with_night_window())
  expect result.levels() == [44, 44.2, 44.2, 44.2, 44.2, 52]
  expect result.now() == :exceeds and result.changed_by() == :windows
}

test "a day with no window is rated whole, in the last step too" {
  result = compare(visit_with([("12:00", 1, 56)]), rules_with_night_window())
  expect result.levels() == [56, 56, 56, 56, 56, 56] and result.now() == :exceeds
}

test "a window doesn't count the day's seconds, or excluded ones" {
  visit = each(
    visit_with([("21:50", 10, 50), ("22:00", 9, 50)]),
    visit_with([("23:00", 9, 50), ("23:09", 6, 50)], [("23:09", 6)]),
  )
  result = compare(visit, rules_with_night_window())
  expect result.after(:background) == :exceeds and result.now() == :inconclusive
  expect result.assessment.periods.last()?.rating() == :too_little
}

test "windows never change the first five steps" (
  premises: [Other; 60],
  sirens: List<(Minute, Minutes, Other)>,
  logged_every: Minutes,
  day_window: WindowRule?,
  night_window: WindowRule?,
) {
  visit = as_metered(premises.map(own => Level(own)), sirens, logged_every)
  result = compare(visit, Rules { ..usual_rules(), day_window, night_window })
  expect result.outcomes[..5] == compare(visit, usual_rules()).outcomes
}

test "a penalty is the last step, with or without windows" {
  rules = each(usual_rules(), rules_with_night_window())
  result = compare(Visit { ..visit_with([("23:00", 15, 43)]), penalty: 5 }, rules)
  expect result.levels()
    == List.filled(if rules.has_window() { 6 } else { 5 }, some(Decibels(43))) + [48]
  expect result.now() == :exceeds and result.changed_by() == :penalty
}

test "a penalty that only a mixed reading takes over the limit is inconclusive" {
  visit = each(
    visit_with([("23:00", 6, 47), ("23:06", 10, 36)], [("23:00", 1)]),
    visit_with([("21:50", 15, 47), ("22:05", 10, 36)]),
  )

  result = compare(Visit { ..visit, penalty: 5 }, each(usual_rules(), rules_with_night_window()))
  expect result.after(:background) == :within
  expect result.now() == :inconclusive and result.changed_by() == :penalty
}

test "a period that a penalty makes exceed has the lower of its two ratings" {
  visit = visit_with([("23:00", 6, 47), ("23:06", 10, 41)], [("23:00", 1)])
  expect compare(Visit { ..visit, penalty: 5 }, usual_rules()).levels()[4..] == [44, none]
  expect compare(Visit { ..visit, penalty: 7 }, usual_rules()).levels()[4..] == [44, 46.2]
}

type Near = Level where 30 <= it <= 56
type Hum = Level where 20 <= it <= 45

// An hour from 21:30, whose levels are near its limits and its background.
data Evening {
  premises: [Near; 6],  // for ten minutes each
  siren: (Minute, Minutes, Other)?,
  logged_every: Minutes,
  background: Hum,
  windows: [(Minutes, Minutes)?; 2],
}

fn Evening.compared(self, penalty: Penalty) -> Comparison {
  premises = List.filled_by(60, minute => Level(@premises[minute / 10]))
  visit = as_metered(premises, [@siren].filter_map(one => one), @logged_every)
  [day_window, night_window] = @windows.map(lengths => {
    (one, other) = lengths else return none
    WindowRule { seconds: max(one, other) * 60, min_rated: min(one, other) * 60 }
  }) else panic("there are two")

  compare(
    Visit { ..visit, background: Background { day: @background, night: @background }, penalty },
    Rules { ..usual_rules(), day_window, night_window },
  )
}

test "a penalty never changes the steps before its own" (evening: Evening, penalty: Penalty) {
  steps = evening.compared(penalty).outcomes
  expect steps[..steps.size - Int(penalty > 0)] == evening.compared(0).outcomes
}

test "a larger penalty never helps a period" (evening: Evening, one: Penalty, other: Penalty) {
  smaller = evening.compared(each(0, min(one, other))).assessment.periods
  for at, rated in evening.compared(max(one, other)).assessment.periods {
    if smaller[at].finding() == :exceeds { expect rated.finding() == :exceeds }
    if rated.finding() == :within { expect smaller[at].finding() == :within }
    if rated.rating() is :level(level) and smaller[at].rating() is :level(before) {
      expect level >= before
    }
  }
}

test "sirens never make premises exceed that keep to their limits with their penalty" (
  penalty: Penalty,
  leeway: [Leeway; 60],
  sirens: List<(Minute, Minutes, Other)>,
  logged_every: Minutes,
) {
  premises = List.filled_by(60, minute => {
    limit: Level = if minute < 30 { 55 } else { 45 }
    Level(limit - penalty - leeway[minute])
  })

  visit = Visit { ..as_metered(premises, sirens, logged_every), penalty }
  expect compare(visit, each(usual_rules(), rules_with_night_window())).now() != :exceeds
}

// Expects an excess to be no higher than the premises' level in these seconds, given their power in
// each minute. A reading, a measured level and a dilution are each rounded by up to 0.05 dB on the
// way.
fn expect_deserved(level: Decibels, powers: [F64], seconds: [Int]) {
  energy = seconds.sum(second => powers[second / 60])
  expect F64(level) <= 10.0 * (energy / F64(seconds.size)).log10() + 0.15
}

test "no excess is above what the premises really gave, however their level varies" (
  spells: [Near; 12],  // for five minutes each
  sirens: [(Minute, Minutes, Other); 2],
  logged_every: Minutes,
  penalty: Penalty,
) {
  premises = List.filled_by(60, minute => Level(spells[minute / 5]))
  visit = Visit { ..as_metered(premises, sirens, logged_every), penalty }
  result = compare(visit, each(usual_rules(), rules_with_night_window()))
  rated = List.filled_by(3600, second => Int(second)).filter(second => {
    not sirens.any(((start, length, _)) => start <= second / 60 < start + length)
  })

  powers = premises.map(level => F64(10).pow(F64(level) / 10.0))
  by_night = rated.filter(second => second >= 1800)
  for outcome in result.outcomes.filter(outcome => outcome.finding == :exceeds) {
    shown = outcome.deciding else panic("an excess has a level")
    if outcome.step == :interruptions { expect_deserved(shown.level, powers, rated) }
    if outcome.step == :periods and shown.limit == 45 {
      expect_deserved(shown.level, powers, by_night)
    }
  }

  // A day takes a reading that runs into the night as steady, so it may have the night's sound.
  night = result.assessment.periods.first_where(one => one.period.part == :night) else return
  :level(level) = night.rating() else return
  if level <= 45 { return }
  worst = night.worst_window() else return expect_deserved(level - penalty, powers, by_night)

  // A window may start or end inside a reading, which it then takes as steady.
  as_read = powers.chunks(logged_every).map(minutes => minutes.sum() / F64(minutes.size))
  from = worst.start - visit.timeline.readings[0].span.start
  expect_deserved(
    level - penalty,
    List.filled_by(60, minute => as_read[minute / logged_every]),
    by_night.filter(second => from <= second < from + 900),
  )
}

// Returns the minutes from the earlier to the later, with both.
fn minutes_between(ends: [Minute; 2]) -> List<Int> {
  List.filled_by((ends[0] - ends[1]).abs() + 1, i => min(ends[0], ends[1]) + i)
}

test "quiet premises are cleared just when each period that was measured has a rated second" (
  reading: [Minute; 2],
  siren: [Minute; 2],
) {
  (measured, excluded) = (minutes_between(reading), minutes_between(siren))
  (start, siren_start) = (time_after_2130(measured[0]), time_after_2130(excluded[0]))
  visit = visit_with([(start, measured.size, 40)], [(siren_start, excluded.size)])
  night_window: WindowRule? = each(none, WindowRule { seconds: 60, min_rated: 60 })
  result = compare(Visit { ..visit, penalty: each(0, 5) }, Rules { ..usual_rules(), night_window })

  is_each_rated = measured.all(minute => {
    measured.any(other => (other < 30) == (minute < 30) and not excluded.has(other))
  })

  for outcome in result.outcomes[Int(Step.periods)..] {
    expect outcome.finding == if is_each_rated { :within } else { :inconclusive }
    expect (outcome.deciding is not none) == is_each_rated
  }
}
