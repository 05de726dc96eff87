import ./decibels { Exposure, Level }
import ./helpers { on_12_june, reading_from, siren_from, usual_rules, visit_of, visit_with }
import ./timeline { Reading }
import ./visits { Background }

fn assessed(visit: Visit, correction: Correction = 0) -> Assessment {
  assessed_under(usual_rules(), visit, correction)
}

fn assessed_under(rules: Rules, visit: Visit, correction: Correction = 0) -> Assessment {
  assess(Tally(visit.timeline, correction, rules), Terms(visit, correction, rules))
}

fn excluded_seconds(visit: Visit) -> List<Int> {
  Tally(visit.timeline, 0, usual_rules()).excluded_seconds
}

fn Assessment.ratings(self) -> List<Rating> { @periods.map(rated => rated.rating()) }

test "a short loud spell counts for all of its energy" {
  result = assessed(visit_with([("12:00", 59, 40), ("12:59", 1, 80)]))
  expect result.ratings() == [:level(62.2)] and result.finding == :exceeds
}

test "a gap doesn't lower the level" {
  result = assessed(visit_with([("08:00", 1, 56), ("20:00", 1, 56)]))
  expect result.ratings() == [:level(56)] and result.periods[0].heard.all.seconds == 120
}

test "an interruption is left out, and isn't counted as silence" {
  visit = visit_with([("12:00", 10, 50), ("12:10", 2, 90)], [("12:05", 7)])
  expect assessed(visit).ratings() == [:level(50)] and excluded_seconds(visit) == [420]
}

test "premises that would be within if silent in a mixed reading don't exceed" {
  visit = visit_with([("12:00", 5, each(55.1, 57.6)), ("12:05", 5, 75)], [("12:07", 1)])
  expect assessed(visit).ratings() == [:mixed]
}

test "premises that exceed even if silent in a mixed reading aren't let off by it" {
  result = assessed(visit_with([("12:00", 5, 57.7), ("12:05", 5, 75)], [("12:07", 1)]))
  expect result.ratings() == [:level(55.1)] and result.finding == :exceeds
}

test "a mixed reading that's quieter than the others adds nothing to an excess" {
  result = assessed(visit_with([("12:00", 5, 70), ("12:05", 6, 60)], [("12:07", 1)]))
  expect result.ratings() == [:level(67)] and result.finding == :exceeds
}

test "a period that's within keeps the rating that has its mixed readings" {
  result = assessed(visit_with([("12:00", 5, 44), ("12:05", 6, 54)], [("12:07", 1)]))
  expect result.ratings() == [:level(51.4)] and result.finding == :within
}

test "a mixed reading is still rated, and premises that are within even so are cleared" {
  result = assessed(visit_with([("12:00", 10, 55)], [("12:07", 1)]))
  expect result.ratings() == [:level(55)] and result.finding == :within
}

test "an interruption that only touches a reading's ends doesn't make it mixed" {
  expect assessed(visit_with([("12:00", 5, 60)], [("11:59", 1), ("12:05", 1)])).finding == :exceeds
}

test "a reading with both a day and a night is mixed only under the lower limit" {
  visit = visit_with([(each("21:00", "06:00"), 120, 70)])
  (day_limit, night_limit): (Level, Level) = each((55, 45), (45, 55), (45, 45))
  for rated in assessed_under(Rules { ..usual_rules(), day_limit, night_limit }, visit).periods {
    is_lower = rated.criteria.limit < max(day_limit, night_limit)
    expect rated.heard.all.seconds == 3600
    expect rated.rating() == if is_lower { :mixed } else { :level(70) }
  }
}

test "a reading that only starts or ends at the boundary isn't mixed" {
  expect assessed(visit_with([(each("22:00", "06:45"), 15, 52)])).ratings() == [:level(52)]
}

test "a reading that starts and ends at night is mixed if it has a day in between" {
  expect assessed(visit_with([("06:00", 17 * 60, 50)])).ratings() == [:mixed, :level(50), :mixed]
}

test "a mixed reading of one kind doesn't confirm one of the other" {
  visit = visit_with([("21:50", 15, 53), ("22:05", 5, 66), ("22:10", 10, 32)], [("22:06", 1)])
  expect assessed(visit).ratings() == [:level(53), :mixed]
}

// With no siren the night is at 40.9. With it, the last reading is the only one that isn't mixed.
test "a siren can't put a night over its limit by way of a quiet reading that began by day" {
  quiet = visit_with([("21:59", 51, 38), ("22:50", 5, 38), ("22:55", 5, 49)])
  expect assessed(quiet).finding == :within

  siren = visit_with([("21:59", 51, 38), ("22:50", 5, 70), ("22:55", 5, 49)], [("22:52", 1)])
  expect assessed(siren).ratings() == [:level(38), :mixed]
}

test "a visit that was all interrupted is inconclusive" {
  visit = visit_with([("12:00", 10, 90)], [("11:00", 120)])
  expect assessed(visit) is Assessment { periods: [], finding: :inconclusive, .. }
  expect excluded_seconds(visit) == [600]
}

test "each period has its own limit and background" {
  background = Background { day: 44, night: 40 }
  result = assessed(visit_with([("21:30", 30, 50), ("22:00", 30, 50)], background: background))
  expect result.ratings() == [:level(48.7), :level(49.5)]
  expect result.periods.map(rated => rated.finding()) == [:within, :exceeds]
}

test "the day's background isn't used for the night" {
  result = assessed(visit_with([("21:30", 60, 50)], background: Background { day: 10 }))
  expect result.ratings() == [:level(50), :no_background] and result.finding == :inconclusive
}

test "the background is corrected as the readings are" {
  visit = visit_with([("12:00", 10, 60)], background: Background { day: 57 })
  expect assessed(visit, -3).ratings() == [:level(54)]
}

type Gap = Int where 0 <= it <= 20
type Length = Int where 1 <= it <= 40
type Start = Int where 0 <= it <= 200

// Each visit starts a minute before the night does. The model keeps a list of the seconds.
test "ratings match a model that goes a second at a time" (
  first: Level,
  steps: List<(Gap, Length, Level)>,
  sirens: List<(Start, Length)>,
  background: Level,
  correction: Correction,
) {
  origin = on_12_june("21:59")
  var heard: List<Level?> = [first]
  var has_siren: List<Bool> = [sirens.any(((start, _)) => start == 0)]
  var began_by_day: List<Bool> = [true]
  var readings: List<Reading> = [reading_from(origin, 1, first)]
  for (gap, length, level) in steps {
    heard.grow_by(gap, none)
    has_siren.grow_by(gap, false)
    from = heard.size
    began_by_day.grow_by(gap + length, from < 60)
    has_siren.grow_by(
      length,
      sirens.any(((start, lasts)) => start < from + length and from < start + lasts),
    )
    readings.push(reading_from(origin + from, length, level))
    heard.grow_by(length, level)
  }

  var powers = [List<F64>(), List<F64>()]  // by day and by night
  var uninterrupted = [List<F64>(), List<F64>()]
  var unmixed = [List<F64>(), List<F64>()]
  for second, shown in heard {
    level = shown else continue
    if sirens.any(((start, length)) => start <= second < start + length) { continue }
    part = if second < 60 { 0 } else { 1 }
    power = model_power(F64(level + correction))
    powers[part].push(power)
    if has_siren[second] { continue }
    uninterrupted[part].push(power)
    if part == 0 or not began_by_day[second] { unmixed[part].push(power) }
  }

  interruptions = sirens.map(((start, length)) => siren_from(origin + start, length))
  visit = visit_of(readings, interruptions, Background { day: background, night: background })
  result = assessed(visit, correction)
  expected = powers.filter(seconds => not seconds.is_empty())
  expect result.periods.size == expected.size
  for i, rated in result.periods {
    measured = rated.heard.all.level()
    expect rated.heard.all.seconds == expected[i].size
    expect is_nearest_tenth(measured, expected[i].sum() / F64(expected[i].size))

    (part, limit) = if rated.period.part == :day { (0, 55.0) } else { (1, 45.0) }
    own_level = checked_level(rated.heard.unmixed, unmixed[part])
    others = [checked_level(rated.heard.uninterrupted, uninterrupted[part]), own_level]

    quiet = background + correction
    if measured < quiet + 3 {
      expect rated.rating() == :too_close
    } else if not exceeds(measured, quiet, limit) {
      expect rated.rating() == :level(less(measured, quiet))
    } else if others.all(level => exceeds(level, quiet, limit)) and own_level is some(own) {
      least = less(own, quiet) - model_level(F64(powers[part].size) / F64(unmixed[part].size))
      lower = min(least, less(measured, quiet))
      expect rated.rating() == if F64(least) > limit { :level(lower) } else { :mixed }
    } else {
      expect rated.rating() == :mixed
    }
  }
}

// Expects `heard` to be these seconds' powers, and returns its level.
fn checked_level(heard: Exposure?, powers: [F64]) -> Decibels? {
  expect (heard?.seconds else 0) == powers.size
  level = (try heard).level()
  expect is_nearest_tenth(level, powers.sum() / F64(powers.size))
  level
}

fn model_power(level: F64) -> F64 { (level * F64(10).ln() / 10.0).exp() }

fn model_level(power: F64) -> Decibels {
  Decibels.from_float(10.0 * power.ln() / F64(10).ln(), :half_up) else panic("that's finite")
}

fn less(measured: Decibels, quiet: Decibels) -> Decibels {
  model_level(model_power(F64(measured)) - model_power(F64(quiet)))
}

fn exceeds(measured: Decibels?, quiet: Decibels, limit: F64) -> Bool {
  measured is some(level)
    and level >= quiet + 3
    and model_power(F64(level)) - model_power(F64(quiet)) >= model_power(limit + 0.05)
}

fn is_nearest_tenth(level: Decibels, power: F64) -> Bool {
  model_power(F64(level) - 0.050001) <= power <= model_power(F64(level) + 0.050001)
}
