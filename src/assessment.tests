import ./helpers { usual_rules, visit_with }
import ./timeline { Interruption, Reading, Span, Timeline }
import ./visits { Background }

fn assessed(visit: Visit, correction: Correction = 0) -> Assessment {
  assess(visit, correction, usual_rules())
}

fn Assessment.ratings(self) -> List<Rating> { @periods.map(rated => rated.rating) }

test "a short loud spell counts for all of its energy" {
  result = assessed(visit_with([("12:00", 59, 40), ("12:59", 1, 80)]))
  expect result.ratings() == [:level(62.2)] and result.finding == :exceeds
}

test "a gap doesn't lower the level" {
  result = assessed(visit_with([("08:00", 1, 56), ("20:00", 1, 56)]))
  expect result.ratings() == [:level(56)] and result.periods[0].exposure.seconds == 120
}

test "an interruption is left out, and isn't counted as silence" {
  result = assessed(visit_with([("12:00", 10, 50), ("12:10", 2, 90)], [("12:05", 7)]))
  expect result.ratings() == [:level(50)] and result.excluded_seconds == 420
}

test "premises that exceed in the other readings aren't let off by a mixed one" {
  result = assessed(visit_with([("12:00", 5, 55.1), ("12:05", 5, 75)], [("12:07", 1)]))
  expect result.ratings() == [:level(71.5)] and result.finding == :exceeds
}

test "a mixed reading is still rated, and premises that are within even so are cleared" {
  result = assessed(visit_with([("12:00", 10, 55)], [("12:07", 1)]))
  expect result.ratings() == [:level(55)] and result.finding == :within
}

test "an interruption that only touches a reading's ends doesn't make it mixed" {
  expect assessed(visit_with([("12:00", 5, 60)], [("11:59", 1), ("12:05", 1)])).finding == :exceeds
}

test "a visit that was all interrupted is inconclusive" {
  result = assessed(visit_with([("12:00", 10, 90)], [("11:00", 120)]))
  expect result is Assessment { periods: [], excluded_seconds: 600, finding: :inconclusive, .. }
}

test "each period has its own limit and background" {
  result = assessed(visit_with([("21:30", 60, 50)], background: Background { day: 44, night: 40 }))
  expect result.ratings() == [:level(48.7), :level(49.5)]
  expect result.periods.map(rated => rated.finding()) == [:within, :exceeds]
}

test "the day's background isn't used for the night" {
  result = assessed(visit_with([("21:30", 60, 50)], background: Background { day: 10 }))
  expect result.ratings() == [:level(50), :no_background] and result.finding == :inconclusive
}

test "the background is corrected as the readings are" {
  visit = visit_with([("12:00", 10, 60)], background: Background { day: 57 })
  expect assessed(visit, -3).ratings() == [:level(54)]
}

type Gap = Int where 0 <= it <= 20
type Length = Int where 1 <= it <= 40
type Start = Int where 0 <= it <= 200

// Each visit starts a minute before the night does. The model keeps a list of the seconds.
test "ratings match a model that goes a second at a time" (
  first: Level,
  steps: List<(Gap, Length, Level)>,
  sirens: List<(Start, Length)>,
  background: Level,
  correction: Correction,
) {
  origin = helpers.instant("2026-06-12T21:59:00Z")
  var heard: List<Level?> = [first]
  var is_mixed: List<Bool> = [sirens.any(((start, _)) => start == 0)]
  var readings: List<Reading> = [Reading { span: span_from(origin, 1), level: first }]
  for (gap, length, level) in steps {
    heard.grow_by(gap, none)
    is_mixed.grow_by(gap, false)
    from = heard.size
    is_mixed.grow_by(
      length,
      sirens.any(((start, lasts)) => start < from + length and from < start + lasts),
    )
    readings.push(Reading { span: span_from(origin + from, length), level })
    heard.grow_by(length, level)
  }

  var powers = [List<F64>(), List<F64>()]  // by day and by night
  var unmixed = [List<F64>(), List<F64>()]
  for second, shown in heard {
    level = shown else continue
    if sirens.any(((start, length)) => start <= second < start + length) { continue }
    part = if second < 60 { 0 } else { 1 }
    powers[part].push(model_power(F64(level + correction)))
    if not is_mixed[second] { unmixed[part].push(model_power(F64(level + correction))) }
  }

  interruptions = sirens.map(((start, length)) => Interruption {
    span: span_from(origin + start, length),
    reason: "",
  })

  visit = Visit {
    ..visit_with([("12:00", 1, 0)], background: Background { day: background, night: background }),
    timeline: Timeline(readings, interruptions),
  }

  result = assessed(visit, correction)
  expected = powers.filter(seconds => not seconds.is_empty())
  expect result.periods.size == expected.size
  for i, rated in result.periods {
    measured = rated.exposure.level()
    expect rated.exposure.seconds == expected[i].size
    expect is_nearest_tenth(measured, expected[i].sum() / F64(expected[i].size))

    (own, limit) = if rated.period.part == :day { (unmixed[0], 55.0) } else { (unmixed[1], 45.0) }
    expect (rated.unmixed?.seconds else 0) == own.size
    own_level = rated.unmixed.map(exposure => exposure.level())
    if own_level is some(level) { expect is_nearest_tenth(level, own.sum() / F64(own.size)) }

    quiet = background + correction
    if measured < quiet + 3 {
      expect rated.rating == :too_close
    } else if exceeds(measured, quiet, limit) and not exceeds(own_level, quiet, limit) {
      expect rated.rating == :mixed
    } else {
      left = model_power(F64(measured)) - model_power(F64(quiet))
      expect rated.rating is :level(level) and is_nearest_tenth(level, left)
    }
  }
}

fn span_from(start: Int, seconds: Int) -> Span {
  Span { start: periods.Instant(start), end: periods.Instant(start + seconds) }
}

fn model_power(level: F64) -> F64 { (level * F64(10).ln() / 10.0).exp() }

fn exceeds(measured: Decibels?, quiet: Decibels, limit: F64) -> Bool {
  measured is some(level)
    and level >= quiet + 3
    and model_power(F64(level)) - model_power(F64(quiet)) >= model_power(limit + 0.05)
}

fn is_nearest_tenth(level: Decibels, power: F64) -> Bool {
  model_power(F64(level) - 0.050001) <= power <= model_power(F64(level) + 0.050001)
}
