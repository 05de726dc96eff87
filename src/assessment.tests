import ./helpers { usual_rules, visit_with }
import ./timeline { Interruption, Reading, Span, Timeline }
import ./visits { Background }

fn assessed(visit: Visit, correction: Correction = 0) -> Assessment {
  assess(visit, correction, usual_rules())
}

fn Assessment.ratings(self) -> List<Rating> { @periods.map(rated => rated.rating) }

test "a short loud spell counts for all of its energy" {
  result = assessed(visit_with([("12:00", 59, 40), ("12:59", 1, 80)]))
  expect result.ratings() == [:level(62.2)] and result.finding == :exceeds
}

test "a gap doesn't lower the level" {
  result = assessed(visit_with([("08:00", 1, 56), ("20:00", 1, 56)]))
  expect result.ratings() == [:level(56)] and result.periods[0].exposure.seconds == 120
}

test "an interruption is left out, and isn't counted as silence" {
  result = assessed(visit_with([("12:00", 10, 50), ("12:10", 2, 90)], [("12:05", 7)]))
  expect result.ratings() == [:level(50)] and result.excluded_seconds == 420
}

test "a visit that was all interrupted is inconclusive" {
  result = assessed(visit_with([("12:00", 10, 90)], [("11:00", 120)]))
  expect result is Assessment { periods: [], excluded_seconds: 600, finding: :inconclusive, .. }
}

test "each period has its own limit and background" {
  result = assessed(visit_with([("21:30", 60, 50)], background: Background { day: 44, night: 40 }))
  expect result.ratings() == [:level(48.7), :level(49.5)]
  expect result.periods.map(rated => rated.finding()) == [:within, :exceeds]
}

test "the day's background isn't used for the night" {
  result = assessed(visit_with([("21:30", 60, 50)], background: Background { day: 10 }))
  expect result.ratings() == [:level(50), :no_background] and result.finding == :inconclusive
}

test "the background is corrected as the readings are" {
  visit = visit_with([("12:00", 10, 60)], background: Background { day: 57 })
  expect assessed(visit, -3).ratings() == [:level(54)]
}

type Gap = Int where 0 <= it <= 20
type Length = Int where 1 <= it <= 40
type Start = Int where 0 <= it <= 200

// Each visit starts a minute before the night does. The model keeps a list of the seconds.
test "ratings match a model that goes a second at a time" (
  first: Level,
  steps: List<(Gap, Length, Level)>,
  sirens: List<(Start, Length)>,
  background: Level,
  correction: Correction,
) {
  origin = helpers.instant("2026-06-12T21:59:00Z")
  var heard: List<Level?> = [first]
  var readings: List<Reading> = [Reading { span: span_from(origin, 1), level: first }]
  for (gap, length, level) in steps {
    heard.grow_by(gap, none)
    readings.push(Reading { span: span_from(origin + heard.size, length), level })
    heard.grow_by(length, level)
  }

  var powers = [List<F64>(), List<F64>()]  // by day and by night
  for second, shown in heard {
    level = shown else continue
    if sirens.any(((start, length)) => start <= second < start + length) { continue }
    powers[if second < 60 { 0 } else { 1 }].push(model_power(F64(level + correction)))
  }

  interruptions = sirens.map(((start, length)) => Interruption {
    span: span_from(origin + start, length),
    reason: "",
  })

  visit = Visit {
    ..visit_with([("12:00", 1, 0)], background: Background { day: background, night: background }),
    timeline: Timeline(readings, interruptions),
  }

  result = assessed(visit, correction)
  expected = powers.filter(seconds => not seconds.is_empty())
  expect result.periods.size == expected.size
  for i, rated in result.periods {
    measured = rated.exposure.level()
    expect rated.exposure.seconds == expected[i].size
    expect is_nearest_tenth(measured, expected[i].sum() / F64(expected[i].size))

    quiet = background + correction
    if measured < quiet + 3 {
      expect rated.rating == :too_close
    } else {
      left = model_power(F64(measured)) - model_power(F64(quiet))
      expect rated.rating is :level(level) and is_nearest_tenth(level, left)
    }
  }
}

fn span_from(start: Int, seconds: Int) -> Span {
  Span { start: periods.Instant(start), end: periods.Instant(start + seconds) }
}

fn model_power(level: F64) -> F64 { (level * F64(10).ln() / 10.0).exp() }

fn is_nearest_tenth(level: Decibels, power: F64) -> Bool {
  model_power(F64(level) - 0.050001) <= power <= model_power(F64(level) + 0.050001)
}
