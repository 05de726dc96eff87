// These tests call the real C module.

import ./helpers { true_meter }

test "a meter that reads true in the open isn't corrected" {
  expect Legacy.correction(true_meter) == 0
}

test "the mean error of the two checks is taken off, with halves rounded away from zero" {
  expect Legacy.correction(Meter { ..true_meter, check_before: 94.2, check_after: 94.4 }) == -0.3
  expect Legacy.correction(Meter { ..true_meter, check_after: 94.1 }) == -0.1
  expect Legacy.correction(Meter { ..true_meter, check_after: 93.9 }) == 0.1
}

test "a windscreen's loss is put back, and a wall's reflection is taken off" {
  expect Legacy.correction(Meter { ..true_meter, has_windscreen: true }) == 0.2
  expect Legacy.correction(Meter { ..true_meter, position: :near_facade }) == -3
  expect Legacy.correction(Meter { ..true_meter, position: :on_facade }) == -6
}

test "the widest corrections fit their type" {
  high = Meter { calibrator: 94, check_before: 96, check_after: 96, position: :on_facade }
  low = Meter { calibrator: 94, check_before: 92, check_after: 92, has_windscreen: true }
  expect Legacy.correction(high) == -8 and Legacy.correction(low) == 2.2
}

test "a check that's more than 2 dB out is refused" {
  check: Level = each(91.9, 96.1)
  meter =
    each(Meter { ..true_meter, check_before: check }, Meter { ..true_meter, check_after: check })
  expect Legacy.correction(meter) fails BadCalibration {}
  expect Legacy.rate(meter, [50], 45) fails BadCalibration {}
}

test "the rating is an ordinary average, and only exceeds a limit that it's above" {
  expect Legacy.rate(true_meter, [40, 40, 40, 80], 50) == CityRating { average: 50, exceeds: false }
  expect Legacy.rate(true_meter, [50, 50.1], 50) == CityRating { average: 50.1, exceeds: true }
}

test "the rating applies the correction that the module reports" (
  level: Level,
  has_windscreen: Bool,
  position: Position,
) {
  meter = Meter { ..true_meter, check_after: 94.6, has_windscreen, position }
  expect Legacy.rate(meter, [level, level], 50).average == level + Legacy.correction(meter)
}

type Calibrator = Level where 2 <= it <= 198
type CheckError = Decibels where -2 <= it <= 2

fn rounded_away(total: Int, count: Int) -> Decibels {
  Decibels.units(total.sign() * ((2 * total.abs() + count) / (2 * count)))
}

// Earlier findings came from the module, so this also notices if its answers change.
test "the module's answers follow its formula, for any meter, readings and limit" (
  calibrator: Calibrator,
  errors: [CheckError; 2],
  has_windscreen: Bool,
  position: Position,
  first: Level,
  rest: List<Level>,
  limit: Level,
) {
  meter = Meter {
    calibrator,
    check_before: Level(calibrator + errors[0]),
    check_after: Level(calibrator + errors[1]),
    has_windscreen,
    position,
  }

  reflection: Decibels = match position {
    :free_field => 0
    :near_facade => 3
    :on_facade => 6
  }

  windscreen: Decibels = if has_windscreen { 0.2 } else { 0 }
  correction = windscreen - reflection - rounded_away(errors[0].units + errors[1].units, 2)
  expect Legacy.correction(meter) == correction

  readings = rest + [first]
  average = rounded_away(readings.sum(level => (level + correction).units), readings.size)
  expect Legacy.rate(meter, readings, limit) == CityRating { average, exceeds: average > limit }
}

test "a limit keeps its tenths, and an average below 0 dB is rounded away from zero" {
  expect not Legacy.rate(true_meter, [50.5], 50.5).exceeds
  expect Legacy.rate(true_meter, [50.5], 50.4).exceeds
  expect Legacy.rate(Meter { ..true_meter, position: :on_facade }, [0, 0.1], 0).average == -6
}

test "every reading counts, even when their total doesn't fit in a C int" {
  readings = List.filled(1_200_000, Level(200)) + List.filled(400_000, Level(0))
  expect Legacy.rate(true_meter, readings, 50).average == 150
}
