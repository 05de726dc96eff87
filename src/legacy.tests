// These tests call the real C module.

const true_meter = Meter { calibrator: 94, check_before: 94, check_after: 94 }

test "a meter that reads true in the open isn't corrected" {
  expect Legacy.correction(true_meter) == 0
}

test "the mean error of the two checks is taken off, with halves rounded away from zero" {
  expect Legacy.correction(Meter { ..true_meter, check_before: 94.2, check_after: 94.4 }) == -0.3
  expect Legacy.correction(Meter { ..true_meter, check_after: 94.1 }) == -0.1
  expect Legacy.correction(Meter { ..true_meter, check_after: 93.9 }) == 0.1
}

test "a windscreen's loss is put back, and a wall's reflection is taken off" {
  expect Legacy.correction(Meter { ..true_meter, has_windscreen: true }) == 0.2
  expect Legacy.correction(Meter { ..true_meter, position: :near_facade }) == -3
  expect Legacy.correction(Meter { ..true_meter, position: :on_facade }) == -6
}

test "the widest corrections fit their type" {
  high = Meter { calibrator: 94, check_before: 96, check_after: 96, position: :on_facade }
  low = Meter { calibrator: 94, check_before: 92, check_after: 92, has_windscreen: true }
  expect Legacy.correction(high) == -8 and Legacy.correction(low) == 2.2
}

test "a check that's more than 2 dB out is refused" {
  check: Level = each(91.9, 96.1)
  meter =
    each(Meter { ..true_meter, check_before: check }, Meter { ..true_meter, check_after: check })
  expect Legacy.correction(meter) fails BadCalibration {}
  expect Legacy.rate(meter, [50], 45) fails BadCalibration {}
}

test "the rating is an ordinary average, and only exceeds a limit that it's above" {
  expect Legacy.rate(true_meter, [40, 40, 40, 80], 50) == CityRating { average: 50, exceeds: false }
  expect Legacy.rate(true_meter, [50, 50.1], 50) == CityRating { average: 50.1, exceeds: true }
}

test "the rating applies the correction that the module reports" (
  level: Level,
  has_windscreen: Bool,
  position: Position,
) {
  meter = Meter { ..true_meter, check_after: 94.6, has_windscreen, position }
  expect Legacy.rate(meter, [level, level], 50).average == level + Legacy.correction(meter)
}
