type Seconds = Int where 1 <= it <= 100_000

fn combined(first: (Level, Seconds), rest: [(Level, Seconds)]) -> Exposure {
  parts = rest + [first]
  total(parts.map(((level, seconds)) => Exposure(level, seconds))) else panic("there's a first")
}

test "no time at all has no level" { expect total([]) is none }

test "every steady level is its own average" {
  for tenths in -80..=2022 {
    level = Decibels.units(tenths)
    expect Exposure(level, 1).level() == level and Exposure(level, 86_400).level() == level
  }
}

test "one loud minute dominates a quiet hour" {
  expect combined((40, 3540), [(80, 60)]).level() == 62.2
}

test "a level counts for as long as it lasted" {
  expect combined((60, 100), [(70, 100)]).level() == 67.4
  expect combined((60, 900), [(70, 100)]).level() == 62.8
}

test "the average is no louder than the loudest, and no quieter than the mean of the decibels" (
  first: (Level, Seconds),
  rest: List<(Level, Seconds)>,
) {
  parts = rest + [first]
  level = combined(first, rest).level()
  mean = parts.sum(part => part.0.units * part.1) / parts.sum(part => part.1)
  expect parts.any(part => level <= part.0) and level.units >= mean
}

test "subtraction agrees with the table in acoustics handbooks" {
  expect without_background(53, 50) == 50
  expect without_background(56, 50) == 54.7
  expect without_background(60, 50) == 59.5
  expect without_background(80, 50) == 80
}

test "the smallest and the largest differences can be subtracted" {
  expect without_background(-7.9, -8) == -24.3
  expect without_background(202.2, -8) == 202.2
}

// What's taken off depends only on the difference, so these are all the cases.
test "every difference is subtracted to the nearest tenth, and never leaves more than was measured" {
  background: Decibels = each(-8, 33.3, 100)
  for tenths in background.units + 1..=2022 {
    measured = Decibels.units(tenths)
    share_left = 1.0 - (F64(background - measured) / 10.0 * F64(10).ln()).exp()
    exact = F64(measured) + 10.0 * share_left.ln() / F64(10).ln()
    left = without_background(measured, background)
    expect (F64(left) - exact).abs() <= 0.050001 and left <= measured
  }
}

test "silence for half of the time takes off 3 dB, and for nine tenths of it 10 dB" {
  expect [900, 910, 911, 1800, 3590, 9000].map(all => dilution(900, all)) == [0, 0, 0.1, 3, 6, 10]
}

test "a dilution is the nearest tenth" (seconds: Seconds, silent: Seconds) {
  exact = 10.0 * (1.0 + F64(silent) / F64(seconds)).ln() / F64(10).ln()
  expect (F64(dilution(seconds, seconds + silent)) - exact).abs() <= 0.050001
}

fn unit_total(levels: [Corrected]) -> UnitExposure {
  var sum = UnitExposure {}
  for level in levels { sum = sum.plus(UnitExposure.second(level)) }
  sum
}

test "a second's energy in whole units is its power to 11 digits, at every level" {
  for tenths in -80..=2022 {
    level = Corrected(Decibels.units(tenths))
    second = UnitExposure.second(level)
    expect second.exposure()?.level() == level
    expect (F64(second.energy) / units_at_zero / power(level) - 1.0).abs() < 1e-11
  }
}

test "whole units give the level that floats do, and none for no time" (levels: List<Corrected>) {
  expect unit_total(levels).exposure()?.level()
    == total(levels.map(level => Exposure(level, 1)))?.level()
}

test "the loudest second leaves no trace on the quietest when it's taken out" {
  expect unit_total([202.2, -8]).minus(unit_total([202.2])).exposure()?.level() == -8
}

test "ten seconds have the energy of one that's 10 dB louder" {
  expect unit_total([40.1; 10]).energy == unit_total([50.1]).energy
}
