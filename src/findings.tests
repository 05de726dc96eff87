test "exactly the margin is enough" {
  expect rate(43, 40, 3) == :level(40)
  expect rate(42.9, 40, 3) == :too_close
}

test "a level at or below the background is too close, however small the margin" {
  expect rate(each(40, 20), 40, 0.1) == :too_close
}

test "a level with no rating is inconclusive, on either side of the limit" {
  limit: Level = each(30, 60)
  expect rate(42, 40, 3).finding(limit) == :inconclusive
  expect rate(42, none, 3).finding(limit) == :inconclusive
}

test "a rating that's at the limit is within it" {
  expect Rating.level(45).finding(45) == :within
  expect Rating.level(45.1).finding(45) == :exceeds
}

test "the background never makes the premises louder" (measured: Level, background: Level) {
  if rate(measured, background, 0.1) is :level(level) { expect level <= measured }
}

test "a visit's finding is the worst of its periods'" {
  expect overall([:within, :inconclusive, :exceeds]) == :exceeds
  expect overall([:within, :inconclusive]) == :inconclusive
  expect overall([:within, :within]) == :within
  expect overall([]) == :inconclusive
}

// Takes the level of 900 seconds, and those of the 899 that are left without each kind of mixed
// reading. One second is too few to lower a least rating.
fn one_mixed(all: Decibels, uninterrupted: Decibels?, unmixed: Decibels?) -> Heard {
  Heard {
    all: Exposure(all, 900),
    uninterrupted: uninterrupted.map(level => Exposure(level, 899)),
    unmixed: unmixed.map(level => Exposure(level, 899)),
  }
}

fn night_with(penalty: Penalty) -> Criteria {
  Criteria { limit: 45, background: 33, min_margin: 3, penalty }
}

test "a penalty goes on once the background is off and the result is rounded" {
  expect night_with(0).rating(one_mixed(43, 43, 43)) == :level(42.5)
  expect night_with(2.5).rating(one_mixed(43, 43, 43)) == :level(45)
  expect night_with(2.6).rating(one_mixed(43, 43, 43)) == :level(45.1)
}

test "a penalty doesn't lift a level clear of the background" {
  expect night_with(20).rating(one_mixed(35.9, 35.9, 35.9)) == :too_close
  expect night_with(20).rating(one_mixed(43, 35.9, 35.9)) == :mixed
}

test "a penalty makes no excess that needs a mixed reading" {
  (uninterrupted, unmixed): (Decibels?, Decibels?) = each((none, none), (43, 38), (38, 43))
  expect night_with(0).rating(one_mixed(43, uninterrupted, unmixed)) == :level(42.5)
  expect night_with(5).rating(one_mixed(43, uninterrupted, unmixed)) == :mixed
}

test "a penalty settles a doubt if it puts the readings that aren't mixed over the limit" {
  expect night_with(0).rating(one_mixed(65, 43, 43)) == :mixed
  expect night_with(5).rating(one_mixed(65, 43, 43)) == :level(47.5)
}

// Takes the level of 1,800 seconds, of which 900 are unmixed and at 60 dB.
fn half_mixed(all: Decibels) -> Heard {
  Heard.under_one_limit(Exposure(all, 1800), Exposure(60, 900))
}

test "an excess has the lower of its least rating and that with all of its readings" {
  expect night_with(0).rating(half_mixed(80)) == :level(57)
  expect night_with(0).rating(half_mixed(56.9)) == :level(56.9)
}
