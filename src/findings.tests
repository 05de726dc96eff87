test "exactly the margin is enough" {
  expect rate(43, 40, 3) == :level(40)
  expect rate(42.9, 40, 3) == :too_close
}

test "a level at or below the background is too close, however small the margin" {
  expect rate(each(40, 20), 40, 0.1) == :too_close
}

test "a level with no rating is inconclusive, on either side of the limit" {
  limit: Level = each(30, 60)
  expect rate(42, 40, 3).finding(limit) == :inconclusive
  expect rate(42, none, 3).finding(limit) == :inconclusive
}

test "a rating that's at the limit is within it" {
  expect Rating.level(45).finding(45) == :within
  expect Rating.level(45.1).finding(45) == :exceeds
}

test "the background never makes the premises louder" (measured: Level, background: Level) {
  if rate(measured, background, 0.1) is :level(level) { expect level <= measured }
}

test "a visit's finding is the worst of its periods'" {
  expect overall([:within, :inconclusive, :exceeds]) == :exceeds
  expect overall([:within, :inconclusive]) == :inconclusive
  expect overall([:within, :within]) == :within
  expect overall([]) == :inconclusive
}
