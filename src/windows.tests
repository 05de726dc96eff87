type Kind = own | across_boundary | partly_interrupted

fn steady(start: Int, length: Int, level: Corrected, kind: Kind = :own) -> List<Second> {
  List.filled_by(length, i => Second {
    at: Instant(start + i),
    level,
    has_interruption: kind == :partly_interrupted,
    is_mixed: kind != :own,
  })
}

// Returns steady seconds for each start and length.
fn measured(runs: [(Int, Int)]) -> List<Second> {
  runs.flat_map(((start, length)) => steady(start, length, 40))
}

const quarter_hour = WindowRule { seconds: 900, min_rated: 600 }

test "an unbroken sample that fits in a window is only rated whole" {
  length = each(600, 750, 900)
  expect that_count(measured([(0, length)]), quarter_hour) == [Window { first: 0, end: length }]
}

test "a longer sample has a window from each second" {
  expect that_count(measured([(0, 902)]), quarter_hour)
    == [0, 1, 2].map(first => Window { first, end: first + 900 })
}

test "a gap is part of a window's length, but not of its rated seconds" {
  expect that_count(measured([(0, 300), (600, 300)]), quarter_hour)
    == [Window { first: 0, end: 600 }]
  expect that_count(measured([(0, 300), (601, 300)]), quarter_hour).is_empty()
  expect that_count(measured([(0, 599)]), quarter_hour).is_empty()
}

// Tries a window from every whole second, and compares each with all of the others.
fn model_windows(seconds: [Second], rule: WindowRule) -> List<List<Second>> {
  last = seconds.last() else return []
  var all = List<List<Second>>()
  for from in seconds[0].at - rule.seconds..=last.at {
    all.push_unique(seconds.filter(second => from <= second.at < from + rule.seconds))
  }

  all.filter(held => {
    held.size >= rule.min_rated
      and not all.any(other => other.size > held.size and held.all(second => other.has(second)))
  })
}

type Short = Int where 1 <= it <= 8

fn rule_of(lengths: [Short; 2]) -> WindowRule {
  WindowRule { seconds: max(lengths[0], lengths[1]), min_rated: min(lengths[0], lengths[1]) }
}

test "the windows that count are the model's, however ten seconds were measured" {
  rule = rule_of([each(1, 2, 3), each(1, 4, 7)])
  for pattern in 0..1024 {
    seconds = measured([(0, 10)]).filter(second => ((pattern >> second.at) & 1) == 1)
    expect that_count(seconds, rule).map(window => copy seconds[window.first..window.end])
      == model_windows(seconds, rule)
  }
}

const night = Criteria { limit: 45, background: 30, min_margin: 3 }

fn verdict(seconds: [Second]) -> Verdict { rate(seconds, quarter_hour, night) }

test "a min_rated that equals a window's seconds keeps a sample whole, whatever follows a gap" {
  seconds = steady(0, 840, 36) + steady(840, 60, 56) + steady(900 + each(200, 300), 900, 36)
  expect verdict(seconds).rating.finding(45) == :exceeds
  expect rate(seconds, WindowRule { seconds: 900, min_rated: 900 }, night).rating == :level(44.7)
}

test "the worst window is found wherever it starts" {
  result = verdict(steady(0, 1037, 36) + steady(1037, 900, 52) + steady(1937, 1000, 36))
  expect result.rating == :level(52) and result.worst?.start == 1037
}

test "of windows with the same sounds, the earliest is the worst" {
  seconds = steady(0, 300, 50.2) + steady(300, 600, 47.7) + steady(900, 300, 50.2)
  expect verdict(seconds).worst?.start == 0
}

test "a window's least rating decides, and not how many seconds are unmixed" {
  kind = each(Kind.across_boundary, Kind.partly_interrupted)
  expect verdict(steady(0, 300, 60, kind) + steady(300, 600, 48)).rating == :level(46.1)
  expect verdict(steady(0, 301, 60, kind) + steady(301, 599, 48)).rating == :level(46.1)
  expect verdict(steady(0, 433, 60, kind) + steady(433, 467, 48)).rating == :level(45.1)
  expect verdict(steady(0, 434, 60, kind) + steady(434, 466, 48)).rating == :mixed
}

test "windows that exceed are compared by their least ratings" {
  partly_mixed = steady(0, 810, 70, :partly_interrupted) + steady(810, 90, 60)
  expect verdict(partly_mixed + steady(2000, 900, 49.9)).worst?.start == 0
  expect verdict(partly_mixed + steady(2000, 900, 50.1)).worst?.start == 2000
}

test "a window that exceeds is worse than a louder one that's in doubt" {
  result = verdict(steady(0, 900, 200, :partly_interrupted) + steady(900, 900, 46))
  expect result.rating == :level(45.9) and result.worst?.start == 900
}

test "too little was measured if no window counts, whatever the background" {
  criteria = Criteria { ..night, background: each(30, 59, none) }
  expect rate(steady(0, 599, 60), quarter_hour, criteria)
    == Verdict { rating: :too_little, worst: none }
}

test "a second above the limit that's in no window only stops a period from being within" {
  at = each(0, 4000, 9000)
  (level, stray, rating): (Corrected, Corrected, Rating) = each(
    (40, 45, :level(39.5)),
    (40, 45.1, :too_little),
    (31, 45.1, :too_close),
    (50, 90, :level(50)),
  )

  seconds = steady(2000, 900, level) + steady(6000, 900, level) + steady(at, 1, stray)
  expect verdict(seconds.sorted_by(second => second.at)).rating == rating
}

test "the longest window holds the highest level" {
  rule = WindowRule { seconds: 86_400, min_rated: 86_400 }
  expect rate(steady(0, 90_000, 202.2), rule, night).rating == :level(202.2)
}

type Gap = Int where 0 <= it <= 8
type Near = Corrected where 40 <= it <= 55
type Quiet = Corrected where it <= 45

fn in_turn(runs: [(Gap, Short, Near, Kind)]) -> List<Second> {
  var seconds = List<Second>(), at = 0
  for (gap, length, level, kind) in runs {
    seconds.append(steady(at + gap, length, level, kind))
    at += gap + length
  }

  seconds
}

test "no quiet that's measured around a full window hides its excess, or lowers it" (
  lengths: [Short; 2],
  level: Near,
  quiet: Quiet,
  before: u8,
  after: u8,
) {
  rule = rule_of(lengths)
  party = steady(0, rule.seconds, level)
  all = steady(-Int(before), before, quiet) + party + steady(rule.seconds, after, quiet)
  if rate(party, rule, night).rating is :level(alone) and alone > 45 {
    expect rate(all, rule, night).rating == :level(alone)
  }
}

test "an excess is never above the loudest second that isn't mixed" (
  lengths: [Short; 2],
  runs: List<(Gap, Short, Near, Kind)>,
) {
  seconds = in_turn(runs)
  if rate(seconds, rule_of(lengths), night).rating is :level(level) and level > 45 {
    expect seconds.any(second => not second.is_mixed and second.level >= level)
  }
}

type Loud = Corrected where it >= 55

// One such second has more energy than eight, the longest window here, may have at the limit.
test "a second that's enough by itself makes its window exceed, however many others are mixed" (
  lengths: [Short; 2],
  runs: List<(Gap, Short, Near, Kind)>,
  loud: Loud,
  at: u8,
) {
  rule = rule_of(lengths)
  var seconds = in_turn(runs)
  if seconds.is_empty() { return }
  position = at % seconds.size
  seconds[position] = steady(seconds[position].at, 1, loud)[0]
  if that_count(seconds, rule).any(window => window.first <= position < window.end) {
    expect rate(seconds, rule, night).rating.finding(45) == :exceeds
  }
}

fn verdict_with(penalty: findings.Penalty, seconds: [Second]) -> Verdict {
  rate(seconds, quarter_hour, Criteria { ..night, penalty })
}

test "a window that a penalty makes exceed is worse than a louder one that's mixed" {
  seconds = steady(0, 900, each(44, 70), :partly_interrupted) + steady(2000, 900, 42)
  expect verdict(seconds).worst?.start == 0

  result = verdict_with(5, seconds)
  expect result.rating == :level(46.7) and result.worst?.start == 2000
}

test "a window's least rating includes the penalty" {
  kind = each(Kind.across_boundary, Kind.partly_interrupted)
  expect verdict_with(5, steady(0, 300, 42, kind) + steady(300, 600, 42)).rating == :mixed
  expect verdict_with(6, steady(0, 300, 42, kind) + steady(300, 600, 42)).rating == :level(45.9)
  expect verdict_with(6, steady(0, 301, 42, kind) + steady(301, 599, 42)).rating == :level(45.9)
}

test "a second that's in no window has the penalty, and hides no excess that the penalty makes" {
  (level, stray, rating): (Corrected, Corrected, Rating) = each(
    (40, 40, :level(44.5)),
    (40, 40.1, :too_little),
    (40, 45, :too_little),
    (40, 45.1, :too_little),
    (42, 45.1, :level(46.7)),
  )

  expect verdict_with(5, steady(0, 900, level) + steady(4000, 1, stray)).rating == rating
}

type Hum = Corrected where 33 <= it <= 50

test "a hum that would exceed in a full window is never cleared for being short" (
  lengths: [Short; 2],
  hum: Hum,
  lasts: Short,
  penalty: findings.Penalty,
) {
  (rule, criteria) = (rule_of(lengths), Criteria { ..night, penalty })
  if rate(steady(0, rule.seconds, hum), rule, criteria).rating.finding(45) == :exceeds {
    seconds = steady(100, rule.seconds, 33) + steady(each(0, 200), lasts, hum)
    expect rate(seconds.sorted_by(second => second.at), rule, criteria).rating.finding(45)
      != :within
  }
}
