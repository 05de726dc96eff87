// Returns steady seconds for each start and length.
fn measured(runs: [(Int, Int)]) -> List<Second> {
  runs.flat_map(((start, length)) => {
    List.filled_by(length, i => Second { at: Instant(start + i), level: 40 })
  })
}

const quarter_hour = WindowRule { seconds: 900, min_rated: 600 }

test "an unbroken sample that fits in a window is only rated whole" {
  length = each(600, 750, 900)
  expect that_count(measured([(0, length)]), quarter_hour) == [Window { first: 0, end: length }]
}

test "a longer sample has a window from each second" {
  expect that_count(measured([(0, 902)]), quarter_hour)
    == [0, 1, 2].map(first => Window { first, end: first + 900 })
}

test "a gap is part of a window's length, but not of its rated seconds" {
  expect that_count(measured([(0, 300), (600, 300)]), quarter_hour)
    == [Window { first: 0, end: 600 }]
  expect that_count(measured([(0, 300), (601, 300)]), quarter_hour).is_empty()
  expect that_count(measured([(0, 599)]), quarter_hour).is_empty()
}

// Tries a window from every whole second, and compares each with all of the others.
fn model_windows(seconds: [Second], rule: WindowRule) -> List<List<Second>> {
  last = seconds.last() else return []
  var all = List<List<Second>>()
  for from in seconds[0].at - rule.seconds..=last.at {
    all.push_unique(seconds.filter(second => from <= second.at < from + rule.seconds))
  }

  all.filter(held => {
    held.size >= rule.min_rated
      and not all.any(other => other.size > held.size and held.all(second => other.has(second)))
  })
}

type Short = Int where 1 <= it <= 8

fn rule_of(lengths: [Short; 2]) -> WindowRule {
  WindowRule { seconds: max(lengths[0], lengths[1]), min_rated: min(lengths[0], lengths[1]) }
}

test "the windows that count are the model's, however ten seconds were measured" {
  rule = rule_of([each(1, 2, 3), each(1, 4, 7)])
  for pattern in 0..1024 {
    seconds = measured([(0, 10)]).filter(second => ((pattern >> second.at) & 1) == 1)
    expect that_count(seconds, rule).map(window => copy seconds[window.first..window.end])
      == model_windows(seconds, rule)
  }
}
