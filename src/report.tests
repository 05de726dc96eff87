import ./decibels { Level }
import ./helpers {
  reading_from, rules_with_night_window, squeezed_lines, usual_rules, visit_of, visit_with,
}
import ./periods { Instant }
import ./rules { Rules }
import ./timeline { Interruption, Reading, Timeline }
import ./visits { Background }

fn details_of(take visit: Visit) -> Text { details_under(usual_rules(), visit) }

fn details_under(rules: Rules, take visit: Visit) -> Text {
  result = comparison.compare(visit, rules)
  details(ComparedVisit { visit, comparison: result }, rules.schedule, 3)
}

// Returns the lines that have this part, with single spaces between their columns.
fn lines_with(text: Str, part: Str) -> List<Text> {
  squeezed_lines(text).filter(line => line.contains(part))
}

test "the period with the most energy comes first, and an inconclusive one says why" {
  visit = visit_with([("21:50", 10, 50), ("22:00", 30, 50)], background: Background { day: 49 })
  expect lines_with(details_of(visit), "inconclusive (") == [
    "night of 2026-06-12 1,800 s 75.0% 50.0 - - 45.0 inconclusive (no background was measured)",
    "day of 2026-06-12 600 s 25.0% 50.0 49.0 - 55.0 inconclusive (too close to the background)",
  ]
}

test "a second that two interruptions share is shown once, and one in a gap isn't shown" {
  text = details_of(
    visit_with([("12:00", 10, 50), ("12:30", 1, 50)], [("12:01", 2), ("12:02", 2), ("12:15", 5)])
  )
  expect lines_with(text, "gaps")
    == ["Measured 660 s: 480 s rated and 180 s excluded. Unmeasured gaps: 1,200 s."]
  expect lines_with(text, "siren") == [
    "2026-06-12 12:01:00 UTC 120 s siren",
    "2026-06-12 12:02:00 UTC 60 s siren",
    "2026-06-12 12:15:00 UTC 0 s siren",
  ]
}

test "a visit that was all interrupted has no periods to show" {
  text = details_of(visit_with([("12:00", 10, 50)], [("12:00", 10)]))
  expect lines_with(text, "Period").is_empty()
  expect lines_with(text, "allowing") == ["allowing for background - - inconclusive"]
}

test "an id or a reason can't forge a row" {
  visit = visit_with([("12:00", 10, 50)], [("12:00", 1)])
  siren = Interruption { ..visit.timeline.interruptions[0], reason: "a\nb" }
  forged = Visit { ..visit, id: "V1\nV2", timeline: Timeline(visit.timeline.readings, [siren]) }
  expect details_of(forged).ends_with("a\u{fffd}b\n")

  result = comparison.compare(forged, usual_rules())
  text = summary([ComparedVisit { visit: forged, comparison: result }])
  expect lines_with(text, "V2") == ["V1\u{fffd}V2 within within no -"]
}

test "an inspector's words can't add a line or move the cursor" {
  visit = Visit { ..visit_with([("12:00", 10, 50)]), complaint: "a\nb\u{1b}[2J" }
  expect details_of(visit).starts_with("V1: a\u{fffd}b\u{fffd}[2J\n")
}

test "each period with a mixed second is shown without them, in the order of the periods" {
  visit = visit_with(
    [("12:00", 10, 50), ("12:10", 10, 40), ("23:00", 10, 60), ("23:10", 5, 58)],
    [("12:01", 1), ("23:01", 1)],
    Background { day: 30 },
  )

  (_, below) = details_of(visit).cut_text("Without mixed readings")
  expect squeezed_lines(below else "").first_items(4) == [
    "Rated Measured Rating",
    "night of 2026-06-12 300 s 58.0 -",
    "day of 2026-06-12 600 s 40.0 39.5",
    "",
  ]
}

test "a reading that's wholly interrupted leaves nothing mixed to show" {
  text = details_of(visit_with([("12:00", 10, 50), ("12:10", 10, 80)], [("12:10", 10)]))
  expect lines_with(text, "mixed").is_empty()
}

type Loud = Level where 60 <= it <= 80
type Half = Int where 1 <= it <= 10
type Sounds = List<(Loud, Half, Half)> where 1 <= it.size <= 8

// Returns a reading for each sound, from `start`. If they're split, there's one for each half of a
// sound, in another order.
fn readings_of(start: Instant, sounds: Sounds, is_split: Bool) -> List<Reading> {
  parts = if is_split {
    sounds.reversed().map(sound => (sound.0, Int(sound.1)))
      + sounds.map(sound => (sound.0, Int(sound.2)))
  } else {
    sounds.map(sound => (sound.0, Int(sound.1) + sound.2))
  }

  var readings = List<Reading>(), at: Int = start
  for (level, lasts) in parts {
    readings.push(reading_from(at, lasts, level))
    at += lasts
  }

  readings
}

// Each of two days has the same sounds at 08:00 and at 09:00, and is quiet for 12 hours from 10:00.
test "periods and spells with the same sounds are listed earliest first, however they're split" (
  sounds: Sounds,
  is_split: [Bool; 4],
) {
  starts = ["12 08:00:00", "12 09:00:00", "13 08:00:00", "13 09:00:00"]
  var readings = List<Reading>()
  for at, start in starts {
    from = helpers.instant("2026-06-{start.replace(" ", "T")}Z")
    readings.append(readings_of(from, sounds, is_split[at]))
    if start.ends_with("09:00:00") { readings.push(reading_from(from + 3600, 12 * 3600, 30)) }
  }

  text = details_of(visit_of(readings))
  expect lines_with(text, "% ").first_items(2).map(line => copy line[..17])
    == ["day of 2026-06-12", "day of 2026-06-13"]

  listed = lines_with(text, " UTC ").map(line => copy line[8..19])
  expect listed.filter(start => not start.ends_with("10:00:00")) == starts.map(start => Text(start))
}

test "a worst window is shown with and without its mixed seconds, and a day with none isn't" {
  visit = visit_with([("21:30", 35, 54), ("22:05", 10, 49)])
  (_, below) = details_under(rules_with_night_window(), visit).cut_text("Worst window from")
  expect squeezed_lines(below else "").first_items(4) == [
    "Rated Mixed Measured Unmixed Rating Of the",
    "2026-06-12 22:00:00 UTC 900 s 300 s 51.4 49.0 47.2 night of 2026-06-12",
    "",
    "Spell from Lasted Level Energy Of the",
  ]
}

test "an interruption outside the worst window isn't given as its reason" {
  visit = visit_with([("21:50", 15, 54), ("22:05", 15, 38), ("23:00", 15, 40)], [("23:05", 1)])
  expect lines_with(details_under(rules_with_night_window(), visit), "cause") is [line]
    and line.ends_with("inconclusive (the day's sound may be the cause)")
}

test "a penalty is stated after the correction, and is in every rating but in no measured level" {
  visit =
    visit_with([("23:00", 15, 68), ("23:15", 15, 43)], [("23:05", 1)], Background { night: 33 })
  text = details_under(rules_with_night_window(), Visit { ..visit, penalty: 5 })
  expect squeezed_lines(text)[2..5] == [
    "Levels are in dB, after a meter correction of 0.0.",
    "Ratings include a penalty of 5.0 dB.",
    "For 840 s of those rated, the level is from a reading that includes an interruption.",
  ]

  expect lines_with(text, "night of").first_items(3) == [
    "night of 2026-06-12 1,740 s 100.0% 64.9 33.0 47.5 45.0 exceeds",
    "night of 2026-06-12 900 s 43.0 47.5",
    "2026-06-12 23:15:00 UTC 900 s 0 s 43.0 43.0 47.5 night of 2026-06-12",
  ]
}

test "each period that was all excluded is named once, earliest first, after the other notes" {
  visit = visit_with(
    [("06:40", 10, 50), ("06:50", 30, 50), ("21:50", 24 * 60, 50)],
    [("06:40", 25), ("21:50", 24 * 60)],
  )

  expect squeezed_lines(details_of(Visit { ..visit, penalty: 1 }))[3..10] == [
    "Ratings include a penalty of 1.0 dB.",
    "For 900 s of those rated, the level is from a reading that includes an interruption.",
    "In the night of 2026-06-11, every measured second was excluded.",
    "In the night of 2026-06-12, every measured second was excluded.",
    "In the day of 2026-06-13, every measured second was excluded.",
    "",
    "Step Level Limit Finding",
  ]
}
