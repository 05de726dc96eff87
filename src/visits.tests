import ./helpers { on_12_june, reading_from, siren_from }

const entry = """
  \{ "id": "V1",
    "meter": \{ "calibrator": 94, "check_before": 94.1, "check_after": 94.3, "position": "on_facade" },
    "background": \{ "night": 31.5 },
    "interruptions": [
      \{ "start": "2026-06-12T22:00:10Z", "end": "2026-06-12T22:00:20Z", "reason": "siren" }
    ],
    "readings": [
      \{ "start": "2026-06-12T23:01:00+01:00", "seconds": 30, "level": 52.5 },
      \{ "start": "2026-06-12T22:00:00Z", "seconds": 60, "level": 48 }
    ] }
  """

fn refusal(source: Str) -> Text {
  _ = parse(source) catch e { return "{e}" }
  "accepted"
}

fn refusal_with(part: Str, replacement: Str) -> Text {
  refusal("[{entry.replace(part, replacement)}]")
}

test "a visit is read, with its readings in order whatever their offsets" {
  [visit] = parse("[{entry}]") else panic("there's one visit")
  expect visit.meter
    == Meter { calibrator: 94, check_before: 94.1, check_after: 94.3, position: :on_facade }
  expect visit.background.during(:night) == 31.5 and visit.background.during(:day) is none

  start = on_12_june("22:00")
  expect visit.timeline.readings
    == [reading_from(start, 60, 48), reading_from(start + 60, 30, 52.5)]
  expect visit.timeline.interruptions == [siren_from(start + 10, 10)]
}

test "a background that wasn't measured isn't made up" {
  (given, background) = each(
    (`"background": { "day": 31.5 },`, Background { day: 31.5 }),
    (`"background": {},`, Background {}),
    ("", Background {}),
  )

  visits = parse("[{entry.replace(`"background": { "night": 31.5 },`, given)}]")
  expect visits[0].background == background
}

test "a reading of 0 dB and an interruption with no reason are kept" {
  visits = parse("[{entry.replace("52.5", "0").replace("siren", "")}]")
  expect visits[0].timeline.readings.map(reading => reading.level) == [48, 0]
  expect visits[0].timeline.interruptions.map(interruption => interruption.reason) == [""]
}

test "a value that can't be right is refused, with its place" {
  expect refusal_with("52.5", "null") == `"[0].readings[0].level": is null`
  expect refusal_with("52.5", "-999") == `"[0].readings[0].level": must be 0 to 200`
  expect refusal_with(": 30", ": 0") == `"[0].readings[0].seconds": must be at least 1`
  expect refusal_with(": 30", ": 9223372036854775807")
    == `"[0].readings[0]": must end before the year 9999`
  expect refusal_with("22:00:20", "22:00:10") == `"[0].interruptions[0]": must end after it starts`
  expect refusal_with("V1", " ") == `"[0].id": can't be blank`
  expect refusal_with("interruptions", "interuptions").ends_with("Did you mean interruptions?")
}

test "a time needs an offset, a whole second and a year in range" {
  expect refusal_with(":00+01:00", ":00")
    .starts_with(`"[0].readings[0].start": must be a date and time`)

  (part, replacement) = each((":00+01:00", ":00.5+01:00"), ("2026-06-12T23", "0000-06-12T23"))
  expect refusal_with(part, replacement)
    == `"[0].readings[0].start": must be a whole second in the years 1 to 9998`
}

test "a visit that contradicts itself or another is refused" {
  expect refusal_with(": 60", ": 61") == "visit V1 has two readings for 2026-06-12T22:01:00Z"
  expect refusal("[{entry}, {entry}]") == "visit V1 is listed twice"
  expect refusal("[{entry.cut_text(`"readings"`).0} \"readings\": [] }]")
    == "visit V1 has no readings"
}

test "damaged input is read or refused, and never panics" (position: u16, new_byte: u8) {
  var source = "[{entry}]".into_bytes()
  source[Int(position) % source.size] = new_byte
  visits = parse(source) catch _ { return }
  expect visits.size == 1
}

fn file_with_penalty(given: Str) -> Text {
  "[{entry.replace(`"V1"`, "\"V1\", \"penalty\": {given}")}]"
}

test "a penalty is from 0 to 20 dB, and is 0 if it's left out" {
  (given, penalty): (Str, Penalty) = each(("0", 0), ("0.1", 0.1), ("2.50", 2.5), ("20", 20))
  expect parse(file_with_penalty(given))[0].penalty == penalty
  expect parse("[{entry}]")[0].penalty == 0
}

test "any other penalty is refused" {
  given = each("20.1", "-0.1", "2.55", "0.01", "1e30", "null", "true", `"5"`, "[5]")
  expect refusal(file_with_penalty(given)).starts_with(`"[0].penalty": `)
}
