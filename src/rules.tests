const example: Str = embed "../examples/rules.json"

fn complaint(part: Str, replacement: Str) -> Text {
  _ = parse(example.replace(part, replacement)) catch e { return "{e}" }
  "accepted"
}

test "the example is read" {
  rules = parse(example)
  expect rules.limit(:day) == 55 and rules.limit(:night) == 45 and rules.min_margin == 3
  expect rules.schedule.hours == Hours { day_starts: 25_200, night_starts: 79_200 }
  expect rules.schedule.zone.name() == "Europe/London"
}

test "a start may have minutes and seconds" {
  expect parse(example.replace("07:00", "06:30:15")).schedule.hours.day_starts == 23_415
}

fn clock_face(second: SecondOfDay) -> Text {
  [second / 3600, second / 60 % 60, second % 60].map(part => part.zero_pad(2)).join(":")
}

test "any hours, limits and margin are read as they were written" (
  hours: Hours,
  day_limit: Level,
  night_limit: Level,
  min_margin: Margin,
) {
  rules = parse("""
    \{ "time_zone": "UTC", "min_margin": {min_margin},
      "day": \{ "starts": "{clock_face(hours.day_starts)}", "limit": {day_limit} },
      "night": \{ "starts": "{clock_face(hours.night_starts)}", "limit": {night_limit} } }
    """)

  expect rules.schedule.hours == hours and rules.min_margin == min_margin
  expect rules.limit(:day) == day_limit and rules.limit(:night) == night_limit
}

test "a mistake is refused, with its place" {
  expect complaint("London", "Atlantis")
    == `"time_zone": must be a time zone, such as Europe/London`
  expect complaint("22:00", "07:00") == "day and night can't start at the same time"
  expect complaint("22:00", "24:00") == `"night.starts": must be a time of day, such as 09:30`
  expect complaint("22:00", "22:00:00.500") == `"night.starts": must be a whole second`
  expect complaint("45", "450") == `"night.limit": must be 0 to 200`
  expect complaint("45", "45.05") == `"night.limit": must have at most 1 digits after the point`
  expect complaint(": 3", ": 0") == `"min_margin": must be more than 0`
  expect complaint("min_margin", "margin").ends_with("Did you mean min_margin?")
}

fn window_field(rule: WindowRule?) -> Text {
  WindowRule { seconds, min_rated } = rule else return ""
  ", \"window\": \{ \"seconds\": {seconds}, \"min_rated\": {min_rated} }"
}

test "the day and the night may each have a window" (day: WindowRule?, night: WindowRule?) {
  rules = parse(
    example
      .replace(`"07:00"`, `"07:00"` + window_field(day))
      .replace(`"22:00"`, `"22:00"` + window_field(night))
  )
  expect rules.window(:day) == day and rules.window(:night) == night
}

fn window_complaint(window: Str) -> Text { complaint("45", "45, \"window\": {window}") }

test window_complaint {
  `{"seconds": 1, "min_rated": 1}`         => "accepted"
  `{"seconds": 86400, "min_rated": 86400}` => "accepted"
  `{"seconds": 86401, "min_rated": 1}`     => `"night.window.seconds": must be 1 to 86400`
  `{"seconds": 900, "min_rated": 0}`       => `"night.window.min_rated": must be 1 to 86400`
  `{"seconds": 900, "min_rated": 901}`     => `"night.window": min_rated can't be more than seconds`
  `{"seconds": 900.5, "min_rated": 1}`     => `"night.window.seconds": must be a whole number`
  `{"seconds": "900", "min_rated": 1}`     => `"night.window.seconds": must be a whole number`
  `{"seconds": 900}`                       => `"night.window.min_rated": is needed`
  `{"min_rated": 600}`                     => `"night.window.seconds": is needed`
  `{"seconds": 9, "min_rated": 6, "x": 1}` => `"night.window": line 4: the name at column 87 isn't allowed here`
  `[900, 600]`                             => `"night.window": must be an object`
  `null`                                   => `"night.window": is null`
}
