import ./helpers { instant, schedule_in }

fn period_name(schedule: Schedule, at: Str) -> Text { "{schedule.period_at(instant(at))}" }

test "a period has its first second, and a night keeps its date after midnight" {
  utc = schedule_in("UTC")
  expect period_name(utc, "2026-06-12T06:59:59Z") == "night of 2026-06-11"
  expect period_name(utc, "2026-06-12T07:00:00Z") == "day of 2026-06-12"
  expect period_name(utc, "2026-06-12T21:59:59Z") == "day of 2026-06-12"
  expect period_name(utc, "2026-06-12T22:00:00Z") == "night of 2026-06-12"
  expect period_name(utc, "2026-06-13T00:00:00Z") == "night of 2026-06-12"
}

test "night can start after midnight" {
  late = schedule_in("UTC", Hours { day_starts: 8 * 3600, night_starts: 3600 })
  expect period_name(late, "2026-06-13T00:59:59Z") == "day of 2026-06-12"
  expect period_name(late, "2026-06-13T01:00:00Z") == "night of 2026-06-12"
}

test "periods go by the local clock, in summer and in winter" {
  london = schedule_in("Europe/London")
  expect period_name(london, "2026-06-12T21:30:00Z") == "night of 2026-06-12"
  expect period_name(london, "2026-12-12T21:30:00Z") == "day of 2026-12-12"
}

test "the local time has its seconds, and tells apart the two times that a clock shows twice" {
  london = schedule_in("Europe/London")
  expect london.local_time(instant("2026-10-25T00:30:15Z")) == "2026-10-25 01:30:15 BST"
  expect london.local_time(instant("2026-10-25T01:30:15Z")) == "2026-10-25 01:30:15 GMT"
}

test "summer time still applies far in the future" {
  london = schedule_in("Europe/London")
  expect period_name(london, "9000-06-12T21:30:00Z") == "night of 9000-06-12"
  expect period_name(london, "9000-12-12T21:30:00Z") == "day of 9000-12-12"
}

test "the first and the last instant have a period" {
  expect period_name(schedule_in("Etc/GMT+12"), "0001-01-01T00:00:00Z") == "day of 0000-12-31"
  expect period_name(schedule_in("Etc/GMT-14"), "9999-01-01T00:00:00Z") == "day of 9999-01-01"
}

test "a period holds until the next boundary, even as the clocks change" {
  // 01:30 is skipped on the first of these nights, and comes twice on the second.
  hours = Hours { day_starts: 7 * 3600, night_starts: each(22 * 3600, 5400) }
  london = schedule_in("Europe/London", hours)
  start = instant(each("2026-03-28T21:00:00Z", "2026-10-24T20:00:00Z"))

  var period = london.period_at(start), boundary = london.next_boundary(start)
  for second in start..start + 12 * 3600 {
    at = Instant(second)
    if at == boundary {
      period = london.period_at(at)
      boundary = london.next_boundary(at)
    }

    expect london.period_at(at) == period
  }
}

test "a change of the clocks doesn't start a day or a night, unless it crosses the hour of one" {
  // The clocks go forward from 01:00 to 02:00 between these two.
  (start, end) = (instant("2026-03-29T00:59:00Z"), instant("2026-03-29T01:01:00Z"))
  expect not schedule_in("Europe/London").has_day_and_night(start, end)

  ends_at_half_past = Hours { day_starts: 7 * 3600, night_starts: 5400 }
  expect schedule_in("Europe/London", ends_at_half_past).has_day_and_night(start, end)

  // The whole of this day is skipped, so one night runs into the next.
  skipped = Hours { day_starts: 4500, night_starts: 5400 }
  expect not schedule_in("Europe/London", skipped).has_day_and_night(start, end)
}
