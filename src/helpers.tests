// Values that several modules' tests share.

import time
import tzdata
import ./periods { Hours, Instant, Schedule }

pub fn instant(text: Str) -> Instant {
  Instant((time.parse(text) else panic("that's a time")).seconds())
}

pub fn schedule_in(zone_name: Str, hours: Hours = usual_hours) -> Schedule {
  Schedule { zone: tzdata.load(zone_name) else panic("that's a zone"), hours }
}

// Day is from 07:00 to 22:00.
pub const usual_hours = Hours { day_starts: 7 * 3600, night_starts: 22 * 3600 }
