// The limits, hours and background rule that the user supplies.

import json { Json }
import time { TimeOfDay }
import tzdata
import ./decibels { Level }
import ./findings { Margin }
import ./periods { Hours, Part, Period, Schedule, SecondOfDay }
import ./windows { WindowRule }

pub data Rules {
  schedule: Schedule,
  day_limit: Level,
  night_limit: Level,
  min_margin: Margin,
  day_window: WindowRule? = none,
  night_window: WindowRule? = none,
}

pub fn Rules.limit(self, part: Part) -> Level {
  match part {
    :day => @day_limit
    :night => @night_limit
  }
}

pub fn Rules.window(self, part: Part) -> WindowRule? {
  match part {
    :day => @day_window
    :night => @night_window
  }
}

pub fn Rules.has_window(self) -> Bool { @day_window is not none or @night_window is not none }

type ZoneName = Text where tzdata.load(it) is not none, "must be a time zone, such as Europe/London"
type Start = TimeOfDay where it.ms == 0, "must be a whole second"

data PartEntry { starts: Start, limit: Level, window: WindowRule? = none }

PartEntry is Json { null_is_none = false }

data RulesFile { time_zone: ZoneName, day: PartEntry, night: PartEntry, min_margin: Margin }
  where @day.starts != @night.starts, "day and night can't start at the same time"

RulesFile is Json

fn second_of_day(start: Start) -> SecondOfDay {
  start.hour * 3600 + start.minute * 60 + start.second
}

pub fn parse(source: [u8]) -> Rules {
  file = json.decode_strict<RulesFile>(source)
  zone = tzdata.load(file.time_zone) else panic("a ZoneName names a zone")
  hours = Hours {
    day_starts: second_of_day(file.day.starts),
    night_starts: second_of_day(file.night.starts),
  }

  Rules {
    schedule: Schedule { zone, hours },
    day_limit: file.day.limit,
    night_limit: file.night.limit,
    min_margin: file.min_margin,
    day_window: file.day.window,
    night_window: file.night.window,
  }
}

pub spec fn limit_in(period: Period, rules: Rules) -> Level {
  if period.part == :day { rules.day_limit } else { rules.night_limit }
}

pub spec fn window_in(period: Period, rules: Rules) -> WindowRule? {
  if period.part == :day { rules.day_window } else { rules.night_window }
}
