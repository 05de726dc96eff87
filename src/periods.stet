// Rating periods, which are the days and the nights by the local clock.

import time
import zone { Zone }

// Seconds since 1970 began in UTC. This covers the years 1 to 9998, so that the local date of any
// period can be written.
pub type Instant = Int where -62_135_596_800 <= it <= 253_370_764_800

// What the local clock shows, as seconds since it showed the start of 1970. The range holds any
// Instant at any offset from UTC.
type WallClock = Int where -(1 << 38) <= it <= 1 << 38

const seconds_per_day = 86_400

pub type SecondOfDay = Int where 0 <= it < seconds_per_day
pub type Part = day | night

pub fn Part.other(self) -> Part {
  if self == :day { :night } else { :day }
}

// A night has the date of the day before it, on both sides of midnight.
pub data Period { day_number: Int, part: Part }

pub Period is Shown {
  fn text(self) -> Text {
    "{@part.name} of {time.Date.from_day_number(time.DayNumber(@day_number))}"
  }
}

pub data Hours { day_starts: SecondOfDay, night_starts: SecondOfDay }
  where @day_starts != @night_starts

fn Hours.day_length(self) -> Int { (@night_starts - @day_starts).floor_mod(seconds_per_day) }

fn Hours.period_at(self, clock: WallClock) -> Period {
  spec shown = clock.floor_mod(seconds_per_day)
  claim (result.part == :day)
    == if @day_starts < @night_starts {
      @day_starts <= shown < @night_starts
    } else {
      not (@night_starts <= shown < @day_starts)
    }

  // A period is dated by the last time that a day started.
  claim 0 <= clock - (result.day_number * seconds_per_day + @day_starts) < seconds_per_day

  since_day_started = (clock - @day_starts).floor_mod(seconds_per_day)
  Period {
    day_number: (clock - @day_starts).floor_div(seconds_per_day),
    part: if since_day_started < @day_length() { :day } else { :night },
  }
}

// Returns how long the period has left to run, if the clocks aren't changed.
fn Hours.seconds_left(self, clock: WallClock) -> Int {
  claim 1 <= result <= seconds_per_day
  claim every later: WallClock {
    if clock <= later < clock + result { @period_at(later) == @period_at(clock) }
  }

  since_day_started = (clock - @day_starts).floor_mod(seconds_per_day)
  end = if since_day_started < @day_length() { @day_length() } else { seconds_per_day }
  end - since_day_started
}

pub data Schedule { zone: Zone, hours: Hours }

fn Schedule.clock(self, at: Instant) -> WallClock {
  at + @zone.offset_at(Moment.from_seconds(at)).seconds
}

pub fn Schedule.period_at(self, at: Instant) -> Period { @hours.period_at(@clock(at)) }

// Returns the next instant at which the period may be another, because it ends or the clocks
// change.
pub fn Schedule.next_boundary(self, at: Instant) -> Int {
  claim result > at
  claim every later: Instant {
    if at <= later < result { @period_at(later) == @period_at(at) }
  }

  period_end = at + @hours.seconds_left(@clock(at))
  clock_change = @zone.next_change(Moment.from_seconds(at)) else return period_end
  min(period_end, clock_change.round_up(1s).seconds())
}

// Returns whether the seconds from `start` up to `end` are some by day and some by night.
pub fn Schedule.has_day_and_night(self, start: Instant, end: Instant) -> Bool {
  claim result == not @is_one_part(start, end)

  if end - start <= 1 { return false }  // This saves time when a meter logs every second.
  var at = @next_boundary(start)
  while at < end {
    if @period_at(Instant(at)).part != @period_at(start).part { return true }
    at = @next_boundary(Instant(at))
  }

  false
}

pub spec fn Schedule.is_one_part(self, start: Instant, end: Int) -> Bool {
  every second: Instant {
    if start <= second < end { @period_at(second).part == @period_at(start).part }
  }
}

// The zone's abbreviation tells apart the two times that a clock shows when it's put back.
pub fn Schedule.local_time(self, at: Instant) -> Text {
  @zone.format("%Y-%m-%d %H:%M:%S %Z", Moment.from_seconds(at))
}
