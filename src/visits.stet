// Reads the inspector's record of each visit.

import json { Json }
import time { Timestamp }
import ./decibels { Decibels, Level }
import ./findings { Penalty }
import ./legacy { Meter }
import ./periods { Instant, Part }
import ./timeline { Interruption, InvalidReadings, Reading, Span, Timeline }

// What the meter showed with the premises quiet, before it's corrected.
pub data Background { day: Level? = none, night: Level? = none }

pub fn Background.during(self, part: Part) -> Level? {
  match part {
    :day => @day
    :night => @night
  }
}

pub data Visit {
  id: Text,
  complaint: Text,
  meter: Meter,
  background: Background,
  timeline: Timeline,
  penalty: Penalty = 0,
}

pub data InvalidVisit { id: Text, problem: Problem }
pub type Problem = repeated_id | readings(InvalidReadings)

pub InvalidVisit is Shown {
  fn text(self) -> LogLine {
    match @problem {
      :repeated_id => "visit {@id} is listed twice"
      :readings(:no_readings) => "visit {@id} has no readings"
      :readings(:overlap(at)) =>
        "visit {@id} has two readings for {Timestamp.of(Moment.from_seconds(at))}"
    }
  }
}

type Id = Text where not it.is_blank(), "can't be blank"
type Seconds = Int where it >= 1
type Time = Timestamp where is_instant(it), "must be a whole second in the years 1 to 9998"

fn is_instant(time_given: Timestamp) -> Bool {
  (seconds, nanoseconds) = time_given.to_parts()
  nanoseconds == 0 and Instant.of(seconds) is not none
}

fn instant(time_given: Time) -> Instant { Instant(time_given.to_parts().0) }

data ReadingEntry { start: Time, seconds: Seconds, level: Level }
  where end_of(@start, @seconds) is not none, "must end before the year 9999"

fn end_of(start: Time, seconds: Seconds) -> Instant? {
  Instant.of(try seconds.checked_add(instant(start)))
}

fn ReadingEntry.reading(self) -> Reading {
  end = end_of(@start, @seconds) else panic("an entry's end was checked as it was read")
  Reading { span: Span { start: instant(@start), end }, level: @level }
}

data InterruptionEntry { start: Time, end: Time, reason: Text }
  where @start < @end, "must end after it starts"

fn InterruptionEntry.interruption(self) -> Interruption {
  Interruption { span: Span { start: instant(@start), end: instant(@end) }, reason: @reason }
}

// A penalty has to be a number, and a Decimal by itself would be read from a string too.
data PenaltyEntry { amount: Penalty }

PenaltyEntry is StandIn {
  rejection = "must be 0 to 20, with at most one decimal place"

  fn stand_in(self) -> json.Number { json.Number.of("{@amount}") else panic("that's a number") }

  fn from_stand_in(take number: json.Number) -> PenaltyEntry? {
    PenaltyEntry { amount: try Penalty.of(try json.try_decode<Decibels>(number.source)) }
  }
}

data VisitEntry {
  id: Id,
  complaint: Text = "",
  meter: Meter,
  background: Background = Background {},
  interruptions: List<InterruptionEntry> = [],
  readings: List<ReadingEntry>,
  penalty: PenaltyEntry = PenaltyEntry { amount: 0 },
}

VisitEntry is Json

// Nothing that the inspector recorded is dropped, and nothing is made up.
spec fn VisitEntry.is_kept_in(self, visit: Visit) -> Bool {
  visit.id == @id
    and visit.meter == @meter
    and visit.background == @background
    and visit.penalty == @penalty.amount
    and is_permutation(visit.timeline.readings, @readings.map(entry => entry.reading()))
    and is_permutation(
      visit.timeline.interruptions,
      @interruptions.map(entry => entry.interruption()),
    )
}

fn VisitEntry.visit(self) -> Visit {
  claim if succeeds { @is_kept_in(result) }

  readings = @readings.map(entry => entry.reading())
  interruptions = @interruptions.map(entry => entry.interruption())
  in_order = Timeline(readings, interruptions) catch e {
    fail InvalidVisit { id: @id, problem: :readings(e) }
  }

  Visit {
    id: @id,
    complaint: @complaint,
    meter: @meter,
    background: @background,
    timeline: in_order,
    penalty: @penalty.amount,
  }
}

pub fn parse(source: [u8]) -> List<Visit> {
  claim if succeeds { result.all_distinct(visit => visit.id) }

  // Every entry becomes a visit, in the order of the file.
  claim if succeeds {
    last json.decode_strict<List<VisitEntry>> returned entries
      and result.size == entries.size
      and every at, entry in entries { entry.is_kept_in(result[at]) }
  }

  var visits = List<Visit>(), ids = Set<Text>()
  for entry in json.decode_strict<List<VisitEntry>>(source) {
    if ids.has(entry.id) { fail InvalidVisit { id: entry.id, problem: :repeated_id } }
    ids.add(entry.id)
    visits.push(entry.visit())
  }

  visits
}
