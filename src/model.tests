// A slow and plain version of the whole command, written from README.md and NOTES.md. It shares no
// code with the program. Time goes in slots, from 24 slots before a city's clocks change, and
// levels are whole tenths of a decibel.

import time

const half_hour = 1800
const seconds_per_day = 86_400
const slots_per_day = 48
const change_slot = 24

// A clock is its offset from UTC in half hours, and its name.
pub table City | zone: Str             | change: Str            | before: (Int, Str) | after: (Int, Str) {
  london       | "Europe/London"       | "2026-10-25T01:00:00Z" | (2, "BST")         | (0, "GMT")
  st_johns     | "America/St_Johns"    | "2026-03-08T05:30:00Z" | (-7, "NST")        | (-5, "NDT")
  lord_howe    | "Australia/Lord_Howe" | "2026-04-04T15:00:00Z" | (22, "+11")        | (21, "+1030")
}

pub table Place | reflection: Int {
  free_field    | 0
  near_facade   | 30
  on_facade     | 60
}

// The ranges are narrow so that levels, limits and backgrounds often meet.
pub type Tenths = Int where 440 <= it <= 560
pub type Quiet = Int where 380 <= it <= 500
pub type Margin = Int where 1 <= it <= 60
pub type Penalty = Int where 0 <= it <= 200
pub type CheckError = Int where -20 <= it <= 20
pub type Slot = Int where 0 <= it < slots_per_day
pub type DayLength = Int where 1 <= it < slots_per_day
pub type Gap = Int where 0 <= it <= 8
pub type Length = Int where 1 <= it <= 16

pub data Run { gap: Gap, length: Length, level: Tenths }
pub data Siren { start: Slot, length: Length }
pub data Window { seconds: Length, min_rated: Length } where @min_rated <= @seconds
pub type Runs = List<Run> where 1 <= it.size <= 8
pub type Sirens = List<Siren> where it.size <= 4

// A pair has the day's value and then the night's.
pub data Case {
  city: City,
  day_starts: Slot,
  day_length: DayLength,
  limits: [Tenths; 2],
  windows: [Window?; 2],
  min_margin: Margin,
  calibrator: Tenths,
  check_errors: [CheckError; 2],
  has_windscreen: Bool,
  place: Place,
  backgrounds: [Quiet?; 2],
  runs: Runs,
  sirens: Sirens,
  penalty: Penalty?,
}

fn db(tenths: Int) -> Text { (F64(tenths) / 10.0).to_fixed(1) }

fn Case.has_window(self) -> Bool { @windows.any(window => window is not none) }

fn Case.added(self) -> Int { @penalty else 0 }

// A window may start at any second, so a case that has one goes a second at a time.
fn Case.slot_seconds(self) -> Int {
  if @has_window() { 1 } else { half_hour }
}

fn clock_face(second: Int) -> Text {
  [second / 3600 % 24, second / 60 % 60, second % 60].map(part => part.zero_pad(2)).join(":")
}

fn Case.seconds_since_1970(self, slot: Int) -> Int {
  change = time.parse(@city.change) else panic("that's a time")
  change.seconds() + (slot - change_slot) * @slot_seconds()
}

fn Case.stamp(self, slot: Int) -> Text {
  time.format(Moment.from_seconds(@seconds_since_1970(slot)))
}

// Returns when the day starts, in seconds after midnight. If slots are seconds, it's at one of
// them.
fn Case.dawn(self) -> Int {
  if @has_window() { @local_second(@day_starts) % seconds_per_day } else { @day_starts * half_hour }
}

pub fn Case.rules_file(self) -> Text {
  parts = [0, 1].map(part => {
    starts = clock_face(@dawn() + part * @day_length * @slot_seconds())
    window = @windows[part].map(one => {
      ", \"window\": \{ \"seconds\": {one.seconds}, \"min_rated\": {one.min_rated} }"
    })

    "\{ \"starts\": \"{starts}\", \"limit\": {db(@limits[part])}{window else ""} }"
  })

  """
    \{ "time_zone": "{@city.zone}", "min_margin": {db(@min_margin)},
      "day": {parts[0]}, "night": {parts[1]} }
    """
}

// Lists the readings from the latest, since their order mustn't matter.
pub fn Case.visits_file(self) -> Text {
  var readings = List<Text>(), slot = 0
  for run in @runs {
    start = @stamp(slot + run.gap)
    seconds = run.length * @slot_seconds()
    readings.insert(
      0,
      "\{ \"start\": \"{start}\", \"seconds\": {seconds}, \"level\": {db(run.level)} }",
    )
    slot += run.gap + run.length
  }

  interruptions = @sirens.map(siren => {
    (start, end) = (@stamp(siren.start), @stamp(siren.start + siren.length))
    "\{ \"start\": \"{start}\", \"end\": \"{end}\", \"reason\": \"siren\" }"
  })

  backgrounds = [0, 1].filter_map(part => "\"{part_names[part]}\": {db(try @backgrounds[part])}")
  checks = @check_errors.map(error => db(@calibrator + error))
  penalty = @penalty.map(tenths => "\"penalty\": {db(tenths)},")
  """
    [\{ "id": "V1", {penalty else ""}
      "meter": \{ "calibrator": {db(@calibrator)}, "check_before": {checks[0]}, "check_after": {checks[1]},
        "has_windscreen": {@has_windscreen}, "position": "{@place.name}" },
      "background": \{ {backgrounds.join(", ")} },
      "interruptions": [{interruptions.join(", ")}],
      "readings": [{readings.join(", ")}] }]
    """
}

const part_names: [Str; 2] = ["day", "night"]

// A measured slot, with its level corrected. `part` is 0 by day and 1 by night.
data Heard {
  slot: Int,
  level: Int,
  is_interrupted: Bool,
  has_siren: Bool = false,       // a slot of its run is interrupted
  has_laxer_part: Bool = false,  // a slot of its run has a higher limit
  part: Int,
  period: Text,
}

fn Case.correction(self) -> Int {
  windscreen = if @has_windscreen { 2 } else { 0 }
  windscreen - @place.reflection - nearest(F64(@check_errors[0] + @check_errors[1]) / 2.0)
}

fn Case.clock(self, slot: Int) -> (Int, Str) {
  if slot < change_slot { @city.before } else { @city.after }
}

fn Case.local_second(self, slot: Int) -> Int {
  @seconds_since_1970(slot) + @clock(slot).0 * half_hour
}

fn date_of(local_second: Int) -> Text {
  "{time.Date.from_day_number(time.DayNumber(local_second / seconds_per_day))}"
}

fn Case.is_interrupted(self, slot: Int) -> Bool {
  @sirens.any(siren => siren.start <= slot < siren.start + siren.length)
}

fn Case.heard_at(self, slot: Int, level: Int) -> Heard {
  now = @local_second(slot)
  var dawn = now - now % seconds_per_day + @dawn()
  if dawn > now { dawn -= seconds_per_day }
  part = if now - dawn < @day_length * @slot_seconds() { 0 } else { 1 }
  Heard {
    slot,
    level: level + @correction(),
    is_interrupted: @is_interrupted(slot),
    part,
    period: "{part_names[part]} of {date_of(dawn)}",
  }
}

fn Case.measured(self) -> List<Heard> {
  var heard = List<Heard>(), slot = 0
  for run in @runs {
    slot += run.gap
    slots = List.filled_by(run.length, i => @heard_at(slot + i, run.level))
    for one in slots {
      heard.push(Heard {
        ..one,
        has_siren: slots.any(other => other.is_interrupted),
        has_laxer_part: slots.any(other => @limits[other.part] > @limits[one.part]),
      })
    }

    slot += run.length
  }

  heard
}

fn Case.rated(self) -> List<Heard> { @measured().filter(heard => not heard.is_interrupted) }

fn Case.periods(self) -> List<List<Heard>> {
  @rated().group_by(heard => copy heard.period).values()
}

fn Case.excluded_periods(self) -> List<Text> {
  all = @measured().group_by(heard => copy heard.period).values()
  all
    .filter(period => period.all(heard => heard.is_interrupted))
    .map(period => copy period[0].period)
}

fn nearest(number: F64) -> Int { number.round().to_int() else panic("that's finite") }
fn power(tenths: Int) -> F64 { (F64(tenths) / 100.0 * F64(10).ln()).exp() }
fn tenths_of(mean_power: F64) -> Int { nearest(100.0 * mean_power.ln() / F64(10).ln()) }
fn energy(slots: [Heard]) -> F64 { slots.sum(heard => power(heard.level)) }
fn average(slots: [Heard]) -> Int { tenths_of(energy(slots) / F64(slots.size)) }

// This includes the penalty.
fn Case.less_background(self, period: [Heard]) -> Int? {
  background = (try @backgrounds[(try period.first()).part]) + @correction()
  if average(period) - background < @min_margin { return none }
  tenths_of(power(average(period)) - power(background)) + @added()
}

data Judged { level: Int, limit: Int }

fn sirenless(slots: [Heard]) -> List<Heard> { slots.filter(heard => not heard.has_siren) }

fn unmixed(slots: [Heard]) -> List<Heard> {
  sirenless(slots).filter(heard => not heard.has_laxer_part)
}

fn plain_average(slots: [Heard]) -> Int? {
  if slots.is_empty() { none } else { average(slots) }
}

// A level above the limit only counts if the slots with no siren, and those that aren't mixed at
// all, each give one too, and the last still do when spread over all of the slots. It's then no
// higher than that.
fn judge(slots: [Heard], limit: Int, level_of: fn([Heard]) -> Int?) -> Judged? {
  level = try level_of(slots)
  if level <= limit { return Judged { level, limit } }
  others = [try level_of(sirenless(slots)), try level_of(unmixed(slots))]
  if others.any(other => other <= limit) { return none }
  least = others[1] - tenths_of(F64(slots.size) / F64(unmixed(slots).size))
  if least <= limit { return none }
  Judged { level: min(level, least), limit }
}

fn Case.rating(self, period: [Heard]) -> Judged? {
  judge(period, @limits[period[0].part], slots => @less_background(slots))
}

fn finding(judged: Judged?) -> Str {
  Judged { level, limit } = judged else return "inconclusive"
  if level > limit { "exceeds" } else { "within" }
}

// Tries a window from every second, and compares each with all of the others.
fn Case.counting_windows(self, period: [Heard]) -> List<List<Heard>> {
  rule = @windows[period[0].part] else return []
  var all = List<List<Heard>>()
  for from in period[0].slot - rule.seconds..=period[period.size - 1].slot {
    all.push(period.filter(heard => from <= heard.slot < from + rule.seconds))
  }

  all.filter(held => {
    held.size >= rule.min_rated
      and not all.any(other => other.size > held.size and held.all(heard => other.has(heard)))
  })
}

// Floats that are added in the same order have the same sum.
fn sorted_energy(slots: [Heard]) -> F64 { energy(slots.sorted_by(heard => heard.level)) }

fn Case.worst_window(self, period: [Heard]) -> List<Heard>? {
  all = @counting_windows(period)
  exceeding = all.filter(held => finding(@rating(held)) == "exceeds")
  ranked = if exceeding.is_empty() {
    all.sorted_by(held => (-average(held), -sorted_energy(held), held[0].slot))
  } else {
    exceeding.sorted_by(held => {
      judged = @rating(held) else panic("it exceeds")
      (-judged.level, -sorted_energy(unmixed(held)), held[0].slot)
    })
  }

  copy ranked.first()
}

// Returns the slots that a period's finding comes from, or none if too little was measured.
fn Case.evidence(self, period: [Heard]) -> List<Heard>? {
  if @windows[period[0].part] is none { return copy period }
  held = try @worst_window(period)
  all = @counting_windows(period)
  has_stray = period.any(heard => {
    heard.level + @added() > @limits[heard.part] and not all.any(window => window.has(heard))
  })

  if finding(@rating(held)) == "within" and has_stray { none } else { held }
}

fn Case.final_rating(self, period: [Heard]) -> Judged? { @rating(try @evidence(period)) }

fn Case.worst(self, periods: [Judged?]) -> Judged? {
  all = periods.filter_map(one => one)
  measured = periods.size + @excluded_periods().size
  if all.size < measured and all.all(one => one.level <= one.limit) { return none }
  all.first_where(one => all.all(other => other.level - other.limit <= one.level - one.limit))
}

const first_step_titles: [Str; 5] = [
  "average of decibels",
  "time-weighted energy",
  "excluding interruptions",
  "separating day and night",
  "allowing for background",
]

fn Case.step_titles(self) -> List<Str> {
  var titles = copy first_step_titles[..]
  if @has_window() { titles.push("rating the worst window") }
  if @added() > 0 { titles.push("adding the penalty") }
  titles
}

fn Case.steps(self) -> List<Judged?> {
  last = @worst(@periods().map(period => @final_rating(period)))
  if @added() > 0 { return Case { ..self, penalty: none }.steps() + [last] }

  limit = @limits[@measured()[0].part]
  mean = F64(@runs.sum(run => run.level + @correction())) / F64(@runs.size)
  var steps: List<Judged?> = [
    Judged { level: nearest(mean), limit },
    Judged { level: average(@measured()), limit },
    judge(@rated().map(heard => Heard { ..heard, has_laxer_part: false }), limit, plain_average),
    @worst(@periods().map(period => judge(period, @limits[period[0].part], plain_average))),
    @worst(@periods().map(period => @rating(period))),
  ]

  if @has_window() { steps.push(last) }

  steps
}

// Here and below, a line has single spaces between its columns.
pub fn Case.summary_lines(self) -> List<Text> {
  found = @steps().map(step => finding(step))
  now = found[found.size - 1]
  is_changed = found[0] != now
  relied = found[0] != found[1]
  var from = found.size - 1
  while is_changed and found[from - 1] == now { from -= 1 }
  [
    "Visit Earlier Now Relied on averaging Changed by",
    "V1 {found[0]} {now} {if relied { "yes" } else { "no" }} {if is_changed { @step_titles()[from] } else { "-" }}",
    "",
    "Of 1 earlier finding, {Int(is_changed)} changed, and {Int(relied)} relied on averaging decibels directly.",
  ]
}

pub fn Case.step_lines(self) -> List<Text> {
  var lines = List<Text>()
  for at, step in @steps() {
    levels = step.map(one => "{db(one.level)} {db(one.limit)}") else "- -"
    lines.push("{@step_titles()[at]} {levels} {finding(step)}")
  }

  lines
}

fn Case.seconds(self, slots: Int) -> Text { "{(slots * @slot_seconds()).with_commas()} s" }

fn Case.local_time(self, slot: Int) -> Text {
  "{date_of(@local_second(slot))} {clock_face(@local_second(slot))} {@clock(slot).1}"
}

pub fn Case.account_lines(self) -> List<Text> {
  measured = @measured().size
  rated = @rated().size
  gaps = @seconds(@runs[1..].sum(run => run.gap))
  uses = "{@seconds(rated)} rated and {@seconds(measured - rated)} excluded"
  var lines: List<Text> = [
    "Measured {@seconds(measured)}: {uses}. Unmeasured gaps: {gaps}.",
    "Levels are in dB, after a meter correction of {db(@correction())}.",
  ]

  if @added() > 0 {
    lines.push("Ratings include a penalty of {db(@added())} dB.")
  }

  with_siren = @rated().count(heard => heard.has_siren)
  if with_siren > 0 {
    lines.push(
      "For {@seconds(with_siren)} of those rated, the level is from a reading that includes an interruption."
    )
  }

  lines + @excluded_periods().map(name => "In the {name}, every measured second was excluded.")
}

pub fn Case.interruption_lines(self) -> List<Text> {
  var left = @measured(), lines = List<Text>()
  for siren in @sirens.sorted_by(siren => siren.start) {
    size_before = left.size
    left.retain(heard => not (siren.start <= heard.slot < siren.start + siren.length))
    lines.push("{@local_time(siren.start)} {@seconds(size_before - left.size)} siren")
  }

  lines
}

// A row of a ranked table. `line` leaves out the share of energy, which is in `percent`.
pub data Ranked { line: Text, percent: F64, period: Text }

// These are in time order.
pub fn Case.period_rows(self) -> List<Ranked> {
  @periods().map(period => {
    limit = @limits[period[0].part]
    background = @backgrounds[period[0].part].map(level => db(level + @correction()))
    evidence = @evidence(period)
    verdict = if @final_rating(period) is some(rating) {
      "{db(rating.level)} {db(limit)} {finding(rating)}"
    } else if evidence is none {
      "- {db(limit)} inconclusive (too little was measured)"
    } else if evidence is some(slots) and @less_background(slots) is not none {
      other = "the {part_names[1 - period[0].part]}'s sound"
      cause = if slots.any(heard => heard.has_siren) { "an interruption" } else { other }
      "- {db(limit)} inconclusive ({cause} may be the cause)"
    } else if background is none {
      "- {db(limit)} inconclusive (no background was measured)"
    } else {
      "- {db(limit)} inconclusive (too close to the background)"
    }

    name = period[0].period
    Ranked {
      line: "{name} {@seconds(period.size)} {db(average(period))} {background else "-"} {verdict}",
      percent: 100.0 * energy(period) / energy(@rated()),
      period: name,
    }
  })
}

// It's none if the period has no mixed slot.
pub fn Case.unmixed_line(self, name: Str) -> Text? {
  period = @rated().filter(heard => heard.period == name)
  left = unmixed(period)
  if left.size == period.size { return none }
  levels = [plain_average(left), @less_background(left)].map(level => level.map(db) else "-")
  "{name} {@seconds(left.size)} {levels[0]} {levels[1]}"
}

// It's none if the period has no worst window.
pub fn Case.window_line(self, name: Str) -> Text? {
  held = try @worst_window(@rated().filter(heard => heard.period == name))
  counts = [held.size, held.size - unmixed(held).size].map(slots => @seconds(slots))
  levels = [plain_average(held), plain_average(unmixed(held)), @rating(held)?.level].map(
    level => level.map(db) else "-"
  )
  "{@local_time(held[0].slot)} {counts.join(" ")} {levels.join(" ")} {name}"
}

// These are in time order. They're only for slots of half an hour, each of which is too long to be
// a lull inside a loud spell.
pub fn Case.spell_rows(self, name: Str) -> List<Ranked> {
  period = @rated().filter(heard => heard.period == name)
  level = average(period)
  var rows = List<Ranked>(), from = 0
  for at, heard in period {
    if period.get(at + 1) is some(next)
        and next.slot == heard.slot + 1
        and (next.level > level) == (heard.level > level) {
      continue
    }

    spell = period[from..=at]
    rows.push(Ranked {
      line: "{@local_time(spell[0].slot)} {@seconds(spell.size)} {db(average(spell))} {name}",
      percent: 100.0 * energy(spell) / energy(period),
      period: name,
    })

    from = at + 1
  }

  rows
}
