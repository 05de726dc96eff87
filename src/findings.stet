// What a level means, given a limit and the background.

import ./decibels { Decibels, Exposure, Level }

pub type Finding = within | exceeds | inconclusive

// How far a measured level has to be above the background. At 0, nothing would be left to rate.
pub type Margin = Level where it > 0

// What an inspector adds to a visit's ratings for a tone or for impulses.
pub type Penalty = Decibels where 0 <= it <= 20

// The level of the premises alone, with any penalty, or why it can't be known.
pub type Rating = level(Decibels) | too_close | no_background | mixed | too_little

fn rate(measured: Decibels, background: Decibels?, min_margin: Margin) -> Rating {
  claim (result is :no_background) == (background is none)
  claim (result is :too_close) == (background is some(quiet) and measured < quiet + min_margin)

  quiet = background else return :no_background
  if measured - quiet < min_margin { return :too_close }
  :level(decibels.without_background(measured, quiet))
}

pub fn Rating.known_level(self) -> Decibels? {
  if self is :level(level) { level } else { none }
}

pub fn compare(level: Decibels, limit: Level) -> Finding {
  if level > limit { :exceeds } else { :within }
}

pub fn Rating.finding(self, limit: Level) -> Finding {
  claim (result == :exceeds) == (self is :level(level) and level > limit)
  claim (result == :within) == (self is :level(level) and level <= limit)

  match self {
    :level(level) => compare(level, limit)
    :too_close | :no_background | :mixed | :too_little => :inconclusive
  }
}

// How many seconds were rated, and how many of those aren't mixed.
pub data RatedSeconds { all: Int, unmixed: Int }

pub fn RatedSeconds.new(all: Exposure, unmixed: Exposure?) -> RatedSeconds {
  RatedSeconds { all: all.seconds, unmixed: unmixed?.seconds else 0 }
}

// Returns the level to hold against the premises, or none if it's over the limit and in doubt.
//
// A mixed reading has an interruption's sound in it, or that of a period with a higher limit, which
// can't be taken out. So an excess is only as large as it would be if the premises were silent in
// the mixed seconds. It also has to show with only the interrupted ones left out.
pub fn held_level(
  all: Decibels,
  uninterrupted: Decibels?,
  unmixed: Decibels?,
  seconds: RatedSeconds,
  limit: Level,
) -> Decibels? {
  // Mixed readings never make an excess, or make one larger.
  claim if result is some(held) and held > limit {
    unmixed is some(shown)
      and held <= shown - decibels.dilution(seconds.unmixed, seconds.all) <= shown
  }

  // Leaving them out never clears the premises, or raises their level.
  claim if result is some(held) { held <= all and (held > limit) == (all > limit) }

  if all <= limit { return all }
  least = (try unmixed) - decibels.dilution(seconds.unmixed, seconds.all)
  if least <= limit or (try uninterrupted) <= limit { return none }
  min(all, least)
}

// What the sound of one period is judged by. `background` has been corrected.
pub data Criteria { limit: Level, background: Decibels?, min_margin: Margin, penalty: Penalty = 0 }

pub spec fn Criteria.is_clear(self, measured: Decibels) -> Bool {
  @background is some(quiet) and measured >= quiet + @min_margin
}

// There's a level that's clear of the background, and is above the limit when that's taken away and
// the penalty is added.
pub spec fn Criteria.is_over(self, measured: Decibels?) -> Bool {
  measured is some(level)
    and @is_clear(level)
    and @background is some(quiet)
    and decibels.without_background(level, quiet) + @penalty > @limit
}

// Rates some seconds, given their measured level with and without each kind of mixed reading.
pub fn Criteria.rating(
  self,
  all: Decibels,
  uninterrupted: Decibels?,
  unmixed: Decibels?,
  seconds: RatedSeconds,
) -> Rating {
  rating = @at_face_value(all)
  :level(level) = rating else return rating
  held = held_level(level, @shown_by(uninterrupted), @shown_by(unmixed), seconds, @limit)
  if held is some(shown) { :level(shown) } else { :mixed }
}

// A larger penalty neither takes an excess away, nor clears what was in doubt.
pub proof fn penalty_never_helps(
  criteria: Criteria,
  larger: Penalty,
  all: Decibels,
  uninterrupted: Decibels?,
  unmixed: Decibels?,
  seconds: RatedSeconds,
) {
  require criteria.penalty <= larger

  spec raised = Criteria { ..criteria, penalty: larger }
  spec limit = criteria.limit
  claim if criteria.rating(all, uninterrupted, unmixed, seconds) returns before
      and raised.rating(all, uninterrupted, unmixed, seconds) returns after {
    (if before.finding(limit) == :exceeds { after.finding(limit) == :exceeds })
      and (if after.finding(limit) == :within { before.finding(limit) == :within })
  }
}

// Rates a measured level as if none of its readings were mixed.
pub fn Criteria.at_face_value(self, measured: Decibels) -> Rating {
  rating = rate(measured, @background, @min_margin)
  if rating is :level(level) { :level(level + @penalty) } else { rating }
}

// Returns a measured level's rating, or none unless there's a level that's clear of the background.
pub fn Criteria.shown_by(self, measured: Decibels?) -> Decibels? {
  @at_face_value(try measured).known_level()
}

// Returns a visit's finding from those of its periods.
pub fn overall(periods: [Finding]) -> Finding {
  // A quiet period never makes up for a loud one.
  claim (result == :exceeds) == any finding in periods { finding == :exceeds }

  // Nobody is cleared without evidence.
  claim (result == :within)
    == (periods.size > 0 and every finding in periods { finding == :within })

  if periods.has(:exceeds) { return :exceeds }
  if periods.is_empty() or periods.has(:inconclusive) { :inconclusive } else { :within }
}
