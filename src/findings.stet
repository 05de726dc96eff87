// What a level means, given a limit and the background.

import ./decibels { Decibels, Exposure, Level }
import ./mixed { Heard }

pub type Finding = within | exceeds | inconclusive

// How far a measured level has to be above the background. At 0, nothing would be left to rate.
pub type Margin = Level where it > 0

// What an inspector adds to a visit's ratings for a tone or for impulses.
pub type Penalty = Decibels where 0 <= it <= 20

// The level of the premises alone, with any penalty, or why it can't be known.
pub type Rating = level(Decibels) | too_close | no_background | mixed | too_little

fn rate(measured: Decibels, background: Decibels?, min_margin: Margin) -> Rating {
  claim (result is :no_background) == (background is none)
  claim (result is :too_close) == (background is some(quiet) and measured < quiet + min_margin)

  quiet = background else return :no_background
  if measured - quiet < min_margin { return :too_close }
  :level(decibels.without_background(measured, quiet))
}

pub fn Rating.known_level(self) -> Decibels? {
  if self is :level(level) { level } else { none }
}

pub fn compare(level: Decibels, limit: Level) -> Finding {
  if level > limit { :exceeds } else { :within }
}

pub fn Rating.finding(self, limit: Level) -> Finding {
  claim (result == :exceeds) == (self is :level(level) and level > limit)
  claim (result == :within) == (self is :level(level) and level <= limit)

  match self {
    :level(level) => compare(level, limit)
    :too_close | :no_background | :mixed | :too_little => :inconclusive
  }
}

// Rates what was heard, given how to rate a sound as if none of its readings were mixed.
//
// A level that's within the limit stands. One that's over it is only as high as the least rating,
// which is what it would be if the premises were silent in the mixed seconds. It's `:mixed` if
// that isn't over the limit too.
pub fn held_to_least_rating(
  heard: Heard,
  limit: Level,
  at_face_value: pure fn(Exposure) -> Rating,
) -> Rating {
  // Mixed readings never make an excess, or make one larger.
  claim if result is :level(held) and held > limit {
    heard.unmixed is some(unmixed)
      and at_face_value(unmixed) is :level(shown)
      and held <= shown - decibels.dilution(unmixed.seconds, heard.all.seconds) <= shown
  }

  // Leaving them out never clears the premises, or raises their level.
  claim if result is :level(held) {
    at_face_value(heard.all) is :level(all) and held <= all and (held > limit) == (all > limit)
  }

  rating = at_face_value(heard.all)
  :level(with_all) = rating else return rating
  if with_all <= limit { return rating }

  unmixed = heard.unmixed else return :mixed
  :level(without_mixed) = at_face_value(unmixed) else return :mixed
  least = without_mixed - decibels.dilution(unmixed.seconds, heard.all.seconds)
  if least <= limit { return :mixed }

  // The least rating doesn't make this test needless, since only the unmixed seconds have to be
  // clear of the background for it. A quiet reading from across the boundary can bring the period
  // too close to its background, and a siren must not be what lifts it clear again.
  // Usually there's no such reading, and it saves time not to rate the same sound twice.
  uninterrupted = heard.uninterrupted else return :mixed
  if not uninterrupted.is_identical_to(unmixed)
      and at_face_value(uninterrupted).finding(limit) != :exceeds {
    return :mixed
  }

  :level(min(with_all, least))
}

// What the sound of one period is judged by. `background` has been corrected.
pub data Criteria { limit: Level, background: Decibels?, min_margin: Margin, penalty: Penalty = 0 }

pub fn Criteria.rating(self, heard: Heard) -> Rating {
  claim @gives(result, heard)

  held_to_least_rating(heard, @limit, sound => @at_face_value(sound))
}

// Rates a sound as if none of its readings were mixed.
pub fn Criteria.at_face_value(self, sound: Exposure) -> Rating {
  rating = rate(sound.level(), @background, @min_margin)
  if rating is :level(level) { :level(level + @penalty) } else { rating }
}

// Returns a visit's finding from those of its periods.
pub fn overall(periods: [Finding]) -> Finding {
  // A quiet period never makes up for a loud one.
  claim (result == :exceeds) == any finding in periods { finding == :exceeds }

  // Nobody is cleared without evidence.
  claim (result == :within)
    == (periods.size > 0 and every finding in periods { finding == :within })

  if periods.has(:exceeds) { return :exceeds }
  if periods.is_empty() or periods.has(:inconclusive) { :inconclusive } else { :within }
}

// The rest of this file says what a rating has to be, for a whole period and a window alike.

// An excess has the lower of its least rating and that with all of its readings.
pub spec fn Criteria.gives(self, rating: Rating, heard: Heard) -> Bool {
  (rating.finding(@limit) == :exceeds) == @are_exceeded_by(heard)
    and (rating.finding(@limit) == :within) == @are_met_by(heard)
    and if rating is :level(level) and level > @limit {
      @background is some(quiet)
        and @least_rating(heard) is some(least)
        and level == min(least, decibels.without_background(heard.all.level(), quiet) + @penalty)
    }
}

// The sound is over the limit with all of its readings, without those that were partly interrupted,
// without any that are mixed, and even if the premises were silent during those.
pub spec fn Criteria.are_exceeded_by(self, heard: Heard) -> Bool {
  @is_over(heard.all)
    and @is_over(heard.uninterrupted)
    and @is_over(heard.unmixed)
    and @least_rating(heard) is some(least)
    and least > @limit
}

pub spec fn Criteria.are_met_by(self, heard: Heard) -> Bool {
  @is_clear(heard.all) and not @is_over(heard.all)
}

pub spec fn Criteria.is_clear(self, sound: Exposure) -> Bool {
  @background is some(quiet) and sound.level() >= quiet + @min_margin
}

// There's a sound that's clear of the background, and is above the limit when that's taken away and
// the penalty is added.
spec fn Criteria.is_over(self, sound: Exposure?) -> Bool {
  sound is some(measured)
    and @is_clear(measured)
    and @background is some(quiet)
    and decibels.without_background(measured.level(), quiet) + @penalty > @limit
}

// What the seconds would be rated if the premises were silent in the mixed ones.
spec fn Criteria.least_rating(self, heard: Heard) -> Decibels? {
  unmixed = try heard.unmixed
  decibels.without_background(unmixed.level(), try @background)
    + @penalty
    - decibels.dilution(unmixed.seconds, heard.all.seconds)
}
