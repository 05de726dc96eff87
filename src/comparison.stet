// Goes from the city's earlier finding to the new one a change at a time, to show which mattered.

import ./assessment { Assessment, RatedPeriod }
import ./decibels { Decibels, Exposure, Level }
import ./findings { Finding, Rating }
import ./legacy { Correction, Legacy }
import ./mixed { Heard }
import ./periods { Instant }
import ./rules { Rules, limit_in, window_in }
import ./tally { Tally }
import ./terms { Terms }
import ./timeline
import ./visits { Visit }

// Each step keeps the changes of those above it.
pub table Step  | title: Str {
  earlier       | "average of decibels"
  energy        | "time-weighted energy"
  interruptions | "excluding interruptions"
  periods       | "separating day and night"
  background    | "allowing for background"
  windows       | "rating the worst window"
  penalty       | "adding the penalty"
}

pub data LevelAndLimit { level: Decibels, limit: Level }

// `deciding` is the level that's highest against its limit, or none if the step is inconclusive.
pub data Outcome { step: Step, finding: Finding, deciding: LevelAndLimit? }

// There's one for each step, in order, but `windows` is only taken if the rules have a window, and
// `penalty` if the visit has one.
pub type Outcomes = List<Outcome> where 5 <= it.size <= 7

pub data Comparison {
  correction: Correction,
  tally: Tally,
  assessment: Assessment,
  outcomes: Outcomes,
}

pub fn compare(visit: Visit, rules: Rules) -> Comparison {
  // The city's module gets this visit's meter and all of its readings, and its answers are used.
  claim before Legacy.correction(meter) { meter == visit.meter }
  claim before Legacy.rate(meter, levels, given_limit) {
    meter == visit.meter
      and levels == visit.timeline.readings.map(reading => reading.level)
      and given_limit == limit_at_start(visit, rules)
  }

  claim if succeeds {
    last Legacy.correction returned answer and answer == result.correction
  }

  claim if succeeds {
    last Legacy.rate returned rating
      and result.earlier() == if rating.exceeds { :exceeds } else { :within }
  }

  // The first step changes the average and nothing else. It has the same readings, the same
  // correction and the same limit.
  claim if succeeds {
    any all: Exposure {
      is_all_that_was_read(all, visit, result.correction)
        and result.relied_on_averaging()
          == ((all.level() > limit_at_start(visit, rules)) != (result.earlier() == :exceeds))
    }
  }

  claim fails == (Legacy.rate failed _ or Legacy.correction failed _)

  // The new finding is that of all the visit's seconds, with that correction and with its penalty.
  claim if succeeds {
    identical(result.tally, Tally(visit.timeline, result.correction, rules))
  }

  claim if succeeds {
    identical(
      result.assessment,
      assessment.assess(result.tally, Terms(visit, result.correction, rules)),
    )
  }

  claim if succeeds { result.now() == result.assessment.finding }

  // The steps are in order, and a penalty's is the last.
  spec has_window = rules.day_window is not none or rules.night_window is not none
  claim if succeeds {
    result.outcomes.size == 5 + Int(has_window) + Int(visit.penalty > 0)
  }

  claim if succeeds {
    every at, outcome in result.outcomes {
      if visit.penalty > 0 and at == result.outcomes.size - 1 {
        outcome.step == :penalty
      } else {
        outcome.step != :penalty and Int(outcome.step) == at
      }
    }
  }

  // The step before it has the finding that there'd be with no penalty.
  claim if succeeds and visit.penalty > 0 {
    unpenalized = Terms(Visit { ..visit, penalty: 0 }, result.correction, rules)
    result.outcomes[result.outcomes.size - 2].finding
      == assessment.assess(result.tally, unpenalized).finding
  }

  // Nobody is cleared unless every period in which something was measured is within.
  claim if succeeds and result.now() == :within {
    every second: Instant {
      if visit.timeline.has_measured(second) {
        any rated in result.assessment.periods {
          rated.period == rules.schedule.period_at(second) and rated.finding() == :within
        }
      }
    }
  }

  // Nobody is cleared while a period, or its worst window, is too close to its background.
  claim if succeeds and result.now() == :within {
    every rated in result.assessment.periods { rated.is_evidence_clear() }
  }

  // A period that's shown to exceed is never hidden by one that's quiet or inconclusive.
  claim if succeeds {
    (result.now() == :exceeds)
      == any rated in result.assessment.periods { rated.finding() == :exceeds }
  }

  claim if succeeds {
    every rated in result.assessment.periods {
      if window_in(rated.period, rules) is none {
        (rated.finding() == :exceeds)
          == Terms(visit, result.correction, rules)
            .during(rated.period).criteria
            .are_exceeded_by(rated.heard)
      }
    }
  }

  // The old method has one limit for a whole visit, which is the one in force when it began.
  readings = visit.timeline.readings
  limit = rules.limit(rules.schedule.period_at(readings[0].span.start).part)
  earlier = Legacy.rate(visit.meter, readings.map(reading => reading.level), limit)

  correction = Legacy.correction(visit.meter)
  tallied = Tally(visit.timeline, correction, rules)
  terms = Terms(visit, correction, rules)

  // This step saves the prover a long search.
  prove terms.without_penalty() == Terms(Visit { ..visit, penalty: 0 }, correction, rules)
  var assessed = assessment.assess(tallied, terms.without_penalty())
  everything = all_that_was_read(visit, correction)
  var outcomes: List<Outcome> = [
    Outcome {
      step: :earlier,
      finding: if earlier.exceeds { :exceeds } else { :within },
      deciding: LevelAndLimit { level: earlier.average, limit },
    },
    judge(:energy, LevelAndLimit { level: everything.level(), limit }),
    judge(:interruptions, without_interruptions(tallied, limit)),
    judge(:periods, highest_measured(tallied, terms)),
    Outcome {
      step: :background,
      finding: assessed.whole_finding,
      deciding: highest_rating(assessed, tallied, rated => rated.whole_rating),
    },
  ]

  if rules.has_window() { outcomes.push(outcome_of(:windows, assessed, tallied)) }

  // The penalty can't just be added to those ratings. Whether mixed readings matter, and which
  // window is the worst, depend on what's over the limit.
  if visit.penalty > 0 {
    assessed = assessment.assess(tallied, terms)
    outcomes.push(outcome_of(:penalty, assessed, tallied))
  }

  Comparison { correction, tally: tallied, assessment: assessed, outcomes }
}

spec fn limit_at_start(visit: Visit, rules: Rules) -> Level {
  limit_in(rules.schedule.period_at(visit.timeline.readings[0].span.start), rules)
}

spec fn is_all_that_was_read(all: Exposure, visit: Visit, correction: Correction) -> Bool {
  readings = visit.timeline.readings
  energies = readings.map(
    reading => decibels.energy_of(reading.level + correction, reading.span.end - reading.span.start)
  )
  all.seconds == timeline.seconds_read(readings)
    and identical(some(all.energy), decibels.sum_in_order(energies))
}

fn all_that_was_read(visit: Visit, correction: Correction) -> Exposure {
  claim is_all_that_was_read(result, visit, correction)

  exposures = visit.timeline.readings.map(
    reading => Exposure(reading.level + correction, reading.span.seconds())
  )
  decibels.total(exposures) else panic("a visit has a reading")
}

fn without_interruptions(tallied: Tally, limit: Level) -> LevelAndLimit? {
  all = try decibels.total(tallied.periods.map(one => one.heard.all))
  uninterrupted = decibels.total(tallied.periods.filter_map(one => one.heard.uninterrupted))
  measured_held_to_least_rating(Heard.under_one_limit(all, uninterrupted), limit)
}

fn highest_measured(tallied: Tally, terms: Terms) -> LevelAndLimit? {
  levels = tallied.periods.map(one => {
    measured_held_to_least_rating(one.heard, terms.during(one.period).criteria.limit)
  })

  highest(levels, tallied)
}

// This is for the steps that don't yet allow for the background, so a rating is a measured level.
fn measured_held_to_least_rating(heard: Heard, limit: Level) -> LevelAndLimit? {
  rating = findings.held_to_least_rating(heard, limit, sound => :level(sound.level()))
  LevelAndLimit { level: try rating.known_level(), limit }
}

fn highest_rating(
  assessed: Assessment,
  tallied: Tally,
  rating_of: fn(RatedPeriod) -> Rating,
) -> LevelAndLimit? {
  levels = assessed.periods.map(rated => {
    :level(level) = rating_of(rated) else return none
    LevelAndLimit { level, limit: rated.criteria.limit }
  })

  highest(levels, tallied)
}

// Returns the level that's highest against its limit, given each rated period's. If a period has
// none, or was all excluded, only an excess decides.
fn highest(levels: [LevelAndLimit?], tallied: Tally) -> LevelAndLimit? {
  worst = try levels.filter_map(one => one).max_by(one => one.level - one.limit)
  is_any_unknown = levels.has(none) or not tallied.excluded_periods.is_empty()
  if is_any_unknown and worst.level <= worst.limit { none } else { worst }
}

fn judge(step: Step, deciding: LevelAndLimit?) -> Outcome {
  finding = deciding.map(one => findings.compare(one.level, one.limit)) else :inconclusive
  Outcome { step, finding, deciding }
}

fn outcome_of(step: Step, assessed: Assessment, tallied: Tally) -> Outcome {
  deciding = highest_rating(assessed, tallied, rated => rated.rating())
  Outcome { step, finding: assessed.finding, deciding }
}

// This is only for the steps that every visit takes.
pub fn Comparison.after(self, step: Step) -> Finding {
  require Int(step) <= Int(Step.background)

  @outcomes[Int(step)].finding
}

pub fn Comparison.earlier(self) -> Finding { @after(:earlier) }

pub fn Comparison.now(self) -> Finding { @outcomes[@outcomes.size - 1].finding }

// This can be true of a finding that stands, if a later step changes it back.
pub fn Comparison.relied_on_averaging(self) -> Bool { @after(:energy) != @earlier() }

// Returns the step from which the finding is the new one, or none if the earlier finding stands.
pub fn Comparison.changed_by(self) -> Step? {
  claim (result is none) == (@earlier() == @now())
  claim if result is some(step) {
    any from in 1..@outcomes.size {
      @outcomes[from].step == step
        and @outcomes[from - 1].finding != @now()
        and every i in from..@outcomes.size { @outcomes[i].finding == @now() }
    }
  }

  if @earlier() == @now() { return none }
  last_other = @outcomes.find_last_where(outcome => outcome.finding != @now())
    else panic("the earlier finding is another")
  @outcomes[last_other + 1].step
}
