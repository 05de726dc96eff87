// Rates each period of a visit, whole and by any windows, and gives the visit its new finding.

part penalty_proofs

import ./decibels { Decibels }
import ./findings { Criteria, Finding, Rating }
import ./mixed { Heard }
import ./periods { Period }
import ./tally { HeardPeriod, Tally }
import ./terms { PartTerms, Terms }
import ./windows { RatedWindow, Verdict }

pub data RatedPeriod {
  period: Period,
  heard: Heard,
  criteria: Criteria,
  whole_rating: Rating,
  by_windows: Verdict?,  // none if the rules give it no window
}

// Returns the rating that its finding goes by.
pub fn RatedPeriod.rating(self) -> Rating {
  claim result == if @by_windows is some(verdict) { verdict.rating } else { @whole_rating }

  @by_windows?.rating else @whole_rating
}

pub fn RatedPeriod.finding(self) -> Finding { @rating().finding(@criteria.limit) }

pub fn RatedPeriod.worst_window(self) -> RatedWindow? { (try @by_windows).worst }

// Returns the sound that its rating is of, which is its worst window's if it has one.
pub fn RatedPeriod.evidence(self) -> Heard { @worst_window()?.heard() else @heard }

// Returns what the whole period's unmixed seconds give by themselves, if they're clear of the
// background. It isn't the least rating, since nothing is taken off for the mixed seconds.
pub fn RatedPeriod.whole_unmixed_rating(self) -> Decibels? {
  @criteria.at_face_value(try @heard.unmixed).known_level()
}

pub data Assessment {
  periods: List<RatedPeriod>,  // the tally's, in the same order
  whole_finding: Finding,      // the finding that there'd be with no windows
  finding: Finding,
}

pub fn assess(tallied: Tally, terms: Terms) -> Assessment {
  claim result.periods.size == tallied.periods.size
  claim every at, one in tallied.periods {
    result.periods[at].is_rated_from(one, terms.during(one.period))
  }

  claim every rated in result.periods {
    PartTerms { criteria, window } = terms.during(rated.period)
    if window is none {
      (rated.finding() == :exceeds) == criteria.are_exceeded_by(rated.heard)
    }
  }

  claim (result.finding == :exceeds) == any rated in result.periods { rated.finding() == :exceeds }
  claim (result.finding == :within)
    == (result.periods.size > 0
      and tallied.excluded_periods.is_empty()
      and every rated in result.periods { rated.finding() == :within })

  claim if terms.day.window is none and terms.night.window is none {
    result.whole_finding == result.finding
  }

  // A period only exceeds, or is cleared, on evidence that's clear of its background.
  claim every rated in result.periods {
    rated.finding() == :inconclusive or rated.is_evidence_clear()
  }

  periods = tallied.periods.map(one => rate_period(one, terms.during(one.period)))
  whole_findings = periods.map(rated => rated.whole_rating.finding(rated.criteria.limit))
  whole_finding = overall_finding(whole_findings, tallied)
  finding = overall_finding(periods.map(rated => rated.finding()), tallied)
  Assessment { periods, whole_finding, finding }
}

fn rate_period(one: HeardPeriod, terms: PartTerms) -> RatedPeriod {
  claim result.is_rated_from(one, terms)
  claim result.finding() == :inconclusive or result.is_evidence_clear()

  PartTerms { criteria, window } = terms
  RatedPeriod {
    period: one.period,
    heard: one.heard,
    criteria,
    whole_rating: criteria.rating(one.heard),
    by_windows: window.map(rule => windows.rate(windows.seconds_of(one.pieces), rule, criteria)),
  }
}

// A period that was all excluded is inconclusive.
fn overall_finding(rated: [Finding], tallied: Tally) -> Finding {
  claim (result == :exceeds) == any finding in rated { finding == :exceeds }
  claim (result == :within)
    == (rated.size > 0
      and tallied.excluded_periods.is_empty()
      and every finding in rated { finding == :within })

  findings.overall(rated + tallied.excluded_periods.map(_ => Finding.inconclusive))
}

// It's rated from its own sound and its own pieces, and by windows just if its terms have one.
spec fn RatedPeriod.is_rated_from(self, one: HeardPeriod, terms: PartTerms) -> Bool {
  @period == one.period
    and identical(@heard, one.heard)
    and @criteria == terms.criteria
    and terms.criteria.gives(@whole_rating, one.heard)
    and if terms.window is some(rule) {
      windows.rate(windows.seconds_of(one.pieces), rule, terms.criteria) returns _
        and @by_windows == windows.rate(windows.seconds_of(one.pieces), rule, terms.criteria)
    } else {
      @by_windows is none
    }
}

// The sound that its finding rests on is clear of its background.
pub spec fn RatedPeriod.is_evidence_clear(self) -> Bool {
  if @by_windows is some(verdict) {
    verdict.worst is some(worst) and @criteria.is_clear(worst.heard().all)
  } else {
    @criteria.is_clear(@heard.all)
  }
}
