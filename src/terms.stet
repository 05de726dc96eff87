// What one visit's days and nights are judged by. It comes partly from the rules, and partly from
// the visit.

import ./decibels { Level }
import ./findings { Criteria }
import ./legacy { Correction }
import ./periods { Part, Period }
import ./rules { Rules, limit_in, window_in }
import ./visits { Visit }
import ./windows { WindowRule }

pub data Terms { day: PartTerms, night: PartTerms }

pub data PartTerms { criteria: Criteria, window: WindowRule? }

pub fn Terms.new(visit: Visit, correction: Correction, rules: Rules) -> Terms {
  claim every period: Period {
    result.during(period) is PartTerms { criteria, window }
      and criteria.limit == limit_in(period, rules)
      and criteria.background == background_in(period, visit).map(level => level + correction)
      and criteria.min_margin == rules.min_margin
      and criteria.penalty == visit.penalty
      and window == window_in(period, rules)
  }

  Terms {
    day: PartTerms(:day, visit, correction, rules),
    night: PartTerms(:night, visit, correction, rules),
  }
}

fn PartTerms.new(part: Part, visit: Visit, correction: Correction, rules: Rules) -> PartTerms {
  criteria = Criteria {
    limit: rules.limit(part),
    background: visit.background.during(part).map(level => level + correction),
    min_margin: rules.min_margin,
    penalty: visit.penalty,
  }

  PartTerms { criteria, window: rules.window(part) }
}

pub fn Terms.during(self, period: Period) -> PartTerms {
  match period.part {
    :day => @day
    :night => @night
  }
}

pub fn Terms.without_penalty(self) -> Terms {
  var terms = self
  terms.day.criteria.penalty = 0
  terms.night.criteria.penalty = 0
  terms
}

spec fn background_in(period: Period, visit: Visit) -> Level? {
  if period.part == :day { visit.background.day } else { visit.background.night }
}
