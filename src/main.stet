// noise-levels --rules RULES [--summary] [--top N] VISITS
import cli
import io
import system
import ./comparison
import ./report { ComparedVisit }
import ./rules { Rules }
import ./visits { Visit }
import ./legacy

// Rates noise complaint visits by their sound energy, and compares each finding with the one from
// the city's older average of decibels.
data Options {
  rules: cli.File,   // a JSON file with the day and night limits, and the background rule
  visits: cli.File,  // a JSON file that lists the visits
  summary: Bool,     // print only a line for each visit, and the totals
  top: Size = 3,     // list this many spells for each period
}

Options is cli.Cli {
  rules as "--rules RULES", visits as "VISITS", top as "--top N"
}

data Failure { exit_code: u8, message: Text }

fn invalid(file: cli.File, reason: Str) -> Failure {
  Failure { exit_code: 1, message: "{file}: {reason}" }
}

fn read(file: cli.File) -> List<u8> {
  io.read(file.path()) catch e { fail Failure { exit_code: 2, message: "{e.unquoted()}" } }
}

fn print(text: Str) {
  io.write_stdout(text) catch e {
    fail Failure { exit_code: 3, message: "the report is incomplete: {e}" }
  }
}

fn run(options: Options) {
  // The summary has every visit that was read, in order, each compared under the user's rules.
  claim before report.summary(listed) {
    last visits.parse returned all and identical(listed.map(one => one.visit), all)
  }

  claim before report.summary(listed) {
    every one in listed {
      any comparison.compare(visit, _) returned outcome {
        identical(one.visit, visit) and identical(one.comparison, outcome)
      }
    }
  }

  claim before comparison.compare(_, used) {
    last rules.parse returned given and identical(used, given)
  }

  rules_source = read(options.rules)
  visits_source = read(options.visits)
  city_rules = rules.parse(rules_source) catch e { fail invalid(options.rules, "{e}") }
  all_visits = visits.parse(visits_source) catch e { fail invalid(options.visits, "{e}") }

  var compared = List<ComparedVisit>()
  for visit in take all_visits {
    result = comparison.compare(visit, city_rules) catch legacy.BadCalibration(_) {
      fail invalid(
        options.visits,
        "visit {visit.id} has a check that's more than 2 dB from its calibrator",
      )
    }

    compared.push(ComparedVisit { visit, comparison: result })
  }

  print(report.summary(compared))
  if options.summary { return }
  for one in compared {
    print("\n{report.details(one, city_rules.schedule, options.top)}")
  }
}

fn main() -> u8 {
  options = cli.read<Options>("noise-levels") catch e { return cli.report(e) }
  run(options) catch failure {
    return io.report(failure.exit_code, "noise-levels: {system.unquoted_line(failure.message)}")
  }

  0
}
