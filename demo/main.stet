// Makes up a master chronology and some timbers, and dates each timber from its rings alone.

import cli
import random
import ./growth
import ./report
import ./season { Plan, Problem }

// This isn't a u32, since a refusal would then give that type's range, which starts at 0.
type Count = Int where 1 <= it <= 4_294_967_295
type Margin = Int where it >= 0

// Dates made-up timbers by matching their tree rings against a master chronology.
data Options {
  years: Count = 5000,    // the master chronology's length
  rings: Count = 1000,    // the rings in each timber
  samples: Count = 20,    // how many timbers to date
  seed: Int = 1,          // chooses the climate and the trees
  explain: Bool = false,  // says where each timber's missing rings lie
  margin: Margin?,        // adds the chance that a first date is out by more than this many years
}

Options is cli.Cli

fn main() -> u8 {
  options = cli.read<Options>("timber") catch e { return cli.report(e) }
  var rng = random.new(options.seed)
  master = growth.make_master(edit rng, options.years)
  timbers = season.date_timbers(rng, master, options.plan()) catch problem {
    Log.line(advice(problem, options))
    return 1
  }

  report.print(timbers, options.plan(), options.years)
  0
}

fn Options.plan(self) -> Plan {
  Plan { ring_count: @rings, timber_count: @samples, explains: @explain, margin: @margin }
}

fn advice(problem: Problem, options: Options) -> LogLine {
  Options { rings, years, .. } = options
  match problem {
    :master_too_short => "a tree didn't make {rings} rings in {years} years, so raise --years"
    :beyond_range => "the likelihood of {rings} rings is beyond the range, so lower --rings"
  }
}
