// Makes up a master chronology and some timbers, and dates each timber from its rings alone.

import cli
import lognum
import random
import unicode
import ./dating { Date }
import ./growth { Sample }

type Count = u32 where it >= 1

// Dates made-up timbers by matching their tree rings against a master chronology.
data Options {
  years: Count = 5000,  // the master chronology's length
  rings: Count = 1000,  // the rings in each timber
  samples: Count = 20,  // how many timbers to date
  seed: Int = 1,        // chooses the climate and the trees
}

Options is cli.Cli

fn main() -> u8 {
  options = cli.read<Options>("timber") catch e { return cli.report(e) }
  var rng = random.new(options.seed)
  master = growth.make_master(edit rng, options.years)

  var rows: List<List<Text>> = [
    ["timber", "missing", "true year", "likelihood", "first", "second", "third"],
  ]

  var exact_count = 0
  for number in 1..=options.samples {
    sample = growth.make_sample(edit rng, master, options.rings) catch _ {
      Log.line(
        "a tree didn't make {options.rings} rings in {options.years} years, so raise --years"
      )
      return 1
    }

    dates = dating.rank(dating.likelihoods(master, sample.rings), 3)
    best = dates.first() else {
      Log.line("the likelihood of {options.rings} rings is beyond the range, so lower --rings")
      return 1
    }

    if best.last_year == sample.last_year { exact_count += 1 }
    rows.push(row(number, sample, dates))
  }

  Console.print("Dating the last of {options.rings} rings, in years 1 to {options.years}\n")
  Console.print(unicode.format_table(rows, [:right, :right, :right]))
  Console.print("The true year came first for {exact_count} of {options.samples} timbers.")
  0
}

fn row(number: Int, sample: Sample, dates: [Date]) -> List<Text> {
  require not dates.is_empty()

  var cells: List<Text> = [
    "{number}",
    "{sample.missing_count}",
    "{sample.last_year + 1}",
    "{dates[0].likelihood}",
  ]

  for date in dates {
    cells.push("{date.last_year + 1} ({describe(date.probability)})")
  }

  cells
}

// Shows a percentage, or a power of ten for what would otherwise print as 0.00%.
fn describe(probability: lognum.LogNum) -> Text {
  if probability.to_f64() is some(share) and share >= 0.0001 {
    "{(100.0 * share).to_fixed(2)}%"
  } else {
    "1e{probability.log10().round()}"
  }
}
