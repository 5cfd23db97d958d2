// Makes up a master chronology and some timbers, and dates each timber from its rings alone.

import cli
import lognum
import random
import unicode
import ./dating { Doubt }
import ./growth
import ./season { Plan, Timber }

// This isn't a u32, since a refusal would then give that type's range, which starts at 0.
type Count = Int where 1 <= it <= 4_294_967_295
type Margin = Int where it >= 0

// Dates made-up timbers by matching their tree rings against a master chronology.
data Options {
  years: Count = 5000,    // the master chronology's length
  rings: Count = 1000,    // the rings in each timber
  samples: Count = 20,    // how many timbers to date
  seed: Int = 1,          // chooses the climate and the trees
  explain: Bool = false,  // says where each timber's missing rings lie
  margin: Margin?,        // adds the chance that a first date is out by more than this many years
}

Options is cli.Cli

fn main() -> u8 {
  options = cli.read<Options>("timber") catch e { return cli.report(e) }
  var rng = random.new(options.seed)
  master = growth.make_master(edit rng, options.years)
  plan = Plan {
    ring_count: options.rings,
    timber_count: options.samples,
    explains: options.explain,
    margin: options.margin,
  }

  timbers = season.date_timbers(rng, master, plan) catch problem {
    match problem {
      :master_too_short => Log.line(
        "a tree didn't make {options.rings} rings in {options.years} years, so raise --years"
      )
      :beyond_range =>
        Log.line("the likelihood of {options.rings} rings is beyond the range, so lower --rings")
    }

    return 1
  }

  var headings: List<Text> = ["timber", "missing", "true year", "likelihood"]
  if options.margin is not none { headings.push("doubt") }
  headings.append(["first", "second", "third"])
  var rows: List<List<Text>> = [headings]

  exact_count = timbers.count(timber => timber.dates[0].last_year == timber.last_year)
  var explained = List<Text>()
  for timber in take timbers {
    rows.push(row(timber))
    if timber.explanation is some(found) { explained.append(found.lines(timber.number)) }
  }

  Console.print("Dating the last of {options.rings} rings, in years 1 to {options.years}\n")
  Console.print(unicode.format_table(rows, [:right, :right, :right]))
  Console.print("The true year came first for {exact_count} of {options.samples} timbers.")
  if options.explain { Console.print("\n{explained.join("\n")}") }
  0
}

fn row(timber: Timber) -> List<Text> {
  require not timber.dates.is_empty()

  var cells: List<Text> = [
    "{timber.number}",
    "{timber.missing_count}",
    "{timber.last_year + 1}",
    "{timber.dates[0].likelihood}",
  ]

  if timber.doubt is some(doubt) { cells.push(describe_doubt(doubt)) }
  for date in timber.dates {
    cells.push("{date.last_year + 1} ({describe(date.probability)})")
  }

  cells
}

// A bound is rounded up, so that it's still a bound.
fn describe_doubt(doubt: Doubt) -> Text {
  match doubt {
    :about(value) => describe(value)
    :below(bound) => "<1e{bound.log10().ceil()}"
  }
}

// Shows a percentage, or a power of ten for what would otherwise print as 0.00%. Zero is 0.
fn describe(probability: lognum.LogNum) -> Text {
  if probability.is_zero() { return "0" }
  if probability.to_f64() is some(share) and share >= 0.0001 {
    "{(100.0 * share).to_fixed(2)}%"
  } else {
    "1e{probability.log10().round()}"
  }
}
