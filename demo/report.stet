// Lays out a season's dates.

import lognum { LogNum }
import unicode
import ./dating { Date, Doubt }
import ./season { Plan, Timber }

table Column | heading: Str {
  number     | "timber"
  missing    | "missing"
  true_year  | "true year"
  likelihood | "likelihood"
  doubt      | "doubt"
  first      | "first"
  second     | "second"
  third      | "third"
}

// Prints the timbers that were dated by this plan, against a master of this many years.
pub fn print(take timbers: List<Timber>, plan: Plan, years: Size) {
  columns = Column.all.filter(column => column != :doubt or plan.margin is not none)
  exact_count = timbers.count(timber => timber.dates[0].last_year == timber.last_year)
  var rows: List<List<Text>> = [columns.map(column => Text(column.heading))]
  var explained = List<Text>()
  for timber in take timbers {
    rows.push(columns.filter_map(column => cell(timber, column)))
    if timber.explanation is some(found) { explained.append(found.lines(timber.number)) }
  }

  Console.print("Dating the last of {plan.ring_count} rings, in years 1 to {years}\n")
  Console.print(unicode.format_table(rows, [:right, :right, :right]))
  Console.print("The true year came first for {exact_count} of {plan.timber_count} timbers.")
  if plan.explains { Console.print("\n{explained.join("\n")}") }
}

// Returns none past a timber's last date, where its row stops.
fn cell(timber: Timber, column: Column) -> Text? {
  match column {
    :number => "{timber.number}"
    :missing => "{timber.missing_count}"
    :true_year => "{timber.last_year + 1}"
    :likelihood => "{timber.dates[0].likelihood}"
    :doubt => describe_doubt(timber.doubt else panic("a margin gives every timber a doubt"))
    :first => describe_date(timber.dates[0])
    :second => describe_date(try timber.dates.get(1))
    :third => describe_date(try timber.dates.get(2))
  }
}

fn describe_date(date: Date) -> Text { "{date.last_year + 1} ({describe(date.probability)})" }

// A bound is rounded up, so that it's still a bound.
fn describe_doubt(doubt: Doubt) -> Text {
  match doubt {
    :about(value) => describe(value)
    :below(bound) => "<1e{bound.log10().ceil()}"
  }
}

// Shows a percentage, or a power of ten for what would otherwise print as 0.00%. Zero is 0.
fn describe(probability: LogNum) -> Text {
  if probability.is_zero() { return "0" }
  if probability.to_f64() is some(share) and share >= 0.0001 {
    "{(100.0 * share).to_fixed(2)}%"
  } else {
    "1e{probability.log10().round()}"
  }
}
