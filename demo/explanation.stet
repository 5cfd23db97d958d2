// Says where a dated timber's missing rings lie.

import lognum { LogNum, Shares, Way }

// `index` is a year's place in the master. `share` is of the date's likelihood.
pub data Year { index: Size, share: LogNum }

// `first` and `missing` are the likeliest way's. `others` may be missing instead, or as well.
pub data Explanation { first: Year, last: Size, missing: List<Year>, others: List<Year> }

const least_worth_listing = 0.1

pub fn Explanation.new(way: Way, shares: Shares) -> Explanation {
  var missing = List<Year>(), others = List<Year>()
  for index, share in shares.skips {
    if way.skips.get(missing.size) == index {
      missing.push(Year { index, share })
    } else if fraction(share) >= least_worth_listing {
      others.push(Year { index, share })
    }
  }

  first = Year { index: way.beginning, share: shares.beginnings[way.beginning] }
  Explanation { first, last: shares.skips.size - 1, missing, others }
}

pub fn Explanation.lines(self, timber: Size) -> List<Text> {
  var lines: List<Text> = ["Timber {timber} grew from {@first} to {@last + 1}."]
  for earlier, year in @missing {
    lines.push("  missing {year}, after ring {year.index - @first.index - earlier}")
  }

  if not @others.is_empty() {
    lines.push("  also possible: {@others.map(year => "{year}").join(", ")}")
  }

  lines
}

Year is Shown {
  fn text(self) -> Text { "{@index + 1} ({(100.0 * fraction(@share)).round()}%)" }
}

// A share that's too small for a float gives 0.
fn fraction(share: LogNum) -> F64 { share.log2().exp2() }
