// Dates a sample by sliding it along a master chronology.

import lognum { LogNum }
import ./explanation { Explanation }
import ./growth { Class }

// `probability` is this year's share of all the years' likelihoods.
pub data Date { last_year: Size, likelihood: LogNum, probability: LogNum }

// The chance that a date is out by more than a margin, or a bound on it if that's all that's known.
pub type Doubt = about(LogNum) | below(LogNum)

// The model's chances, by climate and then by width.
const ring_chances: List<List<LogNum>> = for_each_class(climate => {
  for_each_class(width => stored(growth.ring_chance(climate, width)))
})

const missing_chances: List<LogNum> =
  for_each_class(climate => stored(growth.missing_chance(climate)))

// Below this, saturation may have raised a likelihood by any amount. The model's chances never add
// up to one, so for any master and sample `lognum.least_trusted` gives this, 2^40 times `smallest`.
const least_trusted: LogNum = lognum.from_steps(40 * lognum.steps_per_doubling - lognum.max_steps)

// A year is only offered as a date from here up. It's 2^128 times `smallest`, and so well above
// `least_trusted`.
const ranking_floor: LogNum = lognum.from_steps(128 * lognum.steps_per_doubling - lognum.max_steps)

// A doubt is only a bound if untrusted years give more than this share of it.
const most_untrusted_share = 0.01

// At that share, the trusted years give this many times as much as the untrusted.
const trusted_per_untrusted: LogNum = stored((1.0 - most_untrusted_share) / most_untrusted_share)

fn for_each_class<T: Owned>(make: fn(Class) -> T) -> List<T> {
  List.filled_by(growth.class_count, i => make(u8(i)))
}

// Returns, for each year of the master, the chance that a tree makes a ring in that year and that
// its rings up to there are the sample's. That's a sum over every way that rings could be missing,
// with no limit on how many. The whole sample has to lie within the master.
//
// This is the forward algorithm. It takes two products and a sum for each year and ring.
pub fn likelihoods(master: [Class], rings: [Class]) -> List<LogNum> {
  require rings.size >= 1
  spec matching = lognum.Matching {
    track: master,
    pattern: rings,
    matched: ring_chances,
    skipped: missing_chances,
  }

  claim matching.is_answer(result)

  lognum.slide(master, rings, ring_chances, missing_chances)
}

// Says where the rings are missing, for a date that `rank` gave.
pub fn explain(master: [Class], rings: [Class], last_year: Size) -> Explanation {
  way = lognum.likeliest_way(master, rings, ring_chances, missing_chances, last_year)
    else panic("a ranked date is possible")

  // Being ranked makes a date possible and trusted. Its shares could still be refused if their
  // beginnings were 0.01 from adding up to one, but the longest timbers that can be ranked measure
  // within 0.0006. That isn't proved.
  shares = lognum.shares(master, rings, ring_chances, missing_chances, last_year) catch _ {
    panic("a ranked date is possible and trusted, and its beginnings add up to about one")
  }

  Explanation(way, shares)
}

// Returns the doubt of a date that `rank` gave, which is only a bound if too much of it is
// untrusted.
pub fn doubt_of(by_year: [LogNum], last_year: Size, margin: Int) -> Doubt {
  doubt = lognum.doubt(by_year, last_year, margin) else panic("a ranked date is possible")

  // Only a timber of thousands of rings has to pay for more sums.
  if not by_year.any(likelihood => lognum.zero < likelihood < least_trusted) {
    return :about(doubt)
  }

  var trusted = List<LogNum>(), untrusted = List<LogNum>()
  for year, likelihood in by_year {
    if (year - last_year).abs() <= margin { continue }
    if likelihood < least_trusted { untrusted.push(likelihood) } else { trusted.push(likelihood) }
  }

  is_bound = lognum.sum(untrusted).mul(trusted_per_untrusted) > lognum.sum(trusted)
  if is_bound { :below(doubt) } else { :about(doubt) }
}

fn stored(chance: F64) -> LogNum {
  lognum.from_f64(chance) catch e { panic("the model gave a bad chance: {e}") }
}

// Returns up to `count` dates, likeliest first, and the earlier first if two tie. It leaves out a
// year that's impossible, or whose likelihood is below `ranking_floor`.
pub fn rank(by_year: [LogNum], count: Size) -> List<Date> {
  claim result.size == min(count, by_year.count(likelihood => likelihood >= ranking_floor))
  claim every date in result { is_from(date, by_year) }
  claim every date in result { lognum.zero < date.probability <= lognum.one }
  claim is_in_order(result)
  claim every year in 0..by_year.size { has_its_due(result, count, year, by_year[year]) }

  total = lognum.sum(by_year)
  var dates = List<Date>()
  for last_year, likelihood in by_year {
    invariant every date in dates { date.last_year < last_year and is_from(date, by_year) }
    invariant is_in_order(dates)
    invariant every year in 0..last_year { has_its_due(dates, count, year, by_year[year]) }

    if likelihood < ranking_floor { continue }
    if dates.size == count and not (dates.last() is some(last) and last.likelihood < likelihood) {
      continue
    }

    probability = likelihood.div(total) catch _ { panic("the total includes this likelihood") }
    at = dates.partition_point(date => date.likelihood >= likelihood)
    dates.insert(at, Date { last_year, likelihood, probability })
    dates.truncate(count)
  }

  dates
}

// Whether a date has its own year's likelihood, which is high enough to rank, and that year's
// share of the sum.
spec fn is_from(date: Date, by_year: [LogNum]) -> Bool {
  by_year.get(date.last_year) == date.likelihood
    and date.likelihood >= ranking_floor
    and date.likelihood.div(lognum.paired_sum(by_year)) returns share
    and date.probability == share
}

spec fn Date.outranks(self, year: Int, likelihood: LogNum) -> Bool {
  @likelihood > likelihood or (@likelihood == likelihood and @last_year < year)
}

spec fn is_in_order(dates: [Date]) -> Bool {
  every j in 0..dates.size {
    every i in 0..j { dates[i].outranks(dates[j].last_year, dates[j].likelihood) }
  }
}

// A year that's high enough is only left out of a full list, in which every date outranks it.
spec fn has_its_due(dates: [Date], count: Int, year: Int, likelihood: LogNum) -> Bool {
  likelihood < ranking_floor
    or (any i in 0..dates.size { dates[i].last_year == year })
    or (dates.size == count and every i in 0..count { dates[i].outranks(year, likelihood) })
}
