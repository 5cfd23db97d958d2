// Dates a sample by sliding it along a master chronology.

import lognum { LogNum }
import ./growth { Class }

// `probability` is this year's share of all the years' likelihoods.
pub data Date { last_year: Size, likelihood: LogNum, probability: LogNum }

// The model's chances, by climate and then by width.
const ring_chances: List<List<LogNum>> = for_each_class(climate => {
  for_each_class(width => stored(growth.ring_chance(climate, width)))
})

const missing_chances: List<LogNum> =
  for_each_class(climate => stored(growth.missing_chance(climate)))

fn for_each_class<T: Owned>(make: fn(Class) -> T) -> List<T> {
  List.filled_by(growth.class_count, i => make(u8(i)))
}

// Returns, for each year of the master, the chance that a tree makes a ring in that year and that
// its rings up to there are the sample's. That's a sum over every way that rings could be missing,
// with no limit on how many. The whole sample has to lie within the master.
//
// This is the forward algorithm. It takes two products and a sum for each year and ring.
pub fn likelihoods(master: [Class], rings: [Class]) -> List<LogNum> {
  require rings.size >= 1

  lognum.slide(master, rings, ring_chances, missing_chances)
}

fn stored(chance: F64) -> LogNum {
  lognum.from_f64(chance) catch e { panic("the model gave a bad chance: {e}") }
}

// Each product that saturates adds at most `smallest` to a likelihood. No run has 2^64 of those, so
// above this, which is 2^128 times `smallest`, they make no difference.
const least_reliable: LogNum = lognum.from_steps(128 * lognum.steps_per_doubling - lognum.max_steps)

// Returns up to `count` dates, likeliest first, and the earlier first if two tie. It leaves out a
// year that's impossible, or whose likelihood is so faint that saturation may have raised it.
pub fn rank(by_year: [LogNum], count: Size) -> List<Date> {
  total = lognum.sum(by_year)
  var dates = List<Date>()
  for last_year, likelihood in by_year {
    if likelihood < least_reliable { continue }
    if dates.size == count and not (dates.last() is some(last) and last.likelihood < likelihood) {
      continue
    }

    probability = likelihood.div(total) catch _ { panic("the total includes this likelihood") }
    at = dates.partition_point(date => date.likelihood >= likelihood)
    dates.insert(at, Date { last_year, likelihood, probability })
    dates.truncate(count)
  }

  dates
}
