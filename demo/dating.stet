// Dates a sample by sliding it along a master chronology.

import lognum { LogNum }
import ./growth { Class }

// `probability` is this year's share of all the years' likelihoods.
pub data Date { last_year: Size, likelihood: LogNum, probability: LogNum }

// Returns, for each year of the master, the chance that a tree makes a ring in that year and that
// its rings up to there are the sample's. That's a sum over every way that rings could be missing,
// with no limit on how many. The whole sample has to lie within the master.
//
// This is the forward algorithm. It takes two products and a sum for each year and ring.
pub fn likelihoods(master: [Class], rings: [Class]) -> List<LogNum> {
  require rings.size >= 1

  // Laying each climate's chances out in the sample's order makes a year's work two slice calls.
  count = rings.size
  ring_chances = List.filled_by(growth.class_count, climate => {
    rings.map(width => stored(growth.ring_chance(climate, width)))
  })

  // matched[i] is the chance that the tree's latest i rings are the sample's first i. A sample can
  // start in any year, so matched[0] is always one.
  var matched = List.filled(count + 1, lognum.zero)
  matched[0] = lognum.one
  var next = copy matched, by_year = List<LogNum>()

  for climate in master {
    // Either the tree made the sample's next ring this year,
    lognum.mul_each(edit next[1..], matched[..count], ring_chances[climate])
    by_year.push(next[count])

    // or it made none.
    missing = stored(growth.missing_chance(climate))
    lognum.add_scaled(edit next[1..count], matched[1..count], missing)
    swap(edit matched, edit next)
  }

  by_year
}

fn stored(chance: F64) -> LogNum {
  lognum.from_f64(chance) catch e { panic("the model gave a bad chance: {e}") }
}

// Each product that saturates adds at most `smallest` to a likelihood. No run has 2^64 of those, so
// above this, which is 2^128 times `smallest`, they make no difference.
const least_reliable: LogNum = lognum.from_steps(128 * lognum.steps_per_doubling - lognum.max_steps)

// Returns up to `count` dates, likeliest first, and the earlier first if two tie. It leaves out a
// year that's impossible, or whose likelihood is so faint that saturation may have raised it.
pub fn rank(by_year: [LogNum], count: Size) -> List<Date> {
  total = lognum.sum(by_year)
  var dates = List<Date>()
  for last_year, likelihood in by_year {
    if likelihood < least_reliable { continue }
    probability = likelihood.div(total) catch _ { panic("the total includes this likelihood") }
    dates.push(Date { last_year, likelihood, probability })
  }

  dates.sort_with((a, b) => a.likelihood > b.likelihood)
  dates.truncate(count)
  dates
}
