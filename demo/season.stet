// Makes up a season's timbers and dates them, on all cores.

import parallel
import random
import ./dating { Date, Doubt }
import ./explanation { Explanation }
import ./growth { Class, Sample }

pub data Timber {
  number: Size,
  last_year: Size,
  missing_count: Size,
  dates: List<Date>,
  explanation: Explanation? = none,
  doubt: Doubt? = none,
}

pub type Problem = master_too_short | beyond_range

// Trees are grown one after another, since each one takes its turn with the generator.
type Season {
  rng: random.Rng,
  started: Size = 0,
  timbers: List<Timber> = [],
  problem: Problem? = none,
}

// More than there are cores, so that none has to wait for a sample.
const most_at_once = 64

// Returns the timbers in order, each with one to three dates. If `explains` is set, each one's
// first date is explained, and if there's a `margin`, that date gets a doubt. It fails with the
// problem of the earliest timber that has one.
pub fn date_timbers(
  take rng: random.Rng,
  master: [Class],
  ring_count: Size,
  timber_count: Size,
  explains: Bool = false,
  margin: Int? = none,
) -> List<Timber> fails Problem {
  require ring_count >= 1

  var season = parallel.work_through(
    Season { rng },
    at_once: most_at_once,
    next: (edit season) => season.grow(master, ring_count, timber_count),
    run: (take job) => date(job.0, job.1, master, explains, margin),
    finish: (edit season, take timber) => season.add(timber),
  )

  if season.problem is some(problem) { fail problem }
  season.timbers.sort_by(timber => timber.number)
  season.timbers
}

fn Season.grow(
  edit self,
  master: [Class],
  ring_count: Size,
  timber_count: Size,
) -> (Size, Sample)? {
  require ring_count >= 1

  if @started >= timber_count or @problem is not none { return none }
  sample = growth.make_sample(edit @rng, master, ring_count) catch _ {
    @problem = :master_too_short
    return none
  }

  @started += 1
  (@started, sample)
}

fn date(
  number: Size,
  sample: Sample,
  master: [Class],
  explains: Bool = false,
  margin: Int? = none,
) -> Timber {
  by_year = dating.likelihoods(master, sample.rings)
  dates = dating.rank(by_year, 3)
  doubt = if margin is some(years) and dates.first() is some(first) {
    dating.doubt_of(by_year, first.last_year, years)
  } else {
    none
  }

  explanation = if explains and dates.first() is some(first) {
    dating.explain(master, sample.rings, first.last_year)
  } else {
    none
  }

  Timber {
    number,
    last_year: sample.last_year,
    missing_count: sample.missing_count,
    dates,
    explanation,
    doubt,
  }
}

// No tree is grown after one that's too short, so a problem that's found here came before that one.
fn Season.add(edit self, take timber: Timber) {
  if timber.dates.is_empty() { @problem = :beyond_range } else { @timbers.push(timber) }
}
