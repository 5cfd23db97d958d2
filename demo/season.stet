// Makes up a season's timbers and dates them, on all cores.

import parallel
import random
import ./dating { Date, Doubt }
import ./explanation { Explanation }
import ./growth { Class, Sample }

// What to grow, and what to find out about each timber's first date.
pub data Plan {
  ring_count: Size where it >= 1,
  timber_count: Size,
  explains: Bool = false,  // whether to say where its missing rings lie
  margin: Int? = none,     // the margin for its doubt, if it's to have one
}

pub data Timber {
  number: Size,
  last_year: Size,
  missing_count: Size,
  dates: List<Date>,
  explanation: Explanation? = none,
  doubt: Doubt? = none,
}

pub type Problem = master_too_short | beyond_range

// Trees are grown one after another, since each one takes its turn with the generator.
type Season {
  rng: random.Rng,
  started: Size = 0,
  timbers: List<Timber> = [],
  problem: Problem? = none,
}

// More than there are cores, so that none has to wait for a sample.
const most_at_once = 64

// Returns the timbers in order, each with one to three dates. It fails with the problem of the
// earliest timber that has one.
pub fn date_timbers(take rng: random.Rng, master: [Class], plan: Plan) -> List<Timber>
    fails Problem {
  var season = parallel.work_through(
    Season { rng },
    at_once: most_at_once,
    next: (edit season) => season.grow(master, plan),
    run: (take job) => date(job.0, job.1, master, plan),
    finish: (edit season, take timber) => season.add(timber),
  )

  if season.problem is some(problem) { fail problem }
  season.timbers.sort_by(timber => timber.number)
  season.timbers
}

fn Season.grow(edit self, master: [Class], plan: Plan) -> (Size, Sample)? {
  if @started >= plan.timber_count or @problem is not none { return none }
  sample = growth.make_sample(edit @rng, master, plan.ring_count) catch _ {
    @problem = :master_too_short
    return none
  }

  @started += 1
  (@started, sample)
}

fn date(number: Size, sample: Sample, master: [Class], plan: Plan) -> Timber {
  Sample { rings, last_year, missing_count } = sample
  by_year = dating.likelihoods(master, rings)
  var timber = Timber { number, last_year, missing_count, dates: dating.rank(by_year, 3) }

  first = timber.dates.first()?.last_year else return timber
  if plan.margin is some(margin) { timber.doubt = dating.doubt_of(by_year, first, margin) }
  if plan.explains { timber.explanation = dating.explain(master, rings, first) }
  timber
}

// No tree is grown after one that's too short, so a problem that's found here came before that one.
fn Season.add(edit self, take timber: Timber) {
  if timber.dates.is_empty() { @problem = :beyond_range } else { @timbers.push(timber) }
}
