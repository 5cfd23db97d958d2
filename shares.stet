// Where the ways to an ending skip and begin, by the forward-backward algorithm.

part of lognum

// For each place from 0 to the ending, the share of the ending's likelihood that comes from ways
// that skip that place, and from ways that begin there.
pub data Shares { skips: List<LogNum>, beginnings: List<LogNum> }

pub type NoShares = impossible | untrusted

NoShares is Shown {
  fn text(self) -> Text {
    match self {
      :impossible => "no way to this ending is possible"
      :untrusted => "this ending's likelihood can't be trusted"
    }
  }
}

// Takes the arguments of a `slide`, and returns the shares of the ways in which the pattern's last
// item matches at `ending`. A share is at most one, and is zero just when no possible way has that
// skip or that beginning. It's within 2 steps, plus 1e-9, for each symbol up to and including the
// ending.
//
// A possible ending is `untrusted` if `slide`'s answer for it is below `least_trusted` for the
// track up to and including the ending, or if there's no such limit. So is one whose shares of
// beginnings would add up to less than 0.99 or more than 1.01, give or take 0.001. Passing that
// test doesn't narrow a share's stated error.
pub fn shares(
  track: [u8],
  pattern: [u8],
  matched: [List<LogNum>],
  skipped: [LogNum],
  ending: Int,
) -> Shares fails NoShares {
  require pattern.size >= 1, has_skips(track, skipped), has_matches(pattern, matched, skipped.size)
  require 0 <= ending < track.size
  spec matching = Matching { track, pattern, matched, skipped }
  spec lift = matching.up_to(ending).lift()
  claim if matching.ending(ending) == zero {
    fails :impossible
  } else if lift >= max_steps
      or matching.ending(ending).log() < lift + trust_margin - max_steps
      or not is_about_one(paired_sum(matching.beginning_shares(ending))) {
    fails :untrusted
  } else {
    succeeds and matching.has_shares(ending, result)
  }

  // Symbols after the ending make no difference, so nothing below is given them.
  so_far = track[..ending + 1]
  proof shares_are_unchanged(matching, ending)

  likelihood = slide(so_far, pattern, matched, skipped)[ending]
  if likelihood.is_zero() { fail :impossible }
  proof zeros_stay_zero(matching, ending, pattern.size - 1)

  if least_trusted(so_far, pattern, matched, skipped) is some(least) and likelihood >= least {
    found = Trellis(so_far, pattern, matched, skipped).shares()
    prove found.beginnings == matching.beginning_shares(ending)
    if is_about_one(sum(found.beginnings)) { return found }
  }

  fail :untrusted
}

// How many whole steps 0.99 is under one, and 1.01 is over it.
internal const most_steps_under_one = 950
internal const most_steps_over_one = 940

// Every way begins somewhere, so any other total of beginnings shows that roundings have piled up.
internal fn is_about_one(total: LogNum) -> Bool {
  from_steps(-most_steps_under_one) <= total <= from_steps(most_steps_over_one)
}

fn Trellis.shares(self) -> Shares {
  spec matching = @matching()
  proved require matching.total(@ending) is not none
  claim matching.has_shares(@ending, result)

  // The last column gives the ending's likelihood, and is put back for the walk to begin with.
  var kept = first_kept<Wide>()
  last = @pop_column(edit kept, @ending)
  total = wide_mul(last.states[0], @matches(@ending)[0])
  kept.push(last)

  size = @ending + 1
  var skips = List.filled(size, zero), beginnings = List.filled(size, zero)
  var ahead = Ahead(@pattern.size), terms = List.filled(@pattern.size, zero)
  for at in reverse 0..size {
    // `ahead` and the shares are right from `at` on.
    invariant @has_ahead(ahead, at)
    invariant every i in at..size {
      skips[i] == matching.skip_share(@ending, i, total)
        and beginnings[i] == matching.beginning_share(@ending, i, total)
    }

    behind = @pop_column(edit kept, at)
    skips[at] = @skip_share(behind, ahead, total, edit terms)
    beginnings[at] = @beginning_share(at, ahead, total)
    @step_back(edit ahead, at)
  }

  Shares { skips, beginnings }
}

// Adds up the ways that skip a column's symbol, in `terms`, which is only for scratch.
inline fn Trellis.skip_share(
  self,
  behind: Column<Wide>,
  ahead: Ahead,
  total: Wide,
  edit terms: [LogNum],
) -> LogNum {
  require behind.at <= @ending
  proved require @has_column(behind), @has_ahead(ahead, behind.at + 1)
  claim result == @matching().skip_share(@ending, behind.at, total)

  (first, end, skip) = (@first(behind.at), @end(behind.at), @skip(behind.at))
  narrow_each(edit terms[first..end], behind.states, ahead.states[first..end], skip, total)
  prove terms[first..end] == @matching().skip_terms(@ending, behind.at, total)

  // Rounding can take a share a little over one.
  min(sum(terms[first..end]), one)
}

inline fn Trellis.beginning_share(self, at: Size, ahead: Ahead, total: Wide) -> LogNum {
  proved require at <= @ending, @has_ahead(ahead, at + 1)
  claim result == @matching().beginning_share(@ending, at, total)

  if @first(at) > 0 { return zero }
  min(narrowed(wide_one, ahead.states[1], @matches(at)[0], total), one)
}

// states[used] is the likelihood of going on from one place to the ending, if that many items are
// used up before it. `spare` is where the next ones are worked out.
type Ahead { states: List<Wide>, spare: List<Wide> }

// Starts just past the ending, where every item has to be used up.
fn Ahead.new(item_count: Size) -> Ahead {
  spare = List<Wide>.filled(item_count + 1, wide_zero)
  var states = copy spare
  states[item_count] = wide_one
  Ahead { states, spare }
}

// Takes `ahead` from after the symbol at `at` to before it.
inline fn Trellis.step_back(self, edit ahead: Ahead, at: Size) {
  proved require at <= @ending, @has_ahead(ahead, at + 1)
  claim @has_ahead(ahead, at)

  (first, end, after) = (@first(at), @end(at), ahead.states[..])
  edit before = ahead.spare[first..end]
  either_each(edit before, after[first + 1..end + 1], @matches(at), after[first..end], @skip(at))
  swap(edit ahead.states, edit ahead.spare)

  // Nothing is skipped before the first match, or after the last.
  (ahead.states[0], ahead.states[@pattern.size]) = (wide_zero, wide_zero)
}

// A step leaves out the states that can't reach the ending, so those have to be zero in `spare`.
spec fn Trellis.has_ahead(self, ahead: Ahead, at: Int) -> Bool {
  spec count = @pattern.size
  ahead.states.size == count + 1
    and ahead.spare.size == count + 1
    and at <= @ending + 1
    and (every used in 0..at + count - @ending - 1 { ahead.spare[used] == wide_zero })
    and every used in 0..=min(at, count) {
      wide_log(ahead.states[used]) == @matching().ahead(@ending, at, used)
    }
}

Wide is State {
  fn start() -> Wide { wide_one }

  fn after_match(self, chance: LogNum) -> Wide { wide_mul(self, chance) }

  fn join_each(edit out: [Wide], before: [Wide], matches: [LogNum], here: [Wide], skip: LogNum) {
    either_each(edit out, before, matches, here, skip)
  }

  spec fn has_headroom(self) -> Bool { true }

  spec fn is_right(self, matching: Matching, at: Int, used: Int) -> Bool {
    wide_log(self) == matching.behind(at, used)
  }
}

proof fn zeros_stay_zero(matching: Matching, at: Int, used: Int) {
  decreases at
  claim if matching.behind(at, used) is none { matching.state(at, used) == zero }

  if at > 0 and used > 0 {
    zeros_stay_zero(matching, at - 1, used - 1)
    zeros_stay_zero(matching, at - 1, used)
  }
}
