// Laws about the package, stated as a user would see them. This file is only here for its proofs.
import ./exact { doubling, shifted, worth }
import ./lognum { LogNum, Matching, NoShares, Shares, Steps, Way, largest, one, zero }
import ./proofs/add_error
import ./proofs/best_way
import ./proofs/ceiling
import ./proofs/doubt_error
import ./proofs/float_error
import ./proofs/near_one
import ./proofs/share_error
import ./proofs/slide_error
import ./proofs/sum_error
import ./proofs/ways
import ./proofs/weights
import ./quick_log

pub proof fn numbers_compare_as_their_logarithms(a: LogNum, b: LogNum) {
  claim zero <= a
  claim if a.steps() is some(x) and b.steps() is some(y) {
    (a < b) == (x < y) and (a == b) == (x == y)
  }
}

pub proof fn only_zero_makes_a_product_zero(a: LogNum, b: LogNum) {
  claim (a.mul(b) == zero) == (a == zero or b == zero)
}

// If a product wrapped round, more evidence against something could make it look likelier.
pub proof fn products_never_wrap(a: LogNum, b: LogNum, factor: LogNum) {
  claim if factor <= one { a.mul(factor) <= a }
  claim if factor >= one { a.mul(factor) >= a }
  claim if a <= b { a.mul(factor) <= b.mul(factor) }
}

pub proof fn factors_can_be_swapped(a: LogNum, b: LogNum) { claim a.mul(b) == b.mul(a) }

pub fn dividing_undoes_multiplying(a: LogNum, b: LogNum) -> Bool {
  require b != zero, not a.mul(b).is_saturated()
  claim succeeds and result

  a.mul(b).div(b) == a
}

pub proof fn zero_adds_nothing(a: LogNum) { claim a.add(zero) == a and zero.add(a) == a }

pub proof fn terms_can_be_swapped(a: LogNum, b: LogNum) { claim a.add(b) == b.add(a) }

pub proof fn a_sum_is_between_its_larger_term_and_double_that(a: LogNum, b: LogNum) {
  claim max(a, b) <= a.add(b) <= max(a, b).mul(lognum.from_steps(65_536))
}

pub proof fn a_far_smaller_term_adds_nothing(a: LogNum, b: LogNum) {
  claim if a.steps() is some(x) and b.steps() is some(y) and x - y >= 18 * 65_536 { a.add(b) == a }
}

// The exact arithmetic in the laws below has the right base, to a part in a million million.
pub proof fn a_doubling_doubles_a_worth(steps: Steps) {
  spec (once, twice) = (worth(8 * steps), worth(8 * steps + doubling))
  claim (twice - 2 * once).abs() * 1_000_000_000_000 <= twice

  add_error.doubling_makes_two(8 * steps)
}

// The exact sum is within five eighths of a step of the answer, unless that has saturated.
pub proof fn a_sum_of_two_is_within_its_error(a: LogNum, b: LogNum) {
  spec total = shifted(a, 0) + shifted(b, 0)
  claim shifted(a.add(b), -5) <= total
  claim a.add(b) == largest or total <= shifted(a.add(b), 5)

  add_error.adding(a, b, 0)
}

// The exact sum is within `sum_error_steps` of the answer, unless that has saturated.
pub proof fn a_sum_of_any_size_is_within_its_error(terms: [LogNum]) {
  spec (answer, error) = (lognum.sum(terms), 5 * lognum.rounds_of_pairs(terms.size))
  claim shifted(answer, -error) <= exact.total(terms, 0)
  claim answer == largest or exact.total(terms, 0) <= shifted(answer, error)

  sum_error.rounds_grow(0, terms.size)
  sum_error.paired_is_close(terms, 0)
}

// A normal float is mantissa / 2^52 × 2^exponent. If the table settles it, the answer is 2^exponent
// times a number that's within four eighths of a step of that fraction.
pub fn the_table_finds_the_nearest_number(x: F64) -> LogNum {
  require quick_log.steps(x) is not none
  spec exponent = Int(x.bits() >> 52) - 1023
  spec mantissa = (1 << 52) + x.bits() % (1 << 52)
  claim succeeds and -1022 <= exponent <= 1023
  claim if succeeds {
    shifted(result, -exponent * doubling - 4) << 52
      <= mantissa * worth(0)
      <= shifted(result, -exponent * doubling + 4) << 52
  }

  proof if quick_log.steps(x) is some(found) { float_error.is_nearest(x.bits(), found) }
  lognum.from_f64(x)
}

// The exact likelihood is a sum over this list, so it counts every way of skipping, and each once.
pub proof fn each_way_of_skipping_counts_once(way: [Bool], at: Size, used: Size) {
  claim exact.ways(at, used).count_of(way) == if exact.is_way(way, at, used) { 1 } else { 0 }

  ways.each_is_listed_once(way, at, used)
}

pub fn only_an_impossible_ending_is_zero(
  track: [u8],
  pattern: [u8],
  matched: [List<LogNum>],
  skipped: [LogNum],
) -> List<LogNum> {
  spec matching = Matching { track, pattern, matched, skipped }
  claim every at in 0..track.size {
    (result[at] == zero) == (exact.likelihood(matching, at) == 0)
  }

  ends = lognum.slide(track, pattern, matched, skipped)
  prove every at in 0..track.size {
    (ends[at] == zero) == (exact.likelihood(matching, at) == 0)
  } by {
    ways.endings_agree_on_zero(matching, at)
  }

  ends
}

// Whether an answer is as good as `least_trusted` promises, when that returns `least`.
spec fn is_as_promised(answer: LogNum, truth: Int, at: Int, least: LogNum) -> Bool {
  spec error = 5 * (at + 1)
  truth <= shifted(answer, error) and (answer < least or shifted(answer, -error) <= truth)
}

pub fn a_trusted_likelihood_is_within_its_error(
  track: [u8],
  pattern: [u8],
  matched: [List<LogNum>],
  skipped: [LogNum],
) -> (List<LogNum>, LogNum?) {
  spec matching = Matching { track, pattern, matched, skipped }
  claim if result is (ends, some(least)) {
    every at in 0..track.size {
      is_as_promised(ends[at], exact.likelihood(matching, at), at, least)
    }
  }

  answers = lognum.slide(track, pattern, matched, skipped)
  limit = lognum.least_trusted(track, pattern, matched, skipped)
  proof if limit is some(least) {
    prove every at in 0..track.size {
      is_as_promised(answers[at], exact.likelihood(matching, at), at, least)
    } by {
      slide_error.ending_is_close(matching, at)
    }
  }

  (answers, limit)
}

// A `least_trusted` that trusted nothing would keep the last law too. Three steps under one is
// 0.99997.
pub fn ordinary_chances_are_trusted_almost_to_the_bottom(
  track: [u8],
  pattern: [u8],
  matched: [List<LogNum>],
  skipped: [LogNum],
) -> LogNum? {
  spec matching = Matching { track, pattern, matched, skipped }
  spec are_ordinary = slide_error.has_chances_within(matching, lognum.from_steps(-3))
  claim if are_ordinary {
    result == lognum.smallest.mul(lognum.from_steps(40 * 65_536))
  }

  least = lognum.least_trusted(track, pattern, matched, skipped)
  proof if are_ordinary { slide_error.small_chances_never_rise(matching, track.size) }
  least
}

// Nor does a long track stop it from trusting odds. Say that no match's chance is over M, and no
// skip's is over s, which is at most 0.9. `growth` is the logarithm of G = max(1.01 × M / (1 −
// s), 1) in steps, and may be rounded down. Then the limit is at most 2^40 × G^n × `smallest`.
pub fn odds_are_trusted_on_a_track_of_any_length(
  track: [u8],
  pattern: [u8],
  matched: [List<LogNum>],
  skipped: [LogNum],
  most_match: LogNum,
  most_skip: LogNum,
  growth: Size,
) -> LogNum? {
  spec matching = Matching { track, pattern, matched, skipped }
  spec above = 8 * (growth + 1)
  spec are_covered = ceiling.has_chances_under(matching, most_match, most_skip)
    and 10 * shifted(most_skip, 0) <= 9 * worth(0)
    and 101 * shifted(most_match, 0) <= 100 * (worth(above) - shifted(most_skip, above))
    and pattern.size * growth <= 32_000 * 65_536
  claim if are_covered {
    result is some(least)
      and least.steps() is some(steps)
      and steps <= 40 * 65_536 + pattern.size * growth - lognum.max_steps
  }

  limit = lognum.least_trusted(track, pattern, matched, skipped)
  proof if are_covered {
    ceiling.lift_is_under_ceiling(matching, most_match, most_skip, growth)
  }

  limit
}

pub fn the_likeliest_way_is_a_possible_way(
  track: [u8],
  pattern: [u8],
  matched: [List<LogNum>],
  skipped: [LogNum],
  ending: Int,
) -> Way? {
  spec matching = Matching { track, pattern, matched, skipped }
  claim if result is some(found) {
    spec way = exact.way_from(found.beginning, found.skips, ending + 1)
    exact.are_between(found.skips, found.beginning, ending)
      and exact.is_way_to(matching, way, ending)
      and exact.way_steps(matching, way, ending + 1) is some(steps)
      and found.likelihood.steps() is some(stored)
      and stored == lognum.saturated(steps)
  }

  answer = lognum.likeliest_way(track, pattern, matched, skipped, ending)
  proof if answer is not none { best_way.answer_is_possible(matching, ending) }
  answer
}

// If any way is possible there's an answer, whose exact product is at least as great. If they tie,
// the answer has at least as many matches among any number of last symbols, so no item is earlier.
pub fn no_way_is_likelier_or_ties_later(
  track: [u8],
  pattern: [u8],
  matched: [List<LogNum>],
  skipped: [LogNum],
  ending: Int,
  other: [Bool],
  back: Size,
) -> Way? {
  spec matching = Matching { track, pattern, matched, skipped }
  claim if exact.is_way_to(matching, other, ending)
      and exact.way_steps(matching, other, ending + 1) is some(steps) {
    result is some(found) and {
      spec way = exact.way_from(found.beginning, found.skips, ending + 1)
      exact.way_steps(matching, way, ending + 1) is some(best)
        and steps <= best
        and (steps < best or exact.late_matches(other, back) <= exact.late_matches(way, back))
    }
  }

  answer = lognum.likeliest_way(track, pattern, matched, skipped, ending)
  proof if answer is not none { best_way.answer_is_possible(matching, ending) }
  proof if exact.is_way_to(matching, other, ending) {
    best_way.answer_is_best(matching, other, ending, back)
  }

  answer
}

pub fn every_share_is_within_its_error(
  track: [u8],
  pattern: [u8],
  matched: [List<LogNum>],
  skipped: [LogNum],
  ending: Int,
) -> Shares {
  spec matching = Matching { track, pattern, matched, skipped }
  claim if succeeds {
    result.skips.size == ending + 1
      and result.beginnings.size == ending + 1
      and every at in 0..=ending {
        exact.is_share(result.skips[at], matching, ending, :skip(at))
          and exact.is_share(result.beginnings[at], matching, ending, :beginning(at))
      }
  }

  found = lognum.shares(track, pattern, matched, skipped, ending)
  proof if matching.total(ending) is some(total) {
    prove every at in 0..=ending {
      exact.is_share(found.skips[at], matching, ending, :skip(at))
        and exact.is_share(found.beginnings[at], matching, ending, :beginning(at))
    } by {
      share_error.both_shares_are_right(matching, ending, at, total)
    }
  }

  found
}

// Every way begins somewhere. The stated error alone would allow any total on a long track.
pub fn shares_of_beginnings_add_up_to_one(
  track: [u8],
  pattern: [u8],
  matched: [List<LogNum>],
  skipped: [LogNum],
  ending: Int,
) -> Shares {
  claim if succeeds { exact.is_near_one(result.beginnings, thousandths: 11) }

  found = lognum.shares(track, pattern, matched, skipped, ending)
  proof near_one.the_sum_decides_rightly(found.beginnings)
  found
}

// Returns `slide`'s answer for the ending, the limit, and any reason that there are no shares.
pub fn shares_are_refused_just_where_they_are_untrusted(
  track: [u8],
  pattern: [u8],
  matched: [List<LogNum>],
  skipped: [LogNum],
  ending: Int,
) -> (LogNum, LogNum?, NoShares?) {
  spec matching = Matching { track, pattern, matched, skipped }
  claim if exact.likelihood(matching, ending) == 0 {
    result.2 == :impossible
  } else if result.1 is some(least) and result.0 >= least {
    result.2 is none
      or (result.2 == :untrusted
        and not exact.is_near_one(matching.beginning_shares(ending), thousandths: 9))
  } else {
    result.2 == :untrusted
  }

  answer = lognum.slide(track, pattern, matched, skipped)[ending]
  limit = lognum.least_trusted(track[..ending + 1], pattern, matched, skipped)
  proof ways.endings_agree_on_zero(matching, ending)
  proof near_one.the_sum_decides_rightly(matching.beginning_shares(ending))
  _ = lognum.shares(track, pattern, matched, skipped, ending) catch reason {
    return (answer, limit, reason)
  }

  (answer, limit, none)
}

pub fn later_symbols_change_neither_shares_nor_refusals(
  track: [u8],
  pattern: [u8],
  matched: [List<LogNum>],
  skipped: [LogNum],
  ending: Int,
) -> Bool {
  claim result

  on_the_whole_track = outcome(track, pattern, matched, skipped, ending)

  // Every state that leads to the ending is the same on both tracks.
  proof lognum.shares_are_unchanged(Matching { track, pattern, matched, skipped }, ending)
  on_the_whole_track == outcome(track[..ending + 1], pattern, matched, skipped, ending)
}

type Outcome = given(Shares) | refused(NoShares)

fn outcome(
  track: [u8],
  pattern: [u8],
  matched: [List<LogNum>],
  skipped: [LogNum],
  ending: Int,
) -> Outcome {
  :given(lognum.shares(track, pattern, matched, skipped, ending) catch reason {
    return :refused(reason)
  })
}

// The laws about the likeliest way compare logarithms, and those about sums add worths.
pub proof fn a_way_is_worth_its_exact_product(matching: Matching, way: [Bool], at: Size) {
  claim exact.way_worth(matching, way, at, 0)
    == if exact.way_steps(matching, way, at) is some(steps) { worth(8 * steps) } else { 0 }

  weights.worth_follows_steps(matching, way, at, 0)
}

pub fn a_doubt_is_within_its_error(likelihoods: [LogNum], place: Int, margin: Int) -> LogNum? {
  claim if result is some(doubt) { exact.is_doubt(doubt, likelihoods, place, margin) }

  answer = lognum.doubt(likelihoods, place, margin)
  proof if answer is some(doubt) {
    doubt_error.quotient_is_close(likelihoods, place, margin, doubt)
  }

  answer
}

pub fn a_doubt_among_a_million_is_within_a_thousandth(
  likelihoods: [LogNum],
  place: Int,
  margin: Int,
) -> LogNum? {
  claim if likelihoods.size <= 1_000_000 and result is some(doubt) {
    exact.is_within_a_thousandth(doubt, likelihoods, place, margin)
  }

  answer = lognum.doubt(likelihoods, place, margin)
  proof if likelihoods.size <= 1_000_000 and answer is some(doubt) {
    doubt_error.quotient_is_within_a_thousandth(likelihoods, place, margin, doubt)
  }

  answer
}
