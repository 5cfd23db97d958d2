// Exact arithmetic, which the claims about errors compare with. Only proofs use this file.
//
// A proof has no real numbers, so each number stands for a vast integer, its *worth*. All worths
// have the same scale, so they can be added and compared with no rounding at all.

import ./lognum { LogNum, Matching }

// Logarithms here are in eighths of a step, so that the error of one addition, 0.625, is 5.
pub const error_per_add = 5
pub const doubling = 8 * 65_536

// fall / unit is 2^(-1/524288) to 18 digits. proved.stet checks that a doubling of them makes 2.
pub const unit = 1 << 62
pub const fall = 4_611_679_921_444_339_948

// No logarithm in a proof gets this far from 0, even that of a product along the longest track.
pub const horizon = 1 << 100

// Each eighth of a step multiplies a worth by exactly unit / fall.
pub spec fn worth(eighths: Int) -> Int {
  opaque

  claim result >= 1

  Int(unit).power(horizon + eighths) * Int(fall).power(horizon - eighths)
}

// The worth of x, once it's multiplied by this many eighths of a step.
pub spec fn shifted(x: LogNum, eighths: Int) -> Int {
  if x.steps() is some(steps) { worth(8 * steps + eighths) } else { 0 }
}

// The exact sum of the terms, shifted in the same way.
pub spec fn total(terms: [LogNum], eighths: Int) -> Int {
  terms.sum(term => shifted(term, eighths))
}

// A *way* has a Bool for each symbol from the pattern's first match on, which is true for a match
// and false for a skip. This is whether it uses up `used` items within the symbols before `at`.
pub spec fn is_way(way: [Bool], at: Int, used: Int) -> Bool {
  way.size <= at and way.count_of(true) == used and (way.size == 0 or way[0])
}

// A list of those. proved.stet shows that it has each one once, and nothing else.
pub spec fn ways(at: Int, used: Int) -> [[Bool]] {
  decreases at

  if used <= 0 { return [[]] }
  if at <= 0 { return [] }
  followed_by(ways(at - 1, used - 1), true) + followed_by(ways(at - 1, used), false)
}

pub spec fn followed_by(starts: [[Bool]], is_match: Bool) -> [[Bool]] {
  starts.map(way => way + [is_match])
}

// The exact product of the chances along a way that stops before `at`, shifted by `eighths`.
pub spec fn way_worth(matching: Matching, way: [Bool], at: Int, eighths: Int) -> Int {
  decreases way.size
  claim result >= 0

  is_match = way.last() else return worth(eighths)
  earlier = way[..way.size - 1]
  chance = if is_match {
    matching.match_chance(at - 1, earlier.count_of(true))
  } else {
    matching.skip_chance(at - 1)
  }

  steps = chance.steps() else return 0
  way_worth(matching, earlier, at - 1, eighths + 8 * steps)
}

// The exact likelihood that the pattern's last item matches the symbol at `at`.
pub spec fn likelihood(matching: Matching, at: Int) -> Int {
  followed_by(ways(at, matching.pattern.size - 1), true)
    .sum(way => way_worth(matching, way, at + 1, 0))
}

// Whether this is a way for the pattern's last item to match at `ending`.
pub spec fn is_way_to(matching: Matching, way: [Bool], ending: Int) -> Bool {
  is_way(way, ending + 1, matching.pattern.size) and way.last() == true
}

// The logarithm of a way's exact product, in steps, or none if the way is impossible.
pub spec fn way_steps(matching: Matching, way: [Bool], at: Int) -> Int? {
  decreases way.size
  claim if result is some(steps) { steps.abs() <= max(at, 0) * lognum.max_steps }

  is_match = way.last() else return 0
  earlier = way[..way.size - 1]
  chance = if is_match {
    matching.match_chance(at - 1, earlier.count_of(true))
  } else {
    matching.skip_chance(at - 1)
  }

  (try way_steps(matching, earlier, at - 1)) + (try chance.steps())
}

// The way that begins at `beginning`, stops before `at`, and matches wherever it doesn't skip.
pub spec fn way_from(beginning: Int, skips: [Int], at: Int) -> [Bool] {
  decreases at - beginning

  if at <= beginning { return [] }
  way_from(beginning, skips, at - 1) + [not skips.has(at - 1)]
}

// Whether these places are in order, with none twice, and all are between the other two.
pub spec fn are_between(places: [Int], after: Int, before: Int) -> Bool {
  every j in 0..places.size {
    after < places[j] < before and every i in 0..j { places[i] < places[j] }
  }
}

// How many items a way matches at its last `count` symbols.
pub spec fn late_matches(way: [Bool], count: Int) -> Int {
  decreases way.size
  claim 0 <= result <= way.count_of(true)

  if count <= 0 or way.size == 0 { return 0 }
  late_matches(way[..way.size - 1], count - 1) + if way[way.size - 1] { 1 } else { 0 }
}

// Picks out the ways that a share counts.
pub spec type Mark = every_way | skip(Int) | beginning(Int)

pub spec fn Mark.is_on(self, way: [Bool], at: Int) -> Bool {
  spec first = at - way.size
  match self {
    :every_way => true
    :skip(place) => first <= place < at and not way[place - first]
    :beginning(place) => way.size > 0 and first == place
  }
}

// The part of an ending's exact likelihood that comes from the marked ways, shifted by `eighths`.
pub spec fn portion(matching: Matching, ending: Int, mark: Mark, eighths: Int) -> Int {
  followed_by(ways(ending, matching.pattern.size - 1), true).sum(way => {
    if mark.is_on(way, ending + 1) { way_worth(matching, way, ending + 1, eighths) } else { 0 }
  })
}

pub const billion = 1_000_000_000

// Whether a share is as good as `shares` promises. The exact share is part / whole, so both sides
// of each comparison are multiplied by a billion wholes. Sixteen eighths are 2 steps.
pub spec fn is_share(share: LogNum, matching: Matching, ending: Int, mark: Mark) -> Bool {
  spec (part, whole) = (portion(matching, ending, mark, 0), likelihood(matching, ending))
  spec (error, allowance) = (16 * (ending + 1), (ending + 1) * whole)
  steps = share.steps() else return part == 0
  part > 0
    and share <= lognum.one
    and billion * part
      <= billion * portion(matching, ending, :every_way, 8 * steps + error) + allowance
    and billion * portion(matching, ending, :every_way, 8 * steps)
      <= billion * portion(matching, ending, mark, error) + allowance
}

// Whether the terms' exact sum is within this many thousandths of one.
pub spec fn is_near_one(terms: [LogNum], thousandths: Int) -> Bool {
  1000 * (total(terms, 0) - worth(0)).abs() <= thousandths * worth(0)
}

// The exact sum of the terms that are more than `margin` from `place`, shifted by `eighths`.
pub spec fn outside(terms: [LogNum], place: Int, margin: Int, eighths: Int) -> Int {
  decreases terms.size

  last = terms.last() else return 0
  at = terms.size - 1
  outside(terms[..at], place, margin, eighths)
    + if (at - place).abs() > margin { shifted(last, eighths) } else { 0 }
}

// Whether a doubt is as good as `doubt` promises. The exact doubt is part / whole, so both sides of
// each comparison are multiplied by the whole. Fifteen eighths are 1.875 steps.
pub spec fn is_doubt(doubt: LogNum, terms: [LogNum], place: Int, margin: Int) -> Bool {
  spec part = outside(terms, place, margin, 0)
  spec error = 10 * lognum.rounds_of_pairs(terms.size) + 15
  steps = doubt.steps() else return part == 0
  0 < part <= total(terms, 8 * steps + error)
    and (doubt == lognum.smallest or total(terms, 8 * steps - error) <= part)
}

// Whether a doubt is within 0.001 of part / whole, which is multiplied out in the same way.
pub spec fn is_within_a_thousandth(
  doubt: LogNum,
  terms: [LogNum],
  place: Int,
  margin: Int,
) -> Bool {
  spec times_whole = if doubt.steps() is some(steps) { total(terms, 8 * steps) } else { 0 }
  1000 * (times_whole - outside(terms, place, margin, 0)).abs() <= total(terms, 0)
}
