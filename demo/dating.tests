import random
import ../plain

// A year's addition is off by up to 0.625 of a step, and its stored chance by up to 0.5.
fn is_within_error(got: LogNum, expected_ln: F64, years: Int) -> Bool {
  if expected_ln == -F64.infinity() { return got == lognum.zero }
  got.ln().is_near(expected_ln, F64(years) * 1.125 * 2.0.ln() / 65_536.0)
}

// Tries every set of years that the rings could have grown in, as the bits of a number.
fn enumerated(master: [Class], rings: [Class]) -> List<F64> {
  var by_year = List.filled(master.size, 0.0)
  for years in 1..1 << master.size {
    if years.count_ones() != rings.size { continue }
    last = years.bit_width() - 1
    var chance = 1.0, ring = 0
    for year in years.trailing_zeros()..=last {
      if ((years >> year) & 1) == 1 {
        chance *= growth.ring_chance(master[year], rings[ring])
        ring += 1
      } else {
        chance *= growth.missing_chance(master[year])
      }
    }

    by_year[last] += chance
  }

  by_year
}

type ShortMaster = List<Class> where it.size <= 10
type ShortSample = List<Class> where 1 <= it.size <= 6

test "each way for rings to be missing is counted once" (master: ShortMaster, rings: ShortSample) {
  got = likelihoods(master, rings)
  expect got.size == master.size
  for year, expected in enumerated(master, rings) {
    expect is_within_error(got[year], expected.ln(), year + 1)
  }
}

// Works a ring at a time, where the real one works a year at a time, and in F64 logarithms.
fn slow_ln_likelihoods(master: [Class], rings: [Class]) -> List<F64> {
  missing = master.map(climate => growth.missing_chance(climate).ln())
  var ending_in = List<F64>()
  for i, width in rings {
    by_climate = List.filled_by(32, climate => growth.ring_chance(u8(climate), width).ln())
    var next = List<F64>(), waiting = if i == 0 { 0.0 } else { -F64.infinity() }
    for year, climate in master {
      next.push(waiting + by_climate[climate])
      if i > 0 { waiting = ln_sum(waiting + missing[year], ending_in[year]) }
    }

    ending_in = next
  }

  ending_in
}

fn ln_sum(a: F64, b: F64) -> F64 {
  if a == -F64.infinity() { b } else { max(a, b) + (-(a - b).abs()).exp().log1p() }
}

test "a thousand-ring sample gets the slow version's likelihoods, and its true date" {
  set_time_limit(120s)
  var rng = random.new(7)
  master = growth.make_master(edit rng, 3000)
  sample = growth.make_sample(edit rng, master, 1000)
  got = likelihoods(master, sample.rings)
  for year, expected in slow_ln_likelihoods(master, sample.rings) {
    expect is_within_error(got[year], expected, year + 1)
  }

  best = rank(got, 1)[0]
  expect sample.missing_count > 0 and best.last_year == sample.last_year
  expect best.likelihood.to_f64() is none
}

test "a thousand-ring sample's shares are within 0.002" {
  set_time_limit(120s)
  var rng = random.new(each(1, 2, 3))
  master = growth.make_master(edit rng, 1500)
  sample = growth.make_sample(edit rng, master, 1000)
  found = lognum.shares(master, sample.rings, ring_chances, missing_chances, sample.last_year)
  (skips, beginnings) =
    plain.shares(master, sample.rings, ring_chances, missing_chances, sample.last_year)
  for year in 0..=sample.last_year {
    expect found.skips[year].log2().exp2().is_near(skips[year].exp2(), 0.002)
    expect found.beginnings[year].log2().exp2().is_near(beginnings[year].exp2(), 0.002)
  }
}

test "dates are ranked likeliest first, with ties in order, and without impossible years" {
  by_year = [0.0, 0.125, 0.25, 0.0, 0.125].map(chance => stored(chance))
  expect rank(by_year, 9).map(date => (date.last_year, date.probability.log2()))
    == [(2, -1.0), (1, -2.0), (4, -2.0)]
  expect rank(by_year, 1).size == 1
  expect rank([], 3).is_empty() and rank([lognum.zero], 3).is_empty()
}

test "the ranked dates are the first of all the dates in order" (logs: List<i8>, count: u8) {
  by_year = logs.map(log => if log % 5 == 0 { lognum.zero } else { lognum.from_steps(log / 8) })
  var years =
    List.filled_by(by_year.size, year => year).filter(year => by_year[year] != lognum.zero)
  years.sort_with((a, b) => by_year[a] > by_year[b])
  expect rank(by_year, count % 8).map(date => date.last_year) == years.first_items(count % 8)
}

test "a sample whose likelihood is beyond the range gets no date" {
  // The widest ring in the worst climate has a chance of about 2^-47.
  got = likelihoods(List<Class>.filled(810, 0), List<Class>.filled(800, 31))
  expect got[809] != lognum.zero
  expect rank(got, 3).is_empty()
}

// The package proves that such chances are trusted down to 2^40 times `smallest`, on any track.
test "every likelihood that can be ranked is one that the package trusts" {
  for climate, by_width in ring_chances {
    expect by_width.all(chance => chance.add(missing_chances[climate]) <= lognum.from_steps(-3))
  }

  classes = for_each_class(class => class)
  expect lognum.least_trusted(classes, classes, ring_chances, missing_chances) is some(least)
    and least == least_trusted
    and least <= ranking_floor
}

test "a doubt is a bound just when untrusted years give over a hundredth of it" {
  untrusted = each(lognum.smallest.mul(stored(1e11)), least_trusted.mul(lognum.from_steps(-1)))
  (first, less, more) = (ranking_floor, untrusted.mul(stored(98.9)), untrusted.mul(stored(99.1)))
  expect doubt_of([untrusted, first, less], 1, 0) is :below(_)
  expect doubt_of([untrusted, first, more], 1, 0) is :about(_)
  expect doubt_of([untrusted, first, more, untrusted], 1, 0) is :below(_)
}

test "a year that's at the limit, impossible or within the margin doesn't make a bound" {
  (faint, first) = (lognum.smallest, ranking_floor)
  expect doubt_of([least_trusted, faint, first], 2, 1) is :about(_)
  expect doubt_of([lognum.zero, faint, first, faint], 2, 1) == :about(lognum.zero)
  expect doubt_of([faint, first], 1, 0) == :below(lognum.from_log2(-128.0))
}

test "a year is ranked from 2^128 times the smallest number up" {
  limit = lognum.smallest.mul(lognum.from_log2(128.0))
  by_year = [limit.mul(lognum.from_steps(-1)), limit, lognum.smallest]
  expect rank(by_year, 3).map(date => date.last_year) == [1]
  expect rank(by_year, 0).is_empty()
}

// Short samples are often misdated, which shows whether the stated confidence can be trusted.
test "the first date is right about as often as its probability says" {
  set_time_limit(120s)
  var rng = random.new(3), right = 0, expected = 0.0, variance = 0.0
  for _ in 0..400 {
    master = growth.make_master(edit rng, 200)
    sample = growth.make_sample(edit rng, master, 15)
    best = rank(likelihoods(master, sample.rings), 1)[0]
    chance = best.probability.to_f64() else panic("the best of 200 has at least 1/200")
    right += Int(best.last_year == sample.last_year)
    expected += chance
    variance += chance * (1.0 - chance)
  }

  expect 100 < right < 300
  expect F64(right).is_near(expected, 3.0 * variance.sqrt())
}
