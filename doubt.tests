import random
import ./helpers { panics }
import ./plain

fn five_likelihoods() -> List<LogNum> { [-4, -3, -1, -2, -4].map(doublings => power(doublings)) }

fn expect_doubt(likelihoods: [LogNum], place: Int, margin: Int, expected: F64) {
  expect doubt(likelihoods, place, margin) is some(found)
    and found <= one
    and (found == zero) == (expected == 0.0)
    and found.log2().exp2().is_near(expected, 0.001)
}

test "a doubt is the share outside the margin, at any scale" {
  scale = power(each(0, -20_000))
  likelihoods = five_likelihoods().map(likelihood => likelihood.mul(scale))
  expect_doubt(likelihoods, 2, 0, 0.5)
  expect_doubt(likelihoods, 2, 1, 0.125)
  expect_doubt(likelihoods, 2, 2, 0.0)
}

test "a margin stops at the ends of the list" {
  expect_doubt(five_likelihoods(), 0, 1, 0.8125)
  expect_doubt(five_likelihoods(), 4, 1, 0.6875)
  expect_doubt(five_likelihoods(), each(0, 4), each(1_000_000, Int.max_value()), 0.0)
}

test "a place outside the list, or a negative margin, panics" {
  (size, place, margin) = each((5, 5, 1), (5, -1, 1), (0, 0, 0), (5, 2, -1))
  likelihoods = each(five_likelihoods(), List.filled(5, zero))
  expect panics(() => { _ = doubt(likelihoods[..size], place, margin) })
}

test "likelihoods may be odds, and the place's may be zero" {
  likelihoods = [power(2), zero, zero, power(3), power(2)]
  expect_doubt(likelihoods, 3, 0, 0.5)
  expect_doubt(likelihoods, 1, 0, 1.0)
  expect_doubt(likelihoods, 1, 1, 0.75)
}

test "a list of zeros has no doubt to give" {
  expect doubt([zero, zero, zero], each(0..3), each(0, 1, 2, 1_000_000)) is none
}

test "a million small likelihoods aren't lost" {
  set_time_limit(120s)
  expect_doubt(List.filled(1_000_000, power(-5000)), 500_000, 125_000, 0.75)
}

test "a doubt is right at both ends of the range, even where `sum` saturates" {
  expect_doubt(List.filled(10, each(smallest, largest)), 4, 1, 0.7)
}

test "a tiny doubt keeps its size, and never becomes zero" {
  expect doubt([one, power(-20_000)], 0, 0) == power(-20_000)
  expect doubt([largest, largest, smallest], 0, 1) == smallest
  expect doubt([largest, largest, zero], 0, 1) == zero
}

fn expect_plain_doubt(likelihoods: [LogNum], place: Int, margin: Int) {
  found = doubt(likelihoods, place, margin)
  truth = plain.doubt(likelihoods, place, margin)
  expect (found is none) == (truth is none)
  if found is some(answer) and truth is some(log2) {
    expect answer <= one and (answer == zero) == (log2 == -F64.infinity())
    error = (2.0 * sum_error_steps(likelihoods.size) + 1.875) / 65_536.0
    expect answer == zero or answer.log2().is_near(max(log2, smallest.log2()), error)
  }
}

type Likelihoods = List<LogNum> where it.size >= 1

test "any list's doubt is within the stated error" (list: Likelihoods, place: u8, margin: u8) {
  expect_plain_doubt(list, Int(place) % list.size, margin % 8)
}

test "a doubt among close numbers and zeros is within the stated error" (
  seed: u32,
  count: u8,
  spread: u8,
) {
  var rng = random.new(seed)
  top = each(max_steps, 0, 3_000_000 - max_steps)
  likelihoods = List.filled_by(1 + Int(count), _ => {
    if rng.below(4) == 0 { zero } else { from_steps(top - rng.below(1 + 8000 * Int(spread))) }
  })

  expect_plain_doubt(likelihoods, rng.below(likelihoods.size), rng.below(likelihoods.size))
}
