import ./plain

const half = from_steps(-65_536)
const two = from_steps(65_536)

fn power(doublings: Int) -> LogNum { from_steps(doublings * 65_536) }

fn zeros(size: Size) -> List<u8> { List.filled(size, u8(0)) }

test "a product of a thousand tiny factors is exact" {
  var total = one
  for _ in 0..1000 { total = total.mul(from_steps(-1_234_567)) }
  expect total.steps() == -1_234_567_000
  for _ in 0..1000 { total = total.div(from_steps(-1_234_567)) }
  expect total == one
}

test "results stop at the ends of the range" {
  expect smallest.mul(half) == smallest and smallest.mul(smallest) == smallest
  expect largest.mul(two) == largest and largest.mul(largest) == largest
  expect smallest.div(largest) == smallest and largest.div(smallest) == largest
  expect smallest.mul(largest) == one
  expect smallest.is_saturated() and largest.is_saturated() and not zero.is_saturated()
}

test "the last step below the range doesn't land on zero" {
  expect smallest.mul(from_steps(-1)) == smallest
  expect from_steps(1 - max_steps).mul(from_steps(-1)) == smallest
}

test "multiplying by zero gives zero, and dividing by it fails" {
  x = each(zero, smallest, half, one, largest)
  expect x.mul(zero) == zero and zero.mul(x) == zero
  expect x.div(zero) fails DivisionByZero {}
  if x != zero { expect zero.div(x) == zero }
}

test "a division by zero and a negative number are refused in words" {
  expect "{DivisionByZero {}}" == "can't divide by zero"
  expect "{InvalidNumber.negative}" == "a negative number has no logarithm"
}

// Users may have saved these, so they mustn't change.
test "the stored bits are the logarithm in two's complement, and zero is the lowest" {
  expect one.bits() == 0 and two.bits() == 0x0001_0000 and half.bits() == 0xffff_0000
  expect zero.bits() == 0x8000_0000
  expect smallest.bits() == 0x8000_0001 and largest.bits() == 0x7fff_ffff
}

// The true sum's height above its larger term, in steps, to about ten places.
fn slow_rise(gap: Int) -> F64 {
  step = 2.0.ln() / 65_536.0
  (-F64(gap) * step).exp().log1p() / step
}

fn rise(gap: Int) -> Int {
  one.add(from_steps(-gap)).steps() else panic("the sum is at least one")
}

// These were worked out to 50 digits by Python's decimal module.
test "the slow sum agrees with an outside reference" {
  expect slow_rise(1).is_near(65535.5000013221, 1e-9)
  expect slow_rise(65_536).is_near(38336.1024472617, 1e-9)
  expect slow_rise(300_001).is_near(3878.8675888387, 1e-9)
  expect slow_rise(1_179_648).is_near(0.3606730723, 1e-9)
}

// Beyond 19 doublings, the true rise is under 0.19 of a step and the next test shows that ours
// is 0.
test "at every gap, a sum is within the stated error, and a smaller term never adds more" {
  var worst = 0.0, previous = rise(0), rises_again = false
  for gap in 0..=19 * steps_per_doubling {
    got = rise(gap)
    worst = max(worst, (F64(got) - slow_rise(gap)).abs())
    if got > previous { rises_again = true }
    previous = got
  }

  expect worst <= 0.625 and add_error_steps == 0.625
  expect not rises_again
}

test "a far smaller term changes nothing" {
  expect largest.add(smallest) == largest and one.add(smallest) == one
}

test "adding a number to itself doubles it exactly" (x: LogNum) { expect x.add(x) == x.mul(two) }

test "a sum stops at the top of the range" {
  expect largest.add(largest) == largest
  expect from_steps(max_steps - 1).add(from_steps(max_steps - 9)) == largest
}

// Zero's bits are just one step below these, so it mustn't be treated as a neighbor.
test "adding zero changes nothing, even at the bottom of the range" {
  x = each(zero, smallest, smallest.mul(two), one, largest)
  expect x.add(zero) == x and zero.add(x) == x
}

test "products and sums have the plain version's bits" (a: LogNum, b: LogNum) {
  expect a.mul(b) == plain.mul(a, b) and a.add(b) == plain.add(a, b)
}

test "at every gap, and in either order, a sum has the plain version's bits" {
  set_time_limit(120s)
  var differences = 0
  for gap in 0..=19 * steps_per_doubling {
    (high, low) = (from_steps(1000), from_steps(1000 - gap))
    expected = plain.add(high, low)
    differences += Int(high.add(low) != expected or low.add(high) != expected)
  }

  expect differences == 0
}

test "near the ends of the range, products and sums have the plain version's bits" {
  var numbers: List<LogNum> = [zero]
  for distance in [0, 1, 2, 65_535, 65_536, 65_537, 1_179_647, 1_179_648, 1_179_649, 1_245_184] {
    for steps in [distance, max_steps - distance, max_steps - 2 * distance] {
      numbers.extend([from_steps(steps), from_steps(-steps)])
    }
  }

  for a in numbers {
    for b in numbers {
      expect a.mul(b) == plain.mul(a, b) and a.add(b) == plain.add(a, b)
    }
  }
}
