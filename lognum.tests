const half = from_steps(-65_536)
const two = from_steps(65_536)

test "a product of a thousand tiny factors is exact" {
  var total = one
  for _ in 0..1000 { total = total.mul(from_steps(-1_234_567)) }
  expect total.steps() == -1_234_567_000
  for _ in 0..1000 { total = total.div(from_steps(-1_234_567)) }
  expect total == one
}

test "results stop at the ends of the range" {
  expect smallest.mul(half) == smallest and smallest.mul(smallest) == smallest
  expect largest.mul(two) == largest and largest.mul(largest) == largest
  expect smallest.div(largest) == smallest and largest.div(smallest) == largest
  expect smallest.mul(largest) == one
  expect smallest.is_saturated() and largest.is_saturated() and not zero.is_saturated()
}

test "the last step below the range doesn't land on zero" {
  expect smallest.mul(from_steps(-1)) == smallest
  expect from_steps(1 - max_steps).mul(from_steps(-1)) == smallest
}

test "multiplying by zero gives zero, and dividing by it fails" {
  x = each(zero, smallest, half, one, largest)
  expect x.mul(zero) == zero and zero.mul(x) == zero
  expect x.div(zero) fails DivisionByZero {}
  if x != zero { expect zero.div(x) == zero }
}

// Users may have saved these, so they mustn't change.
test "the stored bits are the logarithm in two's complement, and zero is the lowest" {
  expect one.bits() == 0 and two.bits() == 0x0001_0000 and half.bits() == 0xffff_0000
  expect zero.bits() == 0x8000_0000
  expect smallest.bits() == 0x8000_0001 and largest.bits() == 0x7fff_ffff
}
