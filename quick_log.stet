// Finds a float's logarithm to the nearest step from a table, in all but the closest cases.

must only panic explicitly

// The curve log2(m), for m from 1 to 2, is followed by 2,048 straight segments.
const segment_bits = 11
const segment_count = 1 << segment_bits

// The top bits of a mantissa choose its segment, and this many more say where it is in that.
const offset_bits = 31
pub const position_bits = segment_bits + offset_bits

// Heights are in units of 2^-15 of a step.
const fraction_bits = 15
pub const step = 1 << fraction_bits

// An estimate is under the curve by at most 93 units because the segments are straight (width² / 8
// × the greatest curvature, 1 / ln 2), and by 2 more from rounding. It's never over by more than 1.
pub const most_under = 100
pub const most_over = 4

type Height = u32 where it <= 65_536 * step

const heights = make_heights()

fn make_heights() -> [Height; segment_count + 1] {
  var made: [Height; segment_count + 1] = [0; segment_count + 1]
  for i in 0..=segment_count {
    units = ((1.0 + F64(i) / F64(segment_count)).log2() * F64(65_536 * step)).round()
    made[i] = u32(units.to_int(0, 65_536 * step) else panic("the curve lies between 0 and 1"))
  }

  made
}

// Returns log2(x) × 65536, rounded. Returns none if x isn't a positive normal number, or if it's so
// near a tie that the estimate could round the wrong way, as about 1 in 300 are.
pub inline fn steps(x: F64) -> Int? {
  claim if result is some(found) { -1023 * 65_536 <= found <= 1025 * 65_536 }
  claim if result is some(found) { is_settled(x.bits(), found) }

  bits = x.bits()
  exponent = Int(bits >> 52) - 1023  // The sign is in this too, and puts it out of range.
  if exponent < -1022 or exponent > 1023 { return none }

  position = Int(bits >> (52 - position_bits)) & ((1 << position_bits) - 1)
  lowest = estimate(position) - most_over + step / 2
  if (lowest & (step - 1)) >= step - most_over - most_under { return none }
  exponent * 65_536 + (lowest >> fraction_bits)
}

// The table's height for the mantissa 1 + position / 2^42.
pub inline fn estimate(position: Int) -> Int {
  require 0 <= position < 1 << position_bits
  claim 0 <= result <= 65_536 * step

  segment = position >> offset_bits
  offset = position & ((1 << offset_bits) - 1)
  start = Int(heights[segment])
  start + (((heights[segment + 1] - start) * offset) >> offset_bits)
}

// Whether these are the bits of a positive normal float, whose estimate is clear of the ties on
// both sides of `found`.
pub spec fn is_settled(bits: u64, found: Int) -> Bool {
  spec height = (found - (Int(bits >> 52) - 1023) * 65_536) * step
  1 <= bits >> 52 <= 2046
    and height - step / 2 + most_over
      <= estimate(Int(bits) % (1 << 52) / 1024)
      < height + step / 2 - most_under
}

pub proof fn estimates_grow(low: Int, high: Int) {
  require 0 <= low <= high < 1 << position_bits
  claim estimate(low) <= estimate(high)

  spec (first, last) = (low >> offset_bits, high >> offset_bits)
  heights_grow(first, first + 1)
  heights_grow(last, last + 1)
  if first < last { heights_grow(first + 1, last) }
}

proof fn heights_grow(low: Int, high: Int) {
  require 0 <= low <= high <= segment_count
  decreases high
  claim heights[low] <= heights[high]

  if low < high {
    heights_grow(low, high - 1)
    prove heights[high - 1] <= heights[high]
  }
}
