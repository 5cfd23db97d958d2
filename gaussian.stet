// The Gaussian logarithm log2(1 + 2^-gap), which is how far a sum's logarithm lies above its larger
// term's, when the terms' logarithms are `gap` apart. Gaps and answers are in steps of 1/65536.
//
// The curve is followed by straight segments, 128 to a doubling. An answer is off by at most:
//   0.087 of a step because the segments are straight (width² / 8 × the greatest curvature, ln 2 / 4)
//   0.032 because their ends are stored in sixteenths of a step
//   0.5   because it's rounded to a whole step.

must only panic explicitly

const width_bits = 9
const segment_width = 1 << width_bits

// At 18 doublings the curve is down to 0.36 of a step, so from there on it rounds to 0.
const segment_count = 18 * 128
const last_gap = segment_count * segment_width

// Heights in the table have this many bits below a whole step.
const fraction_bits = 4

// An entry holds the height of its segment's far end, and below that the drop from its near end, so
// that a vector of additions needs only one gather. The far end is under 65536 steps and the drop
// is under 256, so with their fractions they take 20 bits and 12. The whole table is 9 KB.
const drop_bits = 12
const entries = make_entries()

// The extra entry is 0, and serves every gap from `last_gap` on.
fn make_entries() -> [u32; segment_count + 1] {
  var made = [u32(0); segment_count + 1]
  for i in 0..segment_count {
    far = height(i + 1)
    made[i] = u32.of((far << drop_bits) + height(i) - far) else panic("a height takes 20 bits")
  }

  made
}

// The curve's height where a segment starts, in sixteenths of a step.
fn height(segment: Size) -> Int {
  doublings = (1.0 + (F64(segment) / -128.0).exp2()).log2()
  sixteenths = (doublings * F64(1 << (16 + fraction_bits))).round()
  sixteenths.to_int(0, 1 << 20) else panic("the curve lies between 0 and 1")
}

pub inline fn correction(gap: u32) -> i32 {
  claim 0 <= result <= 65_536
  claim if gap >= last_gap { result == 0 }

  at = min(gap, last_gap)
  entry = entries[at >> width_bits]
  far = entry >> drop_bits
  drop = entry & ((1 << drop_bits) - 1)
  to_go = segment_width - (at & (segment_width - 1))

  spare_bits = width_bits + fraction_bits
  i32(((far << width_bits) + drop * to_go + (1 << (spare_bits - 1))) >> spare_bits)
}
