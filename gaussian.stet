// The Gaussian logarithm log2(1 + 2^-gap), which is how far a sum's logarithm lies above its larger
// term's, when the terms' logarithms are `gap` apart. Gaps and answers are in steps of 1/65536.
//
// The curve is followed by straight segments, 128 to a doubling. An answer is off by at most:
//   0.087 of a step because the segments are straight (width² / 8 × the greatest curvature, ln 2 / 4)
//   0.032 because their ends are stored in sixteenths of a step
//   0.5   because it's rounded to a whole step.

must only panic explicitly

const width_bits = 9
const segment_width = 1 << width_bits

// At 18 doublings the curve is down to 0.36 of a step, so from there on it rounds to 0.
const segment_count = 18 * 128
pub const last_gap = segment_count * segment_width

// Heights in the table have this many bits below a whole step.
const fraction_bits = 4

// Following a segment gives an answer with this many bits below a whole step.
const spare_bits = width_bits + fraction_bits
const half_step = 1 << (spare_bits - 1)

// An entry holds the height of its segment's far end, and below that the drop from its near end, so
// that a vector of additions needs only one gather. The far end is under 65536 steps and the drop
// is under 256, so with their fractions they take 20 bits and 12. The whole table is 9 KB.
// A height is stored half a step too high, so that answers are rounded.
const drop_bits = 12
const entries = make_entries()

// The extra entry is 0, and serves every gap from `last_gap` on.
fn make_entries() -> [u32; segment_count + 1] {
  var made = [u32(0); segment_count + 1]
  for i in 0..segment_count {
    far = height(i + 1)
    entry = ((far + (half_step >> width_bits)) << drop_bits) + height(i) - far
    made[i] = u32.of(entry) else panic("a height takes 20 bits")
  }

  made
}

// The curve's height where a segment starts, in sixteenths of a step.
fn height(segment: Size) -> Int {
  doublings = (1.0 + (F64(segment) / -128.0).exp2()).log2()
  sixteenths = (doublings * F64(1 << (16 + fraction_bits))).round()
  sixteenths.to_int(0, 1 << 20) else panic("the curve lies between 0 and 1")
}

pub inline fn correction(gap: u32) -> u32 {
  claim result <= 65_536
  claim if gap >= last_gap { result == 0 }

  at = min(gap, last_gap)
  entry = entries[at >> width_bits]
  far = i32(entry >> drop_bits)
  drop = i32(entry & ((1 << drop_bits) - 1))

  // Setting the high bits subtracts a segment's width, in the same instruction as the mask.
  from_far = i32.wrap((at & (segment_width - 1)) | ~u32(segment_width - 1))
  u32(((far << width_bits) - drop * from_far) >> spare_bits)
}

// The same segments again, for one sum at a time, where what counts is how soon the answer comes.
// These tables follow log2(1 + 2^lead) on both sides of 0, so there's no larger term to find first,
// and nothing in them has to be unpacked. They take 27 KB.
type Slope = u16 where it <= 1 << spare_bits
type Intercept = u32 where it <= (65_536 << spare_bits) + half_step

const slopes = make_slopes()
const intercepts = make_intercepts()

fn make_slopes() -> [Slope; 2 * segment_count] {
  var made: [Slope; 2 * segment_count] = [0; 2 * segment_count]
  for i in 0..2 * segment_count {
    segment = i - segment_count
    made[i] = Slope.of(level(segment + 1) - level(segment)) else panic("a slope is at most 1")
  }

  made
}

// Where each segment would meet a lead of 0, and half a step more so that answers are rounded.
fn make_intercepts() -> [Intercept; 2 * segment_count] {
  var made: [Intercept; 2 * segment_count] = [0; 2 * segment_count]
  for i in 0..2 * segment_count {
    segment = i - segment_count
    intercept = ((level(segment) - segment * slopes[i]) << width_bits) + half_step
    made[i] = Intercept.of(intercept) else panic("the curve bends upward, and is 1 at 0")
  }

  made
}

// The two-sided curve's height where a segment starts, in sixteenths of a step.
fn level(segment: Int) -> Int {
  require -segment_count <= segment <= segment_count

  height(segment.abs()) + (max(segment, 0) << spare_bits)
}

// Returns the logarithm of a sum, when its terms' logarithms are `base` and `base + lead`.
pub inline fn raised(base: u32, lead: Int) -> Int {
  require -last_gap < lead < last_gap
  claim result == base + max(lead, 0) + correction(u32(lead.abs()))

  // The base goes in before the shift, since that can be done while the product is worked out.
  i = (lead >> width_bits) + segment_count
  proof tables_agree(lead.abs() >> width_bits)
  proof if lead < 0 { tables_agree((-lead - 1) >> width_bits) }
  proof if lead <= -segment_width { segments_meet(-lead >> width_bits) }
  ((Int(base) << spare_bits) + intercepts[i] + slopes[i] * lead) >> spare_bits
}

spec fn far_of(segment: Int) -> Int { entries[segment] >> drop_bits }

spec fn drop_of(segment: Int) -> Int { entries[segment] & ((1 << drop_bits) - 1) }

// A segment is the same line in `entries` as on either side of the other tables.
proof fn tables_agree(segment: Int) {
  require 0 <= segment < segment_count

  spec drop = drop_of(segment)
  spec intercept = (far_of(segment) + drop * (segment + 1)) << width_bits
  claim slopes[segment_count + segment] == (1 << spare_bits) - drop
  claim slopes[segment_count - 1 - segment] == drop
  claim intercepts[segment_count + segment] == intercept
  claim intercepts[segment_count - 1 - segment] == intercept
}

proof fn segments_meet(segment: Int) {
  require 1 <= segment < segment_count
  claim far_of(segment - 1) == far_of(segment) + drop_of(segment)
}
