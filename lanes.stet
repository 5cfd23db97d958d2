// The arithmetic again, without branches and in 32 bits throughout, to suit a vector's lanes.

part of lognum

inline fn mul_in_lanes(a: LogNum, b: LogNum) -> LogNum {
  claim result == a.mul(b)

  // Limiting one operand, and not the sum, avoids a wider type. One of these two is 0.
  up = max(b.place, one_place) - one_place
  down = one_place - min(b.place, one_place)
  place = max(min(a.place, top_place - up), down + 1) + up - down
  LogNum { place: if min(a.place, b.place) == 0 { 0 } else { place } }
}

inline fn add_in_lanes(a: LogNum, b: LogNum) -> LogNum {
  high = max(a.place, b.place)
  low = min(a.place, b.place)
  correction = gaussian.correction(high - low)
  rise = if low == 0 { 0 } else { correction }
  LogNum { place: min(high, top_place - rise) + rise }
}
