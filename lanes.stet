// The arithmetic again, without branches and in 32 bits throughout, to suit a vector's lanes.

part of lognum

inline fn mul_in_lanes(a: LogNum, b: LogNum) -> LogNum {
  claim result == a.mul(b)

  // Limiting one operand, and not the sum, avoids a wider type. One of these two is 0.
  up = max(b.rung, one_rung) - one_rung
  down = one_rung - min(b.rung, one_rung)
  rung = max(min(a.rung, top_rung - up), down + 1) + up - down
  LogNum { rung: if min(a.rung, b.rung) == 0 { 0 } else { rung } }
}

inline fn add_in_lanes(a: LogNum, b: LogNum) -> LogNum {
  high = max(a.rung, b.rung)
  low = min(a.rung, b.rung)
  correction = gaussian.correction(high - low)
  rise = if low == 0 { 0 } else { correction }
  LogNum { rung: min(high, top_rung - rise) + rise }
}
