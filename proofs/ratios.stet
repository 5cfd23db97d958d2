// Bounds on the ratio of two worths, in numbers that are small enough for a build to work out.

import ../exact { fall, horizon, unit, worth }

pub proof fn worth_grows(low: Int, high: Int) {
  require -horizon <= low <= high <= horizon
  decreases high - low
  claim worth(low) <= worth(high), if low < high { worth(low) < worth(high) }

  if low < high {
    worth_grows(low, high - 1)
    one_eighth_down(high)
  }
}

proof fn one_eighth_down(at: Int) {
  require -horizon < at <= horizon
  claim worth(at - 1) * unit == worth(at) * fall
}

// Whether going down `eighths` from `at` leaves between low / unit and high / unit of a worth.
pub spec fn leaves(at: Int, eighths: Int, low: Int, high: Int) -> Bool {
  opaque

  low * worth(at) <= unit * worth(at - eighths) <= high * worth(at)
}

pub type Share = Int where 0 <= it <= unit

// What's left of any worth after going down this many eighths of a step.
pub type Drop { pub readonly eighths: Size, pub readonly low: Share, pub readonly high: Share }
  claim every at in @eighths - horizon..=horizon { leaves(at, @eighths, @low, @high) }

pub fn Drop.new(eighths: Size) -> Drop {
  claim result.eighths == eighths
  decreases eighths

  if eighths == 0 { return Drop { eighths, low: unit, high: unit } }
  if eighths == 1 { return Drop { eighths, low: fall, high: fall } }

  half = Drop(eighths / 2)
  half.then(half).then(Drop(eighths % 2))
}

pub fn Drop.then(self, next: Drop) -> Drop {
  claim result.eighths == @eighths + next.eighths

  low = Int((i128(@low) * next.low) >> 62)
  high = Int((i128(@high) * next.high + (unit - 1)) >> 62)
  eighths = @eighths + next.eighths
  prove every at in eighths - horizon..=horizon { leaves(at, eighths, low, high) } by {
    bounds_multiply(worth(at), worth(at - @eighths), worth(at - eighths), @low, next.low, low)
    bounds_multiply(-worth(at), -worth(at - @eighths), -worth(at - eighths), @high, next.high, high)
  }

  Drop { eighths, low, high }
}

proof fn bounds_multiply(top: Int, middle: Int, bottom: Int, first: Int, second: Int, both: Int) {
  require second >= 0, first * top <= unit * middle, second * middle <= unit * bottom
  require if top >= 0 { both * unit <= first * second } else { both * unit >= first * second }
  claim both * top <= unit * bottom

  prove second * (first * top) <= second * (unit * middle)
}

// The claim on a Drop, for one logarithm.
pub proof fn use_drop(drop: Drop, at: Int) {
  require drop.eighths - horizon <= at <= horizon
  claim drop.low * worth(at) <= unit * worth(at - drop.eighths) <= drop.high * worth(at)

  prove leaves(at, drop.eighths, drop.low, drop.high)
}
