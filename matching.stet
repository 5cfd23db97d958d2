// What `slide` has to answer, one number at a time. This is only for claims, and is never built.

part of lognum

// What a call of `slide` is given.
pub spec data Matching { track: [u8], pattern: [u8], matched: [List<LogNum>], skipped: [LogNum] }

// The chance that the symbol at `at` matches this item of the pattern.
pub spec fn Matching.match_chance(self, at: Int, item: Int) -> LogNum {
  symbol = @track.get(at) else return zero
  kind = @pattern.get(item) else return zero
  by_item = @matched.get(symbol) else return zero
  by_item.get(kind) else zero
}

pub spec fn Matching.skip_chance(self, at: Int) -> LogNum {
  symbol = @track.get(at) else return zero
  @skipped.get(symbol) else zero
}

// The likelihood that the pattern's first `used` items are used up before the symbol at `at`,
// worked out one number at a time. The symbol before that either matched or was skipped.
pub spec fn Matching.state(self, at: Int, used: Int) -> LogNum {
  decreases at
  claim if 0 <= at < used { result == zero }

  if used <= 0 { return one }
  if at <= 0 { return zero }
  either(
    @state(at - 1, used - 1),
    @match_chance(at - 1, used - 1),
    @state(at - 1, used),
    @skip_chance(at - 1),
  )
}

pub spec fn either(before: LogNum, match_chance: LogNum, here: LogNum, skip: LogNum) -> LogNum {
  opaque

  claim if before == zero and here == zero { result == zero }

  before.mul(match_chance).add(here.mul(skip))
}

// The likelihood that the pattern's last item matches the symbol at `at`.
pub spec fn Matching.ending(self, at: Int) -> LogNum {
  @state(at, @pattern.size - 1).mul(@match_chance(at, @pattern.size - 1))
}

pub spec fn Matching.is_answer(self, ends: [LogNum]) -> Bool {
  ends.size == @track.size and every at in 0..ends.size { ends[at] == @ending(at) }
}
