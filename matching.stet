// What `slide`, `likeliest_way` and `shares` have to answer, one number at a time. This is only for
// claims, and is never built.

part of lognum

// What a call of `slide` is given.
pub spec data Matching { track: [u8], pattern: [u8], matched: [List<LogNum>], skipped: [LogNum] }

// The same without the symbols after `ending`.
pub spec fn Matching.up_to(self, ending: Int) -> Matching {
  require 0 <= ending < @track.size

  Matching { ..self, track: @track[..ending + 1] }
}

// The chance that the symbol at `at` matches this item of the pattern.
pub spec fn Matching.match_chance(self, at: Int, item: Int) -> LogNum {
  symbol = @track.get(at) else return zero
  kind = @pattern.get(item) else return zero
  by_item = @matched.get(symbol) else return zero
  by_item.get(kind) else zero
}

pub spec fn Matching.skip_chance(self, at: Int) -> LogNum {
  symbol = @track.get(at) else return zero
  @skipped.get(symbol) else zero
}

// The likelihood that the pattern's first `used` items are used up before the symbol at `at`,
// worked out one number at a time. The symbol before that either matched or was skipped.
pub spec fn Matching.state(self, at: Int, used: Int) -> LogNum {
  decreases at
  claim if 0 <= at < used { result == zero }

  if used <= 0 { return one }
  if at <= 0 { return zero }
  either(
    @state(at - 1, used - 1),
    @match_chance(at - 1, used - 1),
    @state(at - 1, used),
    @skip_chance(at - 1),
  )
}

pub spec fn either(before: LogNum, match_chance: LogNum, here: LogNum, skip: LogNum) -> LogNum {
  opaque

  claim if before == zero and here == zero { result == zero }

  before.mul(match_chance).add(here.mul(skip))
}

// The likelihood that the pattern's last item matches the symbol at `at`.
pub spec fn Matching.ending(self, at: Int) -> LogNum {
  @state(at, @pattern.size - 1).mul(@match_chance(at, @pattern.size - 1))
}

pub spec fn Matching.is_answer(self, ends: [LogNum]) -> Bool {
  ends.size == @track.size and every at in 0..ends.size { ends[at] == @ending(at) }
}

// A logarithm that has no limit, times a chance. None stands for zero.
pub spec fn times(log: Int?, chance: LogNum) -> Int? { (try log) + (try chance.steps()) }

// The same as `state`, but the logarithm of the likeliest way's product, and not of the sum.
pub spec fn Matching.best(self, at: Int, used: Int) -> Int? {
  decreases (at, 1)
  claim if 0 <= at < used { result is none }
  claim if result is some(log) { log.abs() <= max(at, 0) * max_steps }

  if used <= 0 { return 0 }
  if at <= 0 { return none }
  if @is_match_best(at - 1, used) {
    times(@best(at - 1, used - 1), @match_chance(at - 1, used - 1))
  } else {
    times(@best(at - 1, used), @skip_chance(at - 1))
  }
}

// Whether the likeliest way that has used up `used` items after the symbol at `at` matches there.
pub spec fn Matching.is_match_best(self, at: Int, used: Int) -> Bool {
  decreases (at, 2)

  stayed = times(@best(at, used), @skip_chance(at)) else return true
  times(@best(at, used - 1), @match_chance(at, used - 1)) is some(moved) and moved >= stayed
}

pub spec fn Matching.best_skips(self, at: Int, used: Int) -> [Int] {
  decreases at

  if used <= 0 or at <= 0 { return [] }
  if @is_match_best(at - 1, used) { return @best_skips(at - 1, used - 1) }
  @best_skips(at - 1, used) + [at - 1]
}

pub spec fn Matching.best_ending(self, at: Int) -> Int? {
  times(@best(at, @pattern.size - 1), @match_chance(at, @pattern.size - 1))
}

// The same as `state`, but a logarithm with the range of wide.stet's.
pub spec fn Matching.behind(self, at: Int, used: Int) -> Int? {
  decreases at
  claim if 0 <= at < used { result is none }
  claim is_wide(result)

  if used <= 0 { return 0 }
  if at <= 0 { return none }
  wide_sum(
    times(@behind(at - 1, used - 1), @match_chance(at - 1, used - 1)),
    times(@behind(at - 1, used), @skip_chance(at - 1)),
  )
}

// The likelihood of going on from a state to `ending`, for ways that have begun.
pub spec fn Matching.ahead(self, ending: Int, at: Int, used: Int) -> Int? {
  decreases ending + 1 - at
  claim if at <= ending + 1 and @pattern.size - used > ending + 1 - at { result is none }
  claim is_wide(result)

  if at > ending {
    return if used == @pattern.size { 0 } else { none }
  }

  if used <= 0 or used >= @pattern.size { return none }
  wide_sum(
    times(@ahead(ending, at + 1, used + 1), @match_chance(at, used)),
    times(@ahead(ending, at + 1, used), @skip_chance(at)),
  )
}

// What a share is divided by. It's only asked for where the ending is possible.
pub spec fn Matching.total(self, ending: Int) -> Int? {
  spec last = @pattern.size - 1
  wide_sum(times(@behind(ending, last), @match_chance(ending, last)), none)
}

// The likelihood of the ways that skip the symbol at `at`, with `used` items before it.
pub spec fn Matching.skipping(self, ending: Int, at: Int, used: Int) -> Int? {
  times((try @behind(at, used)) + (try @ahead(ending, at + 1, used)), @skip_chance(at))
}

pub spec fn Matching.skip_terms(self, ending: Int, at: Int, total: Int) -> [LogNum] {
  range_list(max(at + @pattern.size - 1 - ending, 0), min(at + 1, @pattern.size))
    .map(used => divided(@skipping(ending, at, used), total))
}

pub spec fn Matching.skip_share(self, ending: Int, at: Int, total: Int) -> LogNum {
  min(paired_sum(@skip_terms(ending, at, total)), one)
}

pub spec fn Matching.beginning_share(self, ending: Int, at: Int, total: Int) -> LogNum {
  min(divided(times(@ahead(ending, at + 1, 1), @match_chance(at, 0)), total), one)
}

// The shares of beginnings as they're worked out, whether or not they're then refused.
pub spec fn Matching.beginning_shares(self, ending: Int) -> [LogNum] {
  total = @total(ending) else return []
  range_list(0, ending + 1).map(at => @beginning_share(ending, at, total))
}

pub spec fn Matching.has_shares(self, ending: Int, found: Shares) -> Bool {
  @total(ending) is some(total)
    and found.skips.size == ending + 1
    and found.beginnings.size == ending + 1
    and every at in 0..=ending {
      found.skips[at] == @skip_share(ending, at, total)
        and found.beginnings[at] == @beginning_share(ending, at, total)
    }
}
