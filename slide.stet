// The forward algorithm for a chain of states, which is most of the work in matching sequences.

part of lognum

// Slides a pattern along a track of symbols, and returns the likelihood that it ends at each one.
// It may start anywhere. From there on, a symbol either matches the pattern's next item, with the
// chance `matched[symbol][item]`, or is skipped, with the chance `skipped[symbol]`. Every way of
// skipping is summed over, by two products and a sum for each symbol and item.
//
// It panics if the pattern is empty, if `matched` and `skipped` differ in size or leave out one of
// the track's symbols, or if any row of `matched` leaves out one of the pattern's items.
//
// An answer that went through a saturated value needn't be saturated itself. `least_trusted` says
// which answers are within the stated error. That error is 0.625 of a step for each symbol so far,
// and real errors grow with the track too if a skip's chance is near one.
pub fn slide(
  track: [u8],
  pattern: [u8],
  matched: [List<LogNum>],
  skipped: [LogNum],
) -> List<LogNum> {
  require pattern.size >= 1, has_skips(track, skipped), has_matches(pattern, matched, skipped.size)
  spec matching = Matching { track, pattern, matched, skipped }
  claim matching.is_answer(result)

  if pattern.size > track.size { return List.filled(track.size, zero) }
  slide_in_strips(track, pattern, matched, skipped) else {
    slide_by_symbols(track, pattern, matched, skipped)
  }
}

// Every call that takes the arguments of a `slide` requires these two. They aren't one function,
// because a caller that can't prove all of a clause has to run all of it, loops included.
inline fn has_skips(track: [u8], skipped: [LogNum]) -> Bool {
  track.all(symbol => symbol < skipped.size)
}

inline fn has_matches(pattern: [u8], matched: [List<LogNum>], row_count: Size) -> Bool {
  matched.size == row_count and matched.all(by_item => pattern.all(item => item < by_item.size))
}

spec fn is_covered(track: [u8], pattern: [u8], matched: [List<LogNum>], skipped: [LogNum]) -> Bool {
  pattern.size >= 1
    and matched.size == skipped.size
    and track.all(symbol => symbol < skipped.size)
    and matched.all(by_item => pattern.all(item => item < by_item.size))
}

// Returns each symbol's chances of a match, in the pattern's order. A row is as long as the
// pattern, so it's left empty for a symbol that isn't in the track.
fn in_pattern_order(track: [u8], pattern: [u8], matched: [List<LogNum>]) -> List<List<LogNum>> {
  proved require track.all(symbol => symbol < matched.size)
  proved require matched.all(by_item => pattern.all(item => item < by_item.size))
  claim result.size == matched.size
  claim every at in 0..track.size { is_in_order(result[track[at]], pattern, matched[track[at]]) }

  var is_used = List.filled(matched.size, false)
  for symbol in track { is_used[symbol] = true }

  List.filled_by(matched.size, symbol => {
    by_item = matched[symbol]
    if is_used[symbol] { pattern.map(item => by_item[item]) } else { List<LogNum>() }
  })
}

spec fn is_in_order(row: [LogNum], pattern: [u8], by_item: [LogNum]) -> Bool {
  row.size == pattern.size and every i in 0..pattern.size { by_item.get(pattern[i]) == row[i] }
}

// This serves for chances that the strips can't take.
fn slide_by_symbols(
  track: [u8],
  pattern: [u8],
  matched: [List<LogNum>],
  skipped: [LogNum],
) -> List<LogNum> {
  proved require is_covered(track, pattern, matched, skipped), pattern.size <= track.size
  spec matching = Matching { track, pattern, matched, skipped }
  claim matching.is_answer(result)

  count = pattern.size
  spare = track.size - count
  in_order = in_pattern_order(track, pattern, matched)

  // states[i] is the likelihood that the pattern's first i items are used up so far. That's only
  // kept up where the rest of the pattern still fits, since nothing else reaches an answer.
  var states = List.filled(count + 1, zero)
  states[0] = one
  var next = copy states, ends = List<LogNum>()
  for at, symbol in track {
    invariant states.size == count + 1, next.size == count + 1, next[0] == one, states[0] == one
    invariant every used in max(at - spare, 0)..count { states[used] == matching.state(at, used) }
    invariant every used in at + 1..=count { states[used] == zero and next[used] == zero }
    invariant ends.size == at, every i in 0..at { ends[i] == matching.ending(i) }

    // This symbol can only match the items from `first` up to `end`. Later states are still zero.
    (first, end) = (max(at - spare, 0), min(at + 1, count))

    // Each symbol's chances are already in the pattern's order.
    prove every i in 0..count { in_order[symbol][i] == matching.match_chance(at, i) }
    mul_each(edit next[first + 1..end + 1], states[first..end], in_order[symbol][first..end])
    ends.push(next[count])
    add_scaled(edit next[first + 1..end], states[first + 1..end], skipped[symbol])

    // The two calls together take one step of the recurrence.
    prove every used in first + 1..count {
      next[used]
        == either(states[used - 1], in_order[symbol][used - 1], states[used], skipped[symbol])
    }

    swap(edit states, edit next)
  }

  ends
}
